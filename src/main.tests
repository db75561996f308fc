// Runs the real main on a simulated machine, where each build plays a script. The command line and
// the refusals are tested here, and each other subject has a file in runs/.
import exec { Script }
import sim
import tasks
import server/scenarios { CommandResult, run_command, write_file }
import ./runs/helpers {
  add_build, add_editor, add_editors, down, report_line, run_down, trouble, typing,
}

with scenarios

pub fn with_tool(scene: fn()) {
  sim.set_max_delay(0ms)  // These tests are about exact times.
  files = [("plan", typing.bytes), ("bad", "size 80 24\nspeed 3\n".bytes)]
  scenarios.run(main, autostart: false, files: files, () => {
    Exec.only_scripts = true
    add_build("quick", "ab", 2ms)
    add_build("slow", "ab", 60ms)
    add_build("deaf", "a", 2ms)
    scene()
  })
}

fn is_refused_at(result: CommandResult, line: Int) -> Bool {
  result.exit_code == 2 and result.stderr.starts_with("keylag: plan:{line}: ")
}

test "the exit code gives the verdict" {
  with_tool(() => {
    expect run_command("plan quick quick").exit_code == 0
    expect run_command("plan slow quick").exit_code == 0
    expect run_command("plan quick slow").exit_code == 1
    expect run_command("plan quick slow --csv").exit_code == 1
    expect run_command("plan quick slow -n 3").exit_code == 3
    expect run_command("plan deaf deaf").exit_code == 3
  })
}

test "--help describes --fail-fast" {
  with_tool(() => {
    expect report_line(run_command("--help"), "  --fail-fast")
      == "--fail-fast stop once it's clear that the candidate is slower or over budget"
  })
}

test "a bad plan or option is refused before any build runs" {
  with_tool(() => {
    expect run_command("gone quick slow") == trouble("gone: no such file or folder")
    expect run_command("bad quick slow")
      == trouble("bad:2: expected a setting, such as `size 80 24` or `every 50ms`, or `ready`")
    expect run_command("plan quick ''") == trouble("the candidate failed: its command is empty")
    expect run_command("plan quick slow -n 0").exit_code == 2
    expect Exec.calls.is_empty()
  })
}

test "a plan that's past a limit is refused before any build runs" {
  with_tool(() => {
    for (size, side) in [("1001 24", 1001), ("80 1001", 1001), ("65535 65535", 65_535)] {
      write_file("plan", "size {size}\n{down}")
      expect run_command("plan quick slow")
        == trouble("plan:1: \"{side}\" isn't a number from 1 to 1000")
    }

    expect Exec.calls.is_empty()
  })
}

test "the largest terminal is measured" {
  with_tool(() => {
    write_file("plan", "size 1000 1000\n{down}")
    add_editor("editor", [1, 1, 1])
    expect run_command("plan editor editor -n 1 --csv").stdout.count(",answered,") == 6
  })
}

test "a mistake in an allowance or a budget is refused at its line, before any build runs" {
  with_tool(() => {
    add_editors(10, 10)
    mistakes = [
      "budget 16ms",
      "budget completed p99 16ms",
      "budget completed p95 501ms",
      "budget completed p95 10%",
      "budget bytes drawn 5ms",
      "allow unanswered keys 1",
      "allow bytes drawn 10%",
      "allow -1ms",
      "allow 2.5%",
    ]
    for line in mistakes { expect is_refused_at(run_down(line), 1) }
    expect is_refused_at(run_down("allow 2ms\nallow 3ms"), 2)
    write_file("plan", down.replace("ready", "ready\nallow 2ms"))
    expect is_refused_at(run_command("plan old new"), 5)
    expect Exec.calls.is_empty()
    expect run_down("budget completed p95 500ms").exit_code == 0
  })
}

test "a build that can't be measured is named" {
  with_tool(() => {
    Exec.register("broken", Script { code: 1, steps: [:stdout("no config")] })
    expect run_command("plan quick broken") == trouble(
      "the candidate failed: it ended with exit code 1 before it was ready. Its screen:\nno config"
    )
    expect run_command("plan gone quick")
      == trouble("the baseline failed: it didn't start: no such file or folder")
  })
}

test "a run is refused if a build's output can't be told from the echo" {
  option = each("", "--csv")
  with_tool(() => {
    // The echo is on from the moment that the candidate starts, whatever the tool does.
    (result, _) = tasks.race(
      () => run_command("plan slow quick {option}"),
      () => {
        while tasks.sleep(1ms) is :woke {
          if Exec.calls.size == 2 { Exec.terminal = exec.TerminalModes {} }
        }
      },
    )

    expect result == trouble(
      "the candidate failed: its terminal may have echoed keys, since the echo came on "
        + "while they were on their way"
    )
  })
}

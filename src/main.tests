// These tests run the real main on a simulated machine, where each build plays a script.
import exec { Script, ScriptStep }
import sim
import server/scenarios { CommandResult, run_command }

with scenarios

const typing = """
  every 50ms
  pause 100ms
  ready
    shows >
  action type, quickly
    type ab
    cursor after \{typed}
  """

// Makes a build that takes this long over each of these keys.
fn add_build(name: Str, keys: Str, delay: Duration) {
  var steps: List<ScriptStep> = [:stdout(">")]
  for key in keys.chars {
    steps += [:read_until("{key}"), :sleep(delay), :stdout("{key}")]
  }

  Exec.register(name, Script { steps: steps + [:sleep(1h)] })
}

fn with_tool(scene: fn()) {
  sim.set_max_delay(0ms)  // These tests are about exact times.
  files = [("plan", typing.bytes), ("bad", "size 80 24\nspeed 3\n".bytes)]
  scenarios.run(main, autostart: false, files: files, () => {
    Exec.only_scripts = true
    add_build("quick", "ab", 2ms)
    add_build("slow", "ab", 60ms)
    add_build("deaf", "a", 2ms)
    scene()
  })
}

test "the builds take turns, and every key is listed" {
  with_tool(() => {
    expect run_command("plan slow deaf -n 2").stdout == """
      build,trial,key,action,due_us,typed_late_us,outcome,first_us,completed_us,bytes
      baseline,1,1,"type, quickly",100000,0,answered,60000,60000,1
      baseline,1,2,"type, quickly",150000,0,answered,70000,70000,1
      candidate,1,1,"type, quickly",100000,0,answered,2000,2000,1
      candidate,1,2,"type, quickly",150000,0,unanswered,,,0
      baseline,2,1,"type, quickly",100000,0,answered,60000,60000,1
      baseline,2,2,"type, quickly",150000,0,answered,70000,70000,1
      candidate,2,1,"type, quickly",100000,0,answered,2000,2000,1
      candidate,2,2,"type, quickly",150000,0,unanswered,,,0

      """
    expect Exec.calls == [["slow"], ["deaf"], ["slow"], ["deaf"]]
  })
}

fn trouble(message: Str) -> CommandResult {
  CommandResult { exit_code: 2, stderr: "keylag: {message}\n" }
}

test "a bad plan or option is refused before any build runs" {
  with_tool(() => {
    expect run_command("gone quick slow") == trouble("gone: no such file or folder")
    expect run_command("bad quick slow")
      == trouble("bad:2: expected a setting, such as `size 80 24` or `every 50ms`, or `ready`")
    expect run_command("plan quick ''") == trouble("the candidate failed: its command is empty")
    expect run_command("plan quick slow -n 0").exit_code == 2
    expect Exec.calls.is_empty()
  })
}

test "a build that can't be measured is named" {
  with_tool(() => {
    Exec.register("broken", Script { code: 1, steps: [:stdout("no config")] })
    expect run_command("plan quick broken") == trouble(
      "the candidate failed: it ended with exit code 1 before it was ready. Its screen:\nno config"
    )
    expect run_command("plan gone quick")
      == trouble("the baseline failed: it didn't start: no such file or folder")
  })
}

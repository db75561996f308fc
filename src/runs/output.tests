// What the CSV and the report hold.
import exec { Script }
import server/scenarios { run_command, write_file }
import ../main { with_tool }
import ./helpers { add_build, add_editor, all_delays, run_down, typing, up }

with scenarios

test "the builds take turns, and every key is listed" {
  with_tool(() => {
    expect run_command("plan slow deaf -n 2 --csv").stdout == """
      build,trial,key,action,due_us,typed_late_us,outcome,first_us,completed_us,bytes
      baseline,1,1,"type, quickly",100000,0,answered,60000,60000,1
      baseline,1,2,"type, quickly",150000,0,answered,70000,70000,1
      candidate,1,1,"type, quickly",100000,0,answered,2000,2000,1
      candidate,1,2,"type, quickly",150000,0,unanswered,,,0
      baseline,2,1,"type, quickly",100000,0,answered,60000,60000,1
      baseline,2,2,"type, quickly",150000,0,answered,70000,70000,1
      candidate,2,1,"type, quickly",100000,0,answered,2000,2000,1
      candidate,2,2,"type, quickly",150000,0,unanswered,,,0

      """
    expect Exec.calls == [["slow"], ["deaf"], ["slow"], ["deaf"]]
  })
}

test "a merged key is listed as merged" {
  with_tool(() => {
    Exec.register("batches", Script {
      steps: [:stdout(">"), :read_until("b"), :sleep(1ms), :stdout("ab"), :sleep(1h)],
    })

    expect run_command("plan batches quick -n 1 --csv").stdout.contains("""
      baseline,1,1,"type, quickly",100000,0,merged,51000,51000,0
      baseline,1,2,"type, quickly",150000,0,answered,1000,1000,2
      """)
  })
}

test "the report has each action's counts, percentiles and differences" {
  with_tool(() => {
    expect run_command("plan slow deaf -n 6").stdout == """
      == type, quickly ==
                 keys  answered  merged  unanswered
      baseline     12        12       0           0
      candidate    12         6       0           6

      all keys                       p50      p95      p99      max
      first response  baseline   60.00ms  70.00ms  70.00ms  70.00ms
                      candidate   2.00ms      >2s      >2s      >2s
      completed       baseline   60.00ms  70.00ms  70.00ms  70.00ms
                      candidate   2.00ms      >2s      >2s      >2s
      bytes drawn     baseline         1        1        1        1
                      candidate        0        1        1        1

      median trial        baseline  candidate    change          95% interval      p  verdict
      first response p50   60.00ms     2.00ms  -58.00ms  -58.00ms to -58.00ms  0.002  faster
      completed p50        60.00ms     2.00ms  -58.00ms  -58.00ms to -58.00ms  0.002  faster
      completed p95        70.00ms        >2s         -                     -  0.002  SLOWER
      completed max        70.00ms        >2s         -                     -  0.002  SLOWER
      unanswered keys            0          1        +1              +1 to +1  0.002  MORE
      bytes drawn                2          1        -1              -1 to -1  0.002  fewer

      The candidate left a key unanswered in 6 of 6 trials.
      The delays include the time that keys were typed late: p50 0.00ms, max 0.00ms.
      The candidate is slower.
        type, quickly: completed p95, completed max, unanswered keys

      """
  })
}

test "each action's part of the report has its own keys and rows" {
  with_tool(() => {
    write_file("plan", typing + "\naction save\npress s\ncursor after abs")
    add_build("saves", "abs", 2ms)
    report = run_command("plan saves quick -n 7").stdout
    lines = report.lines().map(line => line.words().list().join(" "))
    starts = ["==", "baseline", "candidate 14", "candidate 7", "completed max", "save:"]
    expect lines.filter(line => starts.any(start => line.starts_with(start))) == [
      "== type, quickly ==",
      "baseline 14 14 0 0",
      "candidate 14 14 0 0",
      "completed max 2.00ms 2.00ms +0.00ms +0.00ms to +0.00ms 1.000 noise",
      "== save ==",
      "baseline 7 7 0 0",
      "candidate 7 0 0 7",
      "completed max 2.00ms >2s - - <0.001 SLOWER",
      "save: first response p50, completed p50, completed p95, completed max, unanswered keys",
    ]
  })
}

test "the report says what spoiled a measurement" {
  with_tool(() => {
    Exec.register("quits", Script { code: 9, steps: [:stdout(">")] })
    Exec.register("stale", Script { steps: [:stdout(">a"), :sleep(1h)] })
    write_file("plan", "start with echo\n{typing}")
    expect run_command("plan quits stale -n 1").stdout.contains("""
      The baseline ended early in trial 1, with exit code 9.
      The candidate had the terminal's echo on, so it was switched off before typing.
      The candidate was already showing the change for 1 key of "type, quickly". Check the plan.
      """)
    expect run_command("plan quits quits -n 1").stdout.contains("No key was typed.")
  })
}

test "the report gives each action's own lines, and its ending keeps the verdicts apart" {
  with_tool(() => {
    add_editor("old", [10; 3], [10; 2])
    add_editor("new", [14; 3], [14; 2])
    result = run_down(
      "allow completed max 5ms or 10%\nbudget completed p95 12ms",
      "allow completed p50 0ms\n{up}\nallow 50%\nbudget completed p95 20ms\nbudget bytes drawn 11",
    )
    expect result.stdout.contains("""
       noise

      allow completed p50  0s
      allow completed max  5ms or 10%

                            at most  candidate  trials over  verdict
      budget completed p95     12ms    14.00ms     10 of 10  OVER

      == up ==
      """)
    expect result.stdout.ends_with("""
       noise

      allow first response p50  50%
      allow completed p50       50%
      allow completed p95       50%
      allow completed max       50%

                            at most  candidate  trials over  verdict
      budget completed p95     20ms    14.00ms      0 of 10  met
      budget bytes drawn         11         12     10 of 10  OVER

      The delays include the time that keys were typed late: p50 0.00ms, max 0.00ms.
      The candidate is slower.
        down: first response p50, completed p50, completed p95
      The candidate is over budget.
        down: completed p95
        up: bytes drawn
      The candidate has slowdowns that are allowed by the plan.
        down: completed max
        up: {all_delays}

      """)
  })
}

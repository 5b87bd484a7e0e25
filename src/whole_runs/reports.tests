// The morning report, and how waits for room to race are timed for it.
import sim
import server/scenarios { wait, write_file }
import ../main
import ./workstation { paths_with, run_shot, saved_report, start_shot, with_workstation }

test "the morning report says what's missing, and what became of each troubled frame"
    with scenarios {
  with_workstation(() => {
    write_file("shot/f1", "old top, old bottom")
    result = run_shot("--frames 1-6 --slots 2 --retries 1 --render 10,3.1=hang,4=fail,6=15")
    expect result.exit_code == 1 and saved_report() == result.stdout
    expect result.stdout.lines().filter(line => not line.starts_with("Logs: ")).join("\n") == """
      INCOMPLETE: the shot folder has 5 of 6 frames (1-6).
      Missing: 4
      Rendered 4 in 0:00:52, and skipped 1 already there.
      The median frame took 0:00:10, and the slowest was 6 at 0:00:15.
      Duplicates won 1 of 1 race. Losers used 0:00:01 of processor time.

      Frame  Round  Attempt       Time      CPU  Outcome
          3      1  original   0:00:52  0:00:01  stalled; lost the race; last said: waiting for textures
          3      1  duplicate  0:00:10  0:00:10  done
          4      1  original   0:00:00  0:00:00  the render exited with 3; last said: out of licenses
          4      2  original   0:00:00  0:00:00  the render exited with 3; last said: out of licenses
      """

    // The loser's log goes with the rest of its files.
    expect paths_with(".log").size == 6 and paths_with("frame3-round1.log").is_empty()
  })
}

test "a run that can't look for strays carries on, and says so in its report" with scenarios {
  scenarios.run(main.main, autostart: false, other_programs: _ => 3, () => {
    result = run_shot("--frames 1 --slots 1 --render 1 --retries 0")
    expect result.exit_code == 1 and result.stdout.contains("the render exited with 3")
    expect result.stdout.contains("Couldn't sweep") and result.stdout.contains("/proc")
  })
}

fn waits_in(options: Str) -> Text? {
  run_shot(options).stdout.lines().first_where(line => line.starts_with("Waited"))
}

test "a frame waits for a slot or for memory from when it deserves a duplicate until it's stopped"
    with scenarios {
  sim.set_max_delay(0ms)  // Otherwise the looks drift off the whole seconds.
  with_workstation(() => {
    // In each of its two rounds, frame 2 is a runaway from 5 seconds to 14.
    options = "--frames 1-2 --slots 1 --race-slots {each(0, 1)} --patience 1s --timeout 14s"
    expect waits_in("{options} --retries 1 --render 1,2=spin@900")
      == "Waited 0:00:18 for room to race: 2"
  })
}

test "a frame's wait for room ends when it's raced, or when it finishes" with scenarios {
  sim.set_max_delay(0ms)  // Otherwise the looks drift off the whole seconds.
  with_workstation(() => {
    // The race slot is next seen free at 12 seconds. Frame 5 starts at 3, and is a runaway by 8.
    (plan, seconds) = each(("spin", 4), ("8", 3))
    options = "--frames 1-20 --slots 2 --race-slots 1 --patience 1s"
    expect waits_in("{options} --render 1,2.1=hang,2.1d=gpu8,5.1={plan}")
      == "Waited 0:00:0{seconds} for room to race: 5"
  })
}

test "a frame doesn't wait for room while anything else keeps it from a duplicate" with scenarios {
  with_workstation(() => {
    plans = each(
      "2.1=hang,2.1d=fail,4.1=hang,4.1d=gpu20 --retries 0",
      "2.1=hang,2.1d=fail/1,4.1=hang,4.1d=gpu20 --retry-delay 30s",
      "3.1=spin,3.1d=gpu20,4.1=spin",  // Frame 4's last resort has to follow frame 3's.
    )
    options = "--frames 1-6 --slots 2 --race-slots 1 --patience 3s --timeout 1m"
    expect waits_in("{options} --render 1,{plans}") is none
  })
}

test "waits for room for a last resort are reported, even after Ctrl-C" with scenarios {
  sim.set_max_delay(0ms)  // Otherwise the looks drift off the whole seconds.
  with_workstation(() => {
    process = start_shot("--frames 1-6 --slots 2 --patience 1s --render 1,3=spin,4=spin")
    wait(32s)
    process.signal(:int)
    expect process.wait_for_exit(5s) == 130
    expect process.stdout().contains("\nWaited 0:00:20 for room to race: 3-4\nLogs: ")
  })
}

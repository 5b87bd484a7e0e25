import exec
import server/scenarios {
  CommandResult, HostProcess, becomes_true, main_host, power_loss, read_file, remove_file,
  run_command, start_command, wait, write_file,
}
import sim
import ./whole_runs/workstation {
  attempts_that, is_swept, paths_with, raced_frames, run_shot, saved_report, seconds_until_race,
  start_race, start_shot, winners, with_workstation,
}

test "a backward range, no slots or no --frames is refused" with scenarios {
  with_workstation(() => {
    options = each("--frames 2-1 --slots 1", "--frames 1 --slots 0", "--slots 1")
    expect run_shot("{options} --render 10").exit_code == 2 and winners() == ""
  })
}

test "the morning report says what's missing, and what became of each troubled frame"
    with scenarios {
  with_workstation(() => {
    write_file("shot/f1", "old top, old bottom")
    result = run_shot("--frames 1-6 --slots 2 --retries 1 --render 10,3.1=hang,4=fail,6=15")
    expect result.exit_code == 1 and saved_report() == result.stdout
    expect result.stdout.lines().filter(line => not line.starts_with("Logs: ")).join("\n") == """
      INCOMPLETE: the shot folder has 5 of 6 frames (1-6).
      Missing: 4
      Rendered 4 in 0:00:52, and skipped 1 already there.
      The median frame took 0:00:10, and the slowest was 6 at 0:00:15.
      Duplicates won 1 of 1 race. Losers used 0:00:01 of processor time.

      Frame  Round  Attempt       Time      CPU  Outcome
          3      1  original   0:00:52  0:00:01  stalled; lost the race; last said: waiting for textures
          3      1  duplicate  0:00:10  0:00:10  done
          4      1  original   0:00:00  0:00:00  the render exited with 3; last said: out of licenses
          4      2  original   0:00:00  0:00:00  the render exited with 3; last said: out of licenses
      """

    // The loser's log goes with the rest of its files.
    expect paths_with(".log").size == 6 and paths_with("frame3-round1.log").is_empty()
  })
}

test "a run that can't look for strays carries on, and says so in its report" with scenarios {
  scenarios.run(main, autostart: false, other_programs: _ => 3, () => {
    result = run_shot("--frames 1 --slots 1 --render 1 --retries 0")
    expect result.exit_code == 1 and result.stdout.contains("the render exited with 3")
    expect result.stdout.contains("Couldn't sweep") and result.stdout.contains("/proc")
  })
}

test "race slots have to be a whole number from 0 up" with scenarios {
  with_workstation(() => {
    result = run_shot("--frames 1 --slots 1 --race-slots={each("-1", "1.5", "two", "")} --render 1")
    expect result.exit_code == 2 and result.stderr.contains("race-slots") and winners() == ""
    expect run_shot("--frames 1 --slots 1 --race-slots 0 --render 1").exit_code == 0
  })
}

fn waits_in(options: Str) -> Text? {
  run_shot(options).stdout.lines().first_where(line => line.starts_with("Waited"))
}

test "a frame waits for a slot or for memory from when it deserves a duplicate until it's stopped"
    with scenarios {
  sim.set_max_delay(0ms)  // Otherwise the looks drift off the whole seconds.
  with_workstation(() => {
    // In each of its two rounds, frame 2 is a runaway from 5 seconds to 14.
    options = "--frames 1-2 --slots 1 --race-slots {each(0, 1)} --patience 1s --timeout 14s"
    expect waits_in("{options} --retries 1 --render 1,2=spin@900")
      == "Waited 0:00:18 for room to race: 2"
  })
}

test "a frame's wait for room ends when it's raced, or when it finishes" with scenarios {
  sim.set_max_delay(0ms)  // Otherwise the looks drift off the whole seconds.
  with_workstation(() => {
    // The race slot is next seen free at 12 seconds. Frame 5 starts at 3, and is a runaway by 8.
    (plan, seconds) = each(("spin", 4), ("8", 3))
    options = "--frames 1-20 --slots 2 --race-slots 1 --patience 1s"
    expect waits_in("{options} --render 1,2.1=hang,2.1d=gpu8,5.1={plan}")
      == "Waited 0:00:0{seconds} for room to race: 5"
  })
}

test "a frame doesn't wait for room while anything else keeps it from a duplicate" with scenarios {
  with_workstation(() => {
    plans = each(
      "2.1=hang,2.1d=fail,4.1=hang,4.1d=gpu20 --retries 0",
      "2.1=hang,2.1d=fail/1,4.1=hang,4.1d=gpu20 --retry-delay 30s",
      "3.1=spin,3.1d=gpu20,4.1=spin",  // Frame 4's last resort has to follow frame 3's.
    )
    options = "--frames 1-6 --slots 2 --race-slots 1 --patience 3s --timeout 1m"
    expect waits_in("{options} --render 1,{plans}") is none
  })
}

test "waits for room for a last resort are reported, even after Ctrl-C" with scenarios {
  sim.set_max_delay(0ms)  // Otherwise the looks drift off the whole seconds.
  with_workstation(() => {
    process = start_shot("--frames 1-6 --slots 2 --patience 1s --render 1,3=spin,4=spin")
    wait(32s)
    process.signal(:int)
    expect process.wait_for_exit(5s) == 130
    expect process.stdout().contains("\nWaited 0:00:20 for room to race: 3-4\nLogs: ")
  })
}

test "--rejects is refused before any render, without a check or a folder that can be used"
    with scenarios {
  with_workstation(() => {
    write_file("notes.txt", "mine")
    options = each(
      "--rejects review/bad",
      "--check check --rejects notes.txt",
      "--check check --rejects notes.txt/bad",
      "--check check --rejects shot",
      "--check check --rejects /tmp/another-mount",
    )
    result = run_shot("--frames 1-2 --slots 2 --render 1 {options}")
    expect result.exit_code == 2 and result.stderr.contains("--rejects")
    expect Exec.start_settings.is_empty() and read_file("notes.txt") == "mine"
  })
}

test "the folder for rejects is made at the start, with its parents" with scenarios {
  with_workstation(() => {
    result = run_shot("--frames 1 --slots 1 --render 1 --check check --rejects review/bad")
    expect result.exit_code == 0 and main_host().edit_disk(disk => disk.is_folder("review/bad"))
  })
}

fn run_with_rejects(options: Str) -> CommandResult {
  run_shot("{options} --check check --rejects review/bad")
}

// Returns each name in the folder for rejects, with the attempt that it came from.
fn rejects() -> Text {
  paths_with("review/bad/")
    .sorted()
    .map(path => {
      contents = read_file(path) else panic("it was just listed")
      "{path.trim_prefix("review/bad/")}={contents.cut(' ').0}"
    })
    .join(" ")
}

test "each frame's latest reject is kept, even if it then succeeds, but no failed render's output"
    with scenarios {
  with_workstation(() => {
    write_file("review/bad/notes", "mine")
    result = run_with_rejects("--frames 1-4 --slots 2 --render 1,2=black,3.1=black,4=fail")
    expect result.exit_code == 1 and winners() == "1.1 3.2" and is_swept()
    expect rejects() == "f2=2.3 f3=3.1 notes=mine"
    expect result.stdout.contains("\nRejects kept: 2-3\nLogs: ")

    // A report only lists its own run's.
    rerun = run_with_rejects("--frames 1-3 --slots 2 --retries 1 --render black")
    expect rejects() == "f2=2.2 f3=3.1 notes=mine" and rerun.stdout.contains("\nRejects kept: 2\n")
    expect not run_with_rejects("--frames 1-4 --slots 2 --render 1").stdout.contains("Rejects")
    expect rejects() == "f2=2.2 f3=3.1 notes=mine"
  })
}

test "a duplicate's reject is kept, and a loser's output isn't" with scenarios {
  with_workstation(() => {
    plans = "1,2.1=hang,4.1=20,4.1d=black"
    result = run_with_rejects("--frames 1-4 --slots 4 --patience 2s --retries 0 --render {plans}")
    expect result.exit_code == 0 and winners() == "1.1 2.1d 3.1 4.1" and is_swept()
    expect rejects() == "f4=4.1d" and result.stdout.contains("\nRejects kept: 4\n")
  })
}

test "a check that the runner stops rejects nothing" with scenarios {
  with_workstation(() => {
    options = "--frames 1 --slots 1 --retries 0 --timeout 10s --rejects review/bad"
    process = start_shot("{options} --render black --check stuck-check")
    wait(5s)
    is_interrupted = each(false, true)
    if is_interrupted { process.signal(:int) }
    expect process.wait_for_exit(1m) == if is_interrupted { 130 } else { 1 }
    expect rejects() == "" and is_swept() and not process.stdout().contains("Rejects")
  })
}

test "a run goes the same way whether its rejects are kept, can't be kept or aren't wanted"
    with scenarios {
  with_workstation(() => {
    fate = each("kept", "blocked", "unwanted")
    option = if fate == "unwanted" { "" } else { "--rejects review/bad" }
    options = "--frames 1-2 --slots 1 --retries 1 --check check {option}"
    process = start_shot("{options} --render 1,1.1=black,2=black")
    wait(500ms)
    if fate == "blocked" {
      main_host().edit_disk(disk => disk.denied.push("review/bad"))
    }

    expect process.wait_for_exit(2m) == 1 and winners() == "1.2" and is_swept()
    log = process.stderr()
    expect attempts_that("the check exited with 1", log) == "frame1 frame2 frame2-round2"
    expect log.count("couldn't keep its reject") == if fate == "blocked" { 3 } else { 0 }
    expect rejects() == if fate == "kept" { "f1=1.1 f2=2.2" } else { "" }
    expect process.stdout().contains("Rejects") == (fate == "kept")
  })
}

test "whatever fails, a reject is whole and stays out of the shot folder" with scenarios {
  set_time_limit(120s)
  with_workstation(() => {
    options = "--frames 1 --slots 1 --retry-delay 0s --render 1,1.1=black"
    _ = simulate(() => run_with_rejects(options))

    // A fault can make the check fail on a later round's good frame too.
    if read_file("review/bad/f1") is some(reject) and reject != "1.1 top, " {
      attempt = reject.cut(' ').0
      expect reject == "{attempt} top, {attempt} bottom" and winners() != attempt
    }

    expect winners() is "" | "1.2" | "1.3"
    expect run_with_rejects(options).exit_code == 0 and is_swept()
  })
}

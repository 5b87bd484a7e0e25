// Which outputs --rejects keeps, and that a run is otherwise the same.
import server/scenarios { CommandResult, main_host, read_file, wait, write_file }
import ./workstation {
  attempts_that, is_swept, paths_with, run_shot, start_shot, winners, with_workstation,
}

fn run_with_rejects(options: Str) -> CommandResult {
  run_shot("{options} --check check --rejects review/bad")
}

// Returns each name in the folder for rejects, with the attempt that it came from.
fn rejects() -> Text {
  paths_with("review/bad/")
    .sorted()
    .map(path => {
      contents = read_file(path) else panic("it was just listed")
      "{path.trim_prefix("review/bad/")}={contents.cut(' ').0}"
    })
    .join(" ")
}

test "the folder for rejects is made at the start, with its parents" with scenarios {
  with_workstation(() => {
    result = run_shot("--frames 1 --slots 1 --render 1 --check check --rejects review/bad")
    expect result.exit_code == 0 and main_host().edit_disk(disk => disk.is_folder("review/bad"))
  })
}

test "each frame's latest reject is kept, even if it then succeeds, but no failed render's output"
    with scenarios {
  with_workstation(() => {
    write_file("review/bad/notes", "mine")
    result = run_with_rejects("--frames 1-4 --slots 2 --render 1,2=black,3.1=black,4=fail")
    expect result.exit_code == 1 and winners() == "1.1 3.2" and is_swept()
    expect rejects() == "f2=2.3 f3=3.1 notes=mine"
    expect result.stdout.contains("\nRejects kept: 2-3\nLogs: ")

    // A report only lists its own run's.
    rerun = run_with_rejects("--frames 1-3 --slots 2 --retries 1 --render black")
    expect rejects() == "f2=2.2 f3=3.1 notes=mine" and rerun.stdout.contains("\nRejects kept: 2\n")
    expect not run_with_rejects("--frames 1-4 --slots 2 --render 1").stdout.contains("Rejects")
    expect rejects() == "f2=2.2 f3=3.1 notes=mine"
  })
}

test "a duplicate's reject is kept, and a loser's output isn't" with scenarios {
  with_workstation(() => {
    plans = "1,2.1=hang,4.1=20,4.1d=black"
    result = run_with_rejects("--frames 1-4 --slots 4 --patience 2s --retries 0 --render {plans}")
    expect result.exit_code == 0 and winners() == "1.1 2.1d 3.1 4.1" and is_swept()
    expect rejects() == "f4=4.1d" and result.stdout.contains("\nRejects kept: 4\n")
  })
}

test "a check that the runner stops rejects nothing" with scenarios {
  with_workstation(() => {
    options = "--frames 1 --slots 1 --retries 0 --timeout 10s --rejects review/bad"
    process = start_shot("{options} --render black --check stuck-check")
    wait(5s)
    is_interrupted = each(false, true)
    if is_interrupted { process.signal(:int) }
    expect process.wait_for_exit(1m) == if is_interrupted { 130 } else { 1 }
    expect rejects() == "" and is_swept() and not process.stdout().contains("Rejects")
  })
}

test "a run goes the same way whether its rejects are kept, can't be kept or aren't wanted"
    with scenarios {
  with_workstation(() => {
    fate = each("kept", "blocked", "unwanted")
    option = if fate == "unwanted" { "" } else { "--rejects review/bad" }
    options = "--frames 1-2 --slots 1 --retries 1 --check check {option}"
    process = start_shot("{options} --render 1,1.1=black,2=black")
    wait(500ms)
    if fate == "blocked" {
      main_host().edit_disk(disk => disk.denied.push("review/bad"))
    }

    expect process.wait_for_exit(2m) == 1 and winners() == "1.2" and is_swept()
    log = process.stderr()
    expect attempts_that("the check exited with 1", log) == "frame1 frame2 frame2-round2"
    expect log.count("couldn't keep its reject") == if fate == "blocked" { 3 } else { 0 }
    expect rejects() == if fate == "kept" { "f1=1.1 f2=2.2" } else { "" }
    expect process.stdout().contains("Rejects") == (fate == "kept")
  })
}

test "whatever fails, a reject is whole and stays out of the shot folder" with scenarios {
  set_time_limit(120s)
  with_workstation(() => {
    options = "--frames 1 --slots 1 --retry-delay 0s --render 1,1.1=black"
    _ = simulate(() => run_with_rejects(options))

    // A fault can make the check fail on a later round's good frame too.
    if read_file("review/bad/f1") is some(reject) and reject != "1.1 top, " {
      attempt = reject.cut(' ').0
      expect reject == "{attempt} top, {attempt} bottom" and winners() != attempt
    }

    expect winners() is "" | "1.2" | "1.3"
    expect run_with_rejects(options).exit_code == 0 and is_swept()
  })
}

// Signals, kills, power cuts and disk faults, and what others do to a shot during a run.
import unix
import server/scenarios { power_loss, wait, write_file }
import ./workstation {
  is_swept, paths_with, run_shot, saved_report, start_race, start_shot, winners, with_workstation,
}

fn expect_rerun_completes() {
  expect run_shot("--frames 1-2 --slots 2 --render 1").exit_code == 0 and is_swept()
  expect winners() == "1.1 2.1"
}

test "Ctrl-C stops and sweeps the attempts, and keeps the finished frames" with scenarios {
  with_workstation(() => {
    process = start_shot("--frames 1-9 --slots 2 --render 10")
    wait(15s)
    process.signal(:int)
    expect process.wait_for_exit(5s) == 130
    expect winners() == "1.1 2.1" and is_swept()
    expect saved_report() is some(report)
      and report.starts_with(
        "INTERRUPTED: the shot folder has 2 of 9 frames (1-9).\nMissing: 3-9\n"
      )
  })
}

test "a signal during a duplicate's render or check stops and sweeps both rivals" with scenarios {
  with_workstation(() => {
    process = start_race()
    wait(each(0s, 5s, 10.5s))
    signal = each<unix.SignalKind>(:int, :term, :hup)
    process.signal(signal)
    expect process.wait_for_exit(5s) == Int(signal.exit_code())
    expect winners() == "1.1" and is_swept() and paths_with("frame2").is_empty()
    expect process.stderr().count(": interrupted") == 2 and saved_report() == process.stdout()
    expect_rerun_completes()
  })
}

test "after a kill or a power cut in a race, neither rival's output is ever published"
    with scenarios {
  with_workstation(() => {
    process = start_race()
    wait(each(0s, 5s, 10.5s))
    if each(true, false) { process.signal(:kill) } else { power_loss() }
    wait(1m)
    expect winners() == "1.1"
    expect_rerun_completes()
  })
}

test "whatever fails, the shot folder has whole frames, and another run completes it"
    with scenarios {
  with_workstation(() => {
    options = "--frames 1-2 --slots 2 --render 2 --check check --retry-delay 1s"
    _ = simulate(() => run_shot(options))
    before = winners()
    expect run_shot(options).exit_code == 0 and is_swept()
    expect winners().words().count() == 2 and before.words().all(kept => winners().contains(kept))
  })
}

test "whatever fails during a race, each frame is whole and from one attempt" with scenarios {
  with_workstation(() => {
    options = "--frames 1-2 --slots 2 --patience 1s --retries 0 --render 1"
    _ = simulate(() => run_shot("{options},2.1=6"))
    before = winners()
    expect run_shot(options).exit_code == 0 and is_swept()
    expect winners().words().count() == 2 and before.words().all(kept => winners().contains(kept))
  })
}

test "a second run is refused during a race, and doesn't disturb it" with scenarios {
  with_workstation(() => {
    process = start_race()
    second = run_shot("--frames 1-2 --slots 2 --render 1")
    expect second.exit_code == 2 and second.stderr.contains("another run is rendering")
    expect process.wait_for_exit(1m) == 0 and winners() == "1.1 2.1d" and is_swept()
  })
}

test "a frame that someone adds during a race is kept, and isn't rendered again" with scenarios {
  with_workstation(() => {
    process = start_race()
    write_file("shot/f2", "mine top, mine bottom")
    expect process.wait_for_exit(1m) == 0 and winners() == "1.1 mine" and is_swept()
    expect process.stderr().count("lost the race") == 2 and not process.stderr().contains("round2")
  })
}

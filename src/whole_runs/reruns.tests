// Judging a frame by what the frames of earlier runs cost.
import unix
import server/scenarios { becomes_true, read_file, remove_file, run_command, write_file }
import ./workstation { run_shot, seconds_until_race, start_shot, winners, with_workstation }

test "a frame that spins in a rerun is raced" with scenarios {
  with_workstation(() => {
    expect run_shot("--frames 1-3 --slots 2 --retries 0 --render 10,2=fail").exit_code == 1
    expect run_shot("--frames 1-3 --slots 2 --timeout 5m --render 10,2.1=spin").exit_code == 0
    expect winners() == "1.1 2.1d 3.1"
  })
}

test "a rerun judges a frame by what earlier runs' frames cost, however those runs ended"
    with scenarios {
  set_time_limit(120s)
  with_workstation(() => {
    seconds = each(2, 5)
    first = start_shot("--frames 1-2 --slots 1 --timeout 20s --retries 0 --render {seconds},2=hang")
    expect becomes_true(1m, () => read_file("shot/f1") is not none)
    if each<unix.SignalKind?>(none, :int, :kill) is some(signal) { first.signal(signal) }
    expect first.wait_for_exit(1m) is not none

    // A hung frame is overdue at twice its neighbor's time, and a spinning one runs away at four.
    (plan, factor) = each(("hang", 2), ("spin", 4))
    options = "--frames {each("1-2", "2")} --slots 2 --patience 1s --render 1,2.1={plan}"
    expect 0 <= seconds_until_race(options) - seconds * factor <= 2
    expect winners() == "1.1 2.1d"
  })
}

test "a rerun goes by the frames that are there now, at their latest cost" with scenarios {
  with_workstation(() => {
    expect run_shot("--frames 1-2 --slots 2 --render 2,2=40").exit_code == 0
    remove_file("shot/f2")
    match each("deleted", "replaced", "rendered again", "under another name") {
      "replaced" => write_file("shot/f2", "mine top, mine bottom")
      "rendered again" => expect run_shot("--frames 2 --slots 1 --render 1").exit_code == 0
      "under another name" => {
        expect run_shot("--frames 2 --slots 1 --render 1").exit_code == 0
        expect run_command("--shot shot --name g# --frames 2 --slots 1 --render 40").exit_code == 0
      }
      else => {}
    }

    expect 8 <= seconds_until_race("--frames 3 --slots 2 --patience 1s --render 1,3.1=spin") <= 10
  })
}

test "lost or damaged timings don't stop a run" with scenarios {
  with_workstation(() => {
    expect run_shot("--frames 1 --slots 1 --render 1").exit_code == 0
    remove_file("shot.racer/timings")
    if each<Str?>(none, "timings", "timings/folder") is some(path) {
      write_file("shot.racer/{path}", each("", "1 2 3\n\0\0"))
    }

    expect run_shot("--frames 1-2 --slots 1 --render 1").exit_code == 0 and winners() == "1.1 2.1"
  })
}

// Rendering a shot with no race: slots, retries, checks, time limits and frames that are there.
import server/scenarios { read_file, remove_file, wait, write_file }
import ./workstation { is_swept, run_shot, start_shot, winners, with_workstation }

test "frames are rendered as many at a time as there are slots" with scenarios {
  with_workstation(() => {
    started = Clock.monotonic()
    expect run_shot("--frames 1-5 --slots 2 --render 10").exit_code == 0
    expect 30s <= Clock.monotonic() - started < 31s
    expect winners() == "1.1 2.1 3.1 4.1 5.1" and is_swept()
  })
}

test "a failing frame is retried, and doesn't hold up the others" with scenarios {
  with_workstation(() => {
    result = run_shot("--frames 1-4 --slots 1 --render 10,1.1=fail,2=fail,3=nothing")
    expect result.exit_code == 1 and winners() == "1.2 4.1" and is_swept()
    expect result.stderr.count("the render exited with 3") == 4
    expect result.stderr.count("wrote nothing to $OUTPUT") == 3
  })
}

test "a frame that fails the check stays out of the shot folder" with scenarios {
  with_workstation(() => {
    result = run_shot("--frames 1-3 --slots 2 --render 10,1.1=black,2=black --check check")
    expect result.exit_code == 1 and winners() == "1.2 3.1" and is_swept()
    expect result.stderr.count("the check exited with 1") == 4
  })
}

test "a frame that's in the shot folder is left alone" with scenarios {
  with_workstation(() => {
    write_file("shot/f2", "old top, old bottom")
    expect run_shot("--frames 1-3 --slots 2 --render 10,2=hang").exit_code == 0
    expect winners() == "1.1 old 3.1"
  })
}

test "placeholders are named before any render, and again by the report's last look"
    with scenarios {
  with_workstation(() => {
    for path in ["f1", "f2", "f9"] { write_file("shot/{path}", "") }
    process = start_shot("--frames 1-5 --slots 1 --render 10")
    wait(1s)
    expect process.stderr() == "Placeholders: 1-2\n"

    // One is cleared, one is filled in, and another takes the name of a frame that's under way.
    remove_file("shot/f1")
    write_file("shot/f2", "mine top, mine bottom")
    write_file("shot/f3", "")
    expect process.wait_for_exit(1m) == 1 and read_file("shot/f3") == ""
    expect process.stdout().lines()[..4].join("\n") == """
      INCOMPLETE: the shot folder has 3 of 5 frames (1-5).
      Missing: 1, 3
      Placeholders: 3
      Rendered 2 in 0:00:30, and skipped 0 already there.
      """
  })
}

test "a hung frame is retried even if no slot is ever spare" with scenarios {
  with_workstation(() => {
    result = run_shot("--frames 1-2 --slots 1 --hang-limit 2m --render 10,1.1=hang,2=300")
    expect result.exit_code == 0 and winners() == "1.2 2.1" and is_swept()
  })
}

test "a hung attempt is stopped soon after the hang limit, whatever the patience" with scenarios {
  set_time_limit(120s)
  with_workstation(() => {
    (patience, limit) = (each(1s, 30s, 7m, 2h), each(5s, 2m, 30m))
    options = "--patience {patience.seconds()}s --hang-limit {limit.seconds()}s"
    started = Clock.monotonic()
    result = run_shot("--frames 1 --slots 1 --retries 0 {options} --render hang")
    expect result.stderr.contains("used no processor time")
    expect limit <= Clock.monotonic() - started <= limit + min(limit, 1m) + 5s
  })
}

test "a frame that hangs every time is given up, so that the run ends" with scenarios {
  with_workstation(() => {
    result = run_shot("--frames 1-3 --slots 2 --hang-limit 2m --retries 1 --render 10,2=hang")
    expect result.exit_code == 1 and winners() == "1.1 3.1" and is_swept()
    expect result.stderr.count("used no processor time") == 4
  })
}

test "a frame that spins is stopped at the timeout" with scenarios {
  with_workstation(() => {
    result = run_shot("--frames 1 --slots 1 --timeout 1m --render 59,1.1=spin")
    expect result.exit_code == 0 and winners() == "1.2"
  })
}

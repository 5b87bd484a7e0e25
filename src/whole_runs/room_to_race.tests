// Race slots, the memory guard, and the order in which frames get the room that there is.
import exec
import server/scenarios { remove_file, wait, write_file }
import ./workstation {
  attempts_that, is_swept, raced_frames, run_shot, start_shot, winners, with_workstation,
}

test "with a race slot, a frame that hangs or spins is raced while others are waiting"
    with scenarios {
  with_workstation(() => {
    plans = "1,2.1={each("hang", "spin")}"
    result = run_shot("--frames 1-4 --slots 1 --race-slots 1 --patience 1s --render {plans}")
    expect result.exit_code == 0 and is_swept()
    expect attempts_that("done", result.stderr) == "frame1 frame2-duplicate frame3 frame4"
    expect Exec.start_settings.count(start => start.priority == 10) == 1
  })
}

test "originals leave the race slots alone" with scenarios {
  with_workstation(() => {
    started = Clock.monotonic()
    expect run_shot("--frames 1-3 --slots 1 --race-slots 3 --render 10").exit_code == 0
    expect 30s <= Clock.monotonic() - started < 31s
  })
}

test "a failed original's slot goes to the next frame, while its duplicate carries on"
    with scenarios {
  with_workstation(() => {
    options = "--frames 1-4 --slots 1 --race-slots 1 --patience 1s --hang-limit 5s"
    result = run_shot("{options} --render 1,2.1=hang,2.1d=20")
    expect attempts_that("done", result.stderr) == "frame1 frame3 frame4 frame2-duplicate"
  })
}

test "a duplicate beyond the slots waits until as much memory is available as its original holds"
    with scenarios {
  with_workstation(() => {
    match each<Str?>("MemAvailable: 899 kB", "MemFree: 900 kB", none) {
      some(meminfo) => write_file("/proc/meminfo", meminfo)
      none => remove_file("/proc/meminfo")
    }

    options = "--frames 1-2 --slots 1 --race-slots 1 --patience 1s --render 1,2.1=spin@900"
    process = start_shot(options)
    wait(30s)  // By now it's due a last resort too.
    expect raced_frames(process.stderr()) == ""
    write_file("/proc/meminfo", "MemAvailable: 900 kB")
    expect process.wait_for_exit(3s) == 0 and winners() == "1.1 2.1d"
  })
}

test "a duplicate that keeps within the slots needs no memory" with scenarios {
  with_workstation(() => {
    if each(true, false) { remove_file("/proc/meminfo") }
    options = "--frames 1-2 --slots 2 --race-slots {each(0, 1)} --patience 1s --timeout 1m"
    expect run_shot("{options} --render 1,2.1=spin@900").exit_code == 0 and winners() == "1.1 2.1d"
  })
}

test "a frame that's short of memory blocks no other, even from the last resort" with scenarios {
  with_workstation(() => {
    plan = each("hang", "spin")
    options = "--frames 1-3 --slots 2 --race-slots 1 --patience 1s --timeout 1m"
    result = run_shot("{options} --render 1,2.1={plan}@900,3.1={plan}")
    expect raced_frames(result.stderr) == "frame3 frame2" and winners() == "1.1 2.1d 3.1d"
  })
}

// Runs a shot with one race slot and no memory, so that its slow frames line up for a while.
fn run_after_lining_up(options: Str) -> Text {
  write_file("/proc/meminfo", "MemAvailable: 0 kB")
  process = start_shot("{options} --race-slots 1 --patience 1s --retry-delay 0s")
  wait(30s)
  expect raced_frames(process.stderr()) == ""
  write_file("/proc/meminfo", "MemAvailable: 500 kB")
  expect process.wait_for_exit(1m) == 0 and is_swept()
  process.stderr()
}

test "stalled and runaway frames that have had no duplicate go first, and then the longest-running"
    with scenarios {
  with_workstation(() => {
    (older, newer) = each(("hang", "spin"), ("spin", "hang"))
    plans = "1,2.1={older},2.1d=fail/1,4.1={newer},4.1d=fail/1"
    log = run_after_lining_up("--frames 1-9 --slots 2 --render {plans}")
    expect raced_frames(log) == "frame2 frame4 frame2 frame4"
  })
}

test "a stalled frame goes before a last resort, even for its second duplicate" with scenarios {
  with_workstation(() => {
    plans = "1,2.1=spin,3.1=spin,5.1=hang,5.1d=fail/1"
    log = run_after_lining_up("--frames 1-15 --slots 3 --render {plans}")
    expect raced_frames(log) == "frame5 frame5 frame2 frame3"
  })
}

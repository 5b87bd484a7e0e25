// Calling off a stuck duplicate, to free its slot for another frame's.
import server/scenarios
import ./workstation {
  attempts_that, is_swept, paths_with, raced_frames, run_shot, winners, with_workstation,
}

// Frames 2 and 4 hang, and want the one race slot.
fn compete(options: Str, plans: Str) -> Text {
  all_options = "--frames 1-9 --slots 2 --race-slots 1 --patience 1s --retry-delay 0s {options}"
  run_shot("{all_options} --render 1,2.1=hang,4.1=hang,{plans}").stderr
}

test "a stuck duplicate is called off for a frame that has had none, and is followed by another"
    with scenarios {
  with_workstation(() => {
    options = "--frames 1-6 {each("--slots 2 --race-slots 1", "--slots 3")} --patience 1s"
    plans = "1,2.1=spin,2.1d={each("hang", "spin")}/1,5.1=spin"
    result = run_shot("{options} --retries 0 --retry-delay 0s --timeout 1m --render {plans}")
    expect attempts_that("called off", result.stderr) == "frame2-duplicate"
    expect raced_frames(result.stderr) == "frame2 frame5 frame2"
    expect result.exit_code == 0 and winners() == "1.1 2.1d 3.1 4.1 5.1d 6.1" and is_swept()
    expect result.stdout.count("called off") == 1
    expect paths_with("frame2-round1-duplicate.log").is_empty()
  })
}

test "of two stuck duplicates, only the longest-running is called off" with scenarios {
  with_workstation(() => {
    // Frame 4 is raced before frame 2, and frame 6 only sticks in its second round.
    plans = "1,2.1=spin,2.1d=hang/1,4.1=hang,4.1d=hang/1,6.1=fail,6.2=hang"
    options = "--frames 1-6 --slots 3 --race-slots 2 --patience 1s --retry-delay 10s"
    log = run_shot("{options} --hang-limit 40s --render {plans}").stderr
    expect raced_frames(log) == "frame4 frame2 frame6 frame4 frame2"
    expect attempts_that("called off", log) == "frame4-duplicate"
  })
}

test "a duplicate that's only slow isn't called off" with scenarios {
  with_workstation(() => {
    log = compete("", "2.1d=gpu30")
    expect attempts_that("called off", log) == "" and raced_frames(log) == "frame2 frame4"
  })
}

test "a duplicate whose original has failed isn't called off" with scenarios {
  with_workstation(() => {
    // Frame 2's original is stopped before its duplicate has used enough to look stuck.
    log = compete("--hang-limit 4s --retries 0", "2.1d=30,4.1=spin,7.1=spin")
    expect attempts_that("called off", log) == ""

    // Once frame 2 has taken 30 seconds, frame 4 has a heavy neighbor, and so is raced last.
    expect raced_frames(log) == "frame2 frame7 frame4"
    expect log.contains("frame2-round1: used no") and winners().starts_with("1.1 2.1d 3.1 4.1d")
  })
}

test "frames whose duplicates all stick don't keep calling each other's off" with scenarios {
  with_workstation(() => {
    log = compete("--timeout 30s", "2.1d=spin,4.1d=spin")
    expect attempts_that("called off", log) == "frame2-duplicate"
  })
}

test "a frame that lacks memory as well as a slot calls nothing off" with scenarios {
  with_workstation(() => {
    expect attempts_that("called off", compete("", "2.1d=30,4.1=hang@900")) == ""
  })
}

test "a last resort calls nothing off" with scenarios {
  with_workstation(() => {
    plans = "1,2.1=hang,2.1d=40,4.1=spin,5.1=spin"
    log = run_shot("--frames 1-9 --slots 3 --race-slots 1 --patience 1s --render {plans}").stderr
    expect attempts_that("called off", log) == "" and raced_frames(log) == "frame2 frame4 frame5"
  })
}

// Heavy frames that vouch for each other, and the last resort for spinning ones that do the same.
import server/scenarios { wait }
import ./workstation { is_swept, raced_frames, run_shot, start_shot, winners, with_workstation }

test "an explosion isn't rendered twice, even with slots to spare" with scenarios {
  with_workstation(() => {
    result =
      run_shot("--frames 1-8 --slots {each(2, 3, 8, 16)} --render 10,4=200,5=260,6=300,7=240")
    expect result.exit_code == 0 and not result.stderr.contains("being raced")
  })
}

test "an explosion whose time goes to the GPU isn't raced" with scenarios {
  with_workstation(() => {
    plans = "10,4=gpu200,5=gpu260,6=gpu300,7=gpu240"
    result = run_shot("--frames 1-8 --slots {each(4, 8, 16)} --render {plans}")
    expect result.exit_code == 0 and not result.stderr.contains("being raced")
  })
}

test "an explosion in the middle of a shot isn't rendered twice in the race slots" with scenarios {
  with_workstation(() => {
    options = "--frames 1-12 --slots {each(2, 3)} --race-slots 3 --patience 2s"
    result = run_shot("{options} --render 2,4=20,5=26,6=30,7=24")
    expect result.exit_code == 0 and not result.stderr.contains("being raced")
  })
}

test "an effect on twos isn't raced" with scenarios {
  set_time_limit(120s)
  with_workstation(() => {
    var plans = "1"
    kind = each("", "gpu")
    for frame in 3..24 by 2 { plans += ",{frame}={kind}{12 + frame % 5}" }
    options = "--frames 1-24 --slots {each(2, 3, 8)} --race-slots 1 --patience 1s"
    result = run_shot("{options} --render {plans}")
    expect result.exit_code == 0 and raced_frames(result.stderr) == ""
  })
}

test "an explosion gets one duplicate, at twenty times its slowest neighbor" with scenarios {
  with_workstation(() => {
    options = "--frames 1-6 --slots {each(6, 16)} --patience 1s"
    process = start_shot("{options} --render 1,2=3,3=90,4=95,5=100")
    wait(59s)
    expect raced_frames(process.stderr()) == ""
    wait(4s)
    expect raced_frames(process.stderr()) == "frame3"
    expect process.wait_for_exit(1m) == 0 and raced_frames(process.stderr()) == "frame3"
  })
}

test "two adjacent frames that spin are both won by duplicates" with scenarios {
  with_workstation(() => {
    result = run_shot("--frames 1-6 --slots 4 --timeout 5m --render 2,3.1=spin,4.1=spin")
    expect result.exit_code == 0 and winners() == "1.1 2.1 3.1d 4.1d 5.1 6.1" and is_swept()
  })
}

test "two spinning frames with one finished frame between them wait for the last resort"
    with scenarios {
  with_workstation(() => {
    result = run_shot("--frames 1-5 --slots {each(3, 8)} --render 10,2.1=spin,4.1=spin")
    expect result.exit_code == 0 and winners() == "1.1 2.1d 3.1 4.1d 5.1" and is_swept()
    expect result.stderr.lines().first_where(line => line.ends_with("being raced"))
      == "frame2-round1: ran twenty times as long as its neighbors, so it's being raced"
  })
}

test "whichever frames spin or crawl, duplicates win them once any frame has finished"
    with scenarios {
  set_time_limit(120s)
  with_workstation(() => {
    // Each bit says whether one of the four frames never ends.
    (bits, plan) = (each(1..15), each("spin", "gpu9999"))
    var plans = "1", expected = List<Text>()
    for frame in 1..=4 {
      is_endless = bits.to_radix(2, 4)[frame - 1] == '1'
      if is_endless { plans += ",{frame}.1={plan}" }
      expected.push(if is_endless { "{frame}.1d" } else { "{frame}.1" })
    }

    result = run_shot("--frames 1-4 --slots 4 --patience 2s --timeout 3m --render {plans}")
    expect result.exit_code == 0 and winners() == expected.join(" ") and is_swept()
  })
}

test "the last resort goes first to frames that have had none, and then to the longest-running"
    with scenarios {
  with_workstation(() => {
    // Frame 2 starts later, in its second round, and frame 3's duplicates all fail.
    plans = "1,2.1=fail,2.2=spin,3.1=60,3.1d=fail"
    result = run_shot("--frames 1-3 --slots 4 --retries 1 --retry-delay 0s --render {plans}")
    expect raced_frames(result.stderr) == "frame3 frame2 frame3" and winners() == "1.1 2.2d 3.1"
  })
}

test "a frame that's waiting out the retry delay doesn't hold up the last resort" with scenarios {
  with_workstation(() => {
    plans = "1,2.1=60,2.1d=fail,3.1=spin"
    result = run_shot("--frames 1-3 --slots 4 --retry-delay 2m --timeout 2m --render {plans}")
    expect raced_frames(result.stderr) == "frame2 frame3" and winners() == "1.1 2.1 3.1d"
  })
}

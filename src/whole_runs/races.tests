// Which frames are raced, and how a race ends.
import exec
import server/scenarios { becomes_true, wait }
import ./workstation { is_swept, paths_with, run_shot, start_shot, winners, with_workstation }

test "a duplicate beats a frame that hangs or spins, and the loser is swept away" with scenarios {
  with_workstation(() => {
    result = run_shot("--frames 1-6 --slots 2 --render 10,2.1={each("hang", "spin")} --check check")
    expect result.exit_code == 0 and winners() == "1.1 2.1d 3.1 4.1 5.1 6.1" and is_swept()
    expect result.stderr.contains("frame2-round1: lost the race")
    expect Exec.start_settings.count(start => start.priority == 10) == 2  // Its render and check.
  })
}

test "a frame that crawls alone is raced, and so is one that hangs in an explosion" with scenarios {
  with_workstation(() => {
    plans = each("10,4.1=gpu900", "10,3=gpu200,4=gpu200,5=gpu200,4.1=hang")
    result = run_shot("--frames 1-6 --slots 8 --render {plans}")
    expect result.stderr.count("being raced") == 1 and winners() == "1.1 2.1 3.1 4.1d 5.1 6.1"
  })
}

test "runaways are each raced if two finished frames lie between them" with scenarios {
  with_workstation(() => {
    result = run_shot("--frames 1-6 --slots {each(3, 8)} --render 10,2.1=spin,5.1=spin")
    expect result.exit_code == 0 and winners() == "1.1 2.1d 3.1 4.1 5.1d 6.1" and is_swept()
    expect result.stderr.count("far more processor time") == 2
  })
}

test "a hung frame is raced in a free slot while another waits for its retry" with scenarios {
  with_workstation(() => {
    plans = "10,1.1=fail,3.1=hang"
    result = run_shot("--frames 1-4 --slots {each(3, 8)} --retry-delay 1h --render {plans}")
    expect result.exit_code == 0 and winners() == "1.2 2.1 3.1d 4.1"
  })
}

test "one rival wins and the other loses, however close they finish" with scenarios {
  with_workstation(() => {
    // The duplicate starts after about 41 seconds.
    seconds = each(49..=54)
    result =
      run_shot("--frames 1-2 --slots 2 --render 10,2.1={seconds} {each("", "--check check")}")
    expect result.stderr.contains("being raced") and result.stderr.count("lost the race") == 1
    expect result.exit_code == 0 and result.stderr.count(": done") == 2 and is_swept()
    expect winners() is "1.1 2.1" | "1.1 2.1d"
    if seconds == 49 { expect winners() == "1.1 2.1" }
    if seconds == 54 { expect winners() == "1.1 2.1d" }
  })
}

test "a duplicate that finishes first but fails the check doesn't stop the original"
    with scenarios {
  with_workstation(() => {
    result = run_shot("--frames 1-2 --slots 2 --render 10,2.1=100,2.1d=black --check check")
    expect result.exit_code == 0 and winners() == "1.1 2.1"
    expect result.stderr.count("being raced") == 2  // After about 41 and 72 seconds.
  })
}

test "a spinning frame whose duplicate fails gets another" with scenarios {
  with_workstation(() => {
    result = run_shot("--frames 1-2 --slots 2 --timeout 5m --render 10,2.1=spin,2.1d=fail/10")
    expect result.exit_code == 0 and winners() == "1.1 2.1d" and is_swept()
  })
}

test "a slow frame gets duplicates until one wins or the retries are spent, however they fail"
    with scenarios {
  set_time_limit(120s)
  with_workstation(() => {
    (retries, failures) = (each(0..=2), each(0..=3))
    (original, failure) = each(("spin", "fail"), ("hang", "black"), ("spin", "hang"))
    options = "--patience 1s --retries {retries} --retry-delay 2s --timeout 40s --check check"
    limit = if failure == "hang" { "--hang-limit 2s" } else { "" }
    plans = "1,2.1={original},2.1d={"{failure}/".repeat(failures)}1"
    result = run_shot("--frames 1-2 --slots 4 {options} {limit} --render {plans}")

    // They use up no rounds, so the second is still there to fall back on.
    fallback = if retries > 0 { "1.1 2.2" } else { "1.1" }
    expect winners() == if failures <= retries { "1.1 2.1d" } else { fallback }

    duplicates = min(failures, retries) + 1
    expect result.stdout.count(" 1  duplicate ") == duplicates
    expect paths_with("frame2-round1-duplicate").size == duplicates and is_swept()
  })
}

test "a duplicate that follows a failed one waits for the retry delay" with scenarios {
  with_workstation(() => {
    delay = each(5s, 90s)
    options = "--frames 1-2 --slots 4 --patience 1s --retry-delay {delay.seconds()}s"
    process = start_shot("{options} --render 1,2.1=spin,2.1d=black/1 --check check")
    expect becomes_true(1m, () => process.stderr().contains("exited with"))
    wait(delay - 2s)
    expect process.stderr().count("being raced") == 1
    expect process.wait_for_exit(7s) == 0 and winners() == "1.1 2.1d"
  })
}

test "a frame that's no longer a runaway gets no further duplicate" with scenarios {
  with_workstation(() => {
    // Frame 3 fails at first, and then proves as heavy as frame 2.
    plans = "10,2.1=140,2.1d=fail,3.1=fail,3.2=100"
    result = run_shot("--frames 1-3 --slots 4 --retry-delay 50s --render {plans}")
    expect result.stderr.count("being raced") == 1 and winners() == "1.1 2.1 3.2"
  })
}

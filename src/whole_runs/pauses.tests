// Pauses, as by Ctrl-Z, which don't count toward any attempt's time.
import server/scenarios { HostProcess, becomes_true, main_host, wait }
import ./workstation { is_swept, seconds_until_race, start_shot, winners, with_workstation }

type Pauses = List<(Tenths, Tenths)> where it.size <= 6
type Tenths = Int where 0 <= it <= 90

// Stops the runner, as Ctrl-Z and `fg` do. The renders carry on, unless the whole machine stops.
fn pause(process: HostProcess, length: Duration, stops_renders: Bool = false) {
  if stops_renders { main_host().pause(length) } else { process.signal(:stop) }
  wait(length)
  process.signal(:cont)
}

// Returns the seconds in each time such as 0:01:05.
fn times_in(text: Str) -> List<Int> {
  text.words().filter_map(word => {
    [hours, minutes, seconds] =
      word.trim_chars(ascii_set(".,")).split(':').filter_map(part => part.to_int()) else return none
    hours * 3600 + minutes * 60 + seconds
  })
}

test "however a run is paused, only what hangs is stopped, and nothing looks slower" (
  pauses: Pauses,
  stops_renders: Bool,
) with scenarios {
  set_time_limit(120s)
  with_workstation(() => {
    // Unpaused, each good frame takes 4 seconds with its check, and the run takes 15.
    limits = "--hang-limit 4s --timeout 7s --retries 0"
    process = start_shot("--frames 1-6 --slots 2 {limits} --render 3,3=hang,4=spin --check check")

    for (running, paused) in pauses {
      wait(10ms + 40ms * running)
      pause(process, 100ms * paused, stops_renders)
    }

    expect process.wait_for_exit(20s) == 1 and winners() == "1.1 2.1 5.1 6.1" and is_swept()
    report = process.stdout().lines()
    expect report.count(line => line.contains("--hang-limit") or line.contains("--timeout")) == 2
    expect times_in(report[2]) is [elapsed] and elapsed <= 18
    expect times_in(report[3]) is [_, slowest] and slowest <= 5
  })
}

test "a pause doesn't put off a later race, in that run or the next" with scenarios {
  with_workstation(() => {
    is_rerun = each(false, true)
    options = "--slots 2 --patience 1s --render 2,2.1=hang"
    process = start_shot("--frames {if is_rerun { "1" } else { "1-2" }} {options}")
    wait(each(500ms, 1900ms))
    pause(process, each(5s, 1h), stops_renders: each(false, true))
    if is_rerun {
      expect process.wait_for_exit(5s) == 0 and seconds_until_race("--frames 2 {options}") <= 6
    } else {
      expect becomes_true(6s, () => process.stderr().contains("being raced"))
    }
  })
}

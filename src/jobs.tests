import error
import exec { FakeExec, FakeStreams, Script, Scripts }
import system { FakeDisk }
import unix { FakeProcess }
import ./frames { NamePattern }
import ./schedule { Ticket }
import ./shot { Shot }

with Fs, Disk, FileInfo, FileControl = FakeDisk.new(),
  Exec, Scripts = FakeExec.new(),
  Net = FakeStreams.new(),
  Process, ProcessControl = FakeProcess.new()

fn open_shot(folder: Path = "shot") -> Shot {
  Fs.files["/proc/uptime"] = []
  Shot.open(folder, NamePattern.read("f.##") else panic("it's a pattern"), "monday")
}

fn start(script: Script) -> Job {
  Exec.register("/bin/sh", script)
  shot = open_shot()
  Launcher.new(shot).start("render", shot.make_scratch(Ticket { frame: 7, round: 1 }))
}

fn poll_after(job: Job, limit: Duration) -> exec.StopResult? {
  _ = wait_for_any([job.id()], limit)
  job.poll(Clock.monotonic())?.status
}

test "a job runs until its command exits" {
  job = start(Script { steps: [:sleep(10s)], code: 3 })
  expect Exec.calls == [["/bin/sh", "-c", "render"]]
  expect poll_after(job, 9s) is none
  expect poll_after(job, 1h) == :exited(3)
}

test "a job that ignores SIGTERM is killed, and asking again doesn't put that off" {
  var job = start(Script { steps: [:sleep(1h)], ignores_signals: true })
  job.stop(Clock.monotonic())
  expect poll_after(job, 2s) is none and Exec.signals == [:term]
  job.stop(Clock.monotonic())
  expect poll_after(job, 1s) == :killed(9)
}

// Shows a process in /proc, where it stays whatever it's sent.
fn add_immortal(pid: Int, mark: Str) {
  Fs.files["/proc/{pid}/stat"] = copy "{pid} (sh) D{" 1".repeat(19)}".bytes
  Fs.files["/proc/{pid}/environ"] = copy "FRAME_RACER_MARK={mark}\0".bytes
}

fn killed_pids() -> List<Int> {
  expect ProcessControl.signal_exact.calls.all(call => call.args.what is :kill)
  Set.of(ProcessControl.signal_exact.calls.map(call => call.args.pid)).keys()
}

test "only this shot's strays are killed, and one that won't die doesn't hold up the run for long" {
  (launcher, other) = (Launcher.new(open_shot()), Launcher.new(open_shot("other")))
  add_immortal(20, "{launcher.mark}frame7-round1/")
  add_immortal(21, "{other.mark}frame7-round1/")
  add_immortal(Process.pid(), "{launcher.mark}frame7-round1/")
  started = Clock.monotonic()
  expect launcher.kill_strays() fails error.Error { .. }
  expect killed_pids() == [20] and 5s <= Clock.monotonic() - started < 6s
}

test "a job that was killed takes its strays with it, and not its rival's processes" {
  var job = start(Script { steps: [:sleep(1h)] })
  add_immortal(20, job.mark)
  add_immortal(21, job.mark.replace("round1", "round1-duplicate"))
  job.stop(Clock.monotonic())
  expect poll_after(job, 1s) == :killed(15) and killed_pids() == [20]
}

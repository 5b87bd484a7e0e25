import exec { FakeExec, FakeStreams, Script, Scripts }
import system { FakeDisk }
import unix
import ./frames { NamePattern }
import ./schedule { Ticket }
import ./shot { Shot }

with Fs, Disk, FileInfo, FileControl = FakeDisk.new(),
  Exec, Scripts = FakeExec.new(),
  Net = FakeStreams.new()

fn start(script: Script) -> Job {
  Exec.register("/bin/sh", script)
  Process.priority.answer_next(:ok(0))
  shot = Shot.open("shot", NamePattern.read("f.##") else panic("it's a pattern"), "monday")
  Launcher.new(shot.lock).start("render", shot.make_scratch(Ticket { frame: 7, round: 1 }))
}

fn poll_after(job: Job, limit: Duration) -> exec.StopResult? {
  wait_for_any([job.id()], limit)
  job.poll(Clock.monotonic())?.status
}

test "a job runs until its command exits" {
  job = start(Script { steps: [:sleep(10s)], code: 3 })
  expect Exec.calls == [["/bin/sh", "-c", "render"]]
  expect poll_after(job, 9s) is none
  expect poll_after(job, 1h) == :exited(3)
}

test "a job that ignores SIGTERM is killed, and asking again doesn't put that off" {
  var job = start(Script { steps: [:sleep(1h)], ignores_signals: true })
  job.stop(Clock.monotonic())
  expect poll_after(job, 2s) is none and Exec.signals == [:term]
  job.stop(Clock.monotonic())
  expect poll_after(job, 1s) == :killed(9)
}

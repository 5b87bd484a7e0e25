import system { FakeDisk }

with Fs, Disk, FileInfo, FileControl = FakeDisk.new()

fn add_process(pid: Int, parent: Int, ticks: Int, reaped_ticks: Int = 0) {
  line = "{pid} (sh) S {parent} 1 1 0 -1 0 0 0 0 0 {ticks} 0 {reaped_ticks} 0 20 0 1 0 7283\n"
  Fs.files["/proc/{pid}/stat"] = copy line.bytes
}

test "a process's time is its own and its children's, in user and system mode" {
  line = "2398 (a) R 1 (b) R 2393 2393 1526 0 -1 4194304 101 0 0 0 1 20 300 4000 20 0 1 0 7283\n"
  expect parse_stat(2398, line) == Entry { pid: 2398, parent: 2393, cpu: 43.21s }
  expect parse_stat(2398, each("", "2398 (cat", "2398 (cat) R 2393")) is none
}

test "a job's time includes its detached helpers', and no other job's" {
  add_process(10, parent: 1, ticks: 9000)                   // The runner.
  add_process(20, parent: 10, ticks: 0, reaped_ticks: 100)  // The job's keeper.
  add_process(21, parent: 20, ticks: 200)
  add_process(22, parent: 21, ticks: 400)
  add_process(23, parent: 20, ticks: 800)  // A detached helper.
  add_process(30, parent: 10, ticks: 0)
  add_process(31, parent: 30, ticks: 5000)
  Fs.files["/proc/40/comm"] = []  // This one has exited since it was listed.
  Fs.files["/proc/uptime"] = []

  snapshot = Snapshot.read()
  expect snapshot.cpu_of_job(21) == 15s and snapshot.cpu_of_job(31) == 50s
  expect snapshot.cpu_of_job(40) is none
}

import system { FakeDisk }

with Fs, Disk, FileInfo, FileControl = FakeDisk.new()

fn add_process(pid: Int, parent: Int, ticks: Int, reaped_ticks: Int = 0) {
  line = "{pid} (sh) S {parent} 1 1 0 -1 0 0 0 0 0 {ticks} 0 {reaped_ticks} 0 20 0 1 0 7283\n"
  Fs.files["/proc/{pid}/stat"] = copy line.bytes
}

test "a process's time is its own and its children's, in user and system mode" {
  line = "2398 (a) R 1 (b) R 2393 2393 1526 0 -1 4194304 101 0 0 0 1 20 300 4000 20 0 1 0 7283\n"
  expect parse_stat(2398, line) == Entry { pid: 2398, parent: 2393, cpu: 43.21s }
  expect parse_stat(2398, each("", "2398 (cat", "2398 (cat) R 2393")) is none
}

test "a job's time includes its detached helpers', and no other job's" {
  add_process(10, parent: 1, ticks: 9000)                   // The runner.
  add_process(20, parent: 10, ticks: 0, reaped_ticks: 100)  // The job's keeper.
  add_process(21, parent: 20, ticks: 200)
  add_process(22, parent: 21, ticks: 400)
  add_process(23, parent: 20, ticks: 800)  // A detached helper.
  add_process(30, parent: 10, ticks: 0)
  add_process(31, parent: 30, ticks: 5000)
  Fs.files["/proc/40/comm"] = []  // This one has exited since it was listed.
  Fs.files["/proc/uptime"] = []

  snapshot = Snapshot.read()
  expect snapshot.cpu_of_job(21) == 15s and snapshot.cpu_of_job(31) == 50s
  expect snapshot.cpu_of_job(40) is none
}

fn set_environment(pid: Int, variables: [Text]) {
  Fs.files["/proc/{pid}/environ"] = copy variables.map(variable => "{variable}\0").join("").bytes
}

test "a process is found by how one of its variables begins, and not by a likeness" {
  for pid in [1, 20, 21, 22, 23, 24, 25] { add_process(pid, parent: 1, ticks: 0) }
  set_environment(1, ["MARK=a/1/"])  // Init is never a stray.
  set_environment(20, ["MARK=a/1/", "HOME=/root"])
  set_environment(21, ["HOME=/root", "MARK=a/2/"])
  set_environment(22, ["MARK=ab/1/", "OLD_MARK=a/1/", "NOTE=MARK=a/1/"])
  set_environment(23, [])  // This one is a zombie, and 24 and 25 are another user's.
  expect with_variable("MARK=a/") == [20, 21].map(pid => ProcessId { pid, start_time: 7283 })
  expect with_variable("MARK=a/2/").map(found => found.pid) == [21]
}

fn set_resident(pid: Int, line: Str) {
  Fs.files["/proc/{pid}/status"] = copy "Name:\tVmRSS: 7 kB\nVmHWM:\t 9000 kB\n{line}\n".bytes
}

test "a job's memory includes its detached helpers', and not its keeper's or another job's" {
  for (pid, parent) in [(20, 10), (21, 20), (22, 21), (23, 20), (30, 10), (31, 30)] {
    add_process(pid, parent, ticks: 0)
    set_resident(pid, "VmRSS:\t    {pid}00 kB")
  }

  // One helper is a zombie, and another is gone by the time that it's asked about.
  for pid in [24, 25] { add_process(pid, parent: 21, ticks: 0) }
  set_resident(24, "")

  snapshot = Snapshot.read()
  expect snapshot.resident_kb_of_job(21) == 6600 and snapshot.resident_kb_of_job(31) == 3100
}

test "a job's memory is unknown if any of it can't be read" {
  add_process(21, parent: 20, ticks: 0)
  add_process(22, parent: 21, ticks: 0)
  expect Snapshot.read().resident_kb_of_job(each(21, 40)) is none
  set_resident(21, "VmRSS: 1 kB")
  set_resident(22, "VmRSS: lots")
  expect Snapshot.read().resident_kb_of_job(21) is none
}

test "the memory that's available is MemAvailable, and no other figure" {
  expect available_kb() is none
  Fs.files["/proc/meminfo"] = copy "MemTotal:  900 kB\nMemFree:  100 kB\n".bytes
  expect available_kb() is none
  Fs.files["/proc/meminfo"] = copy "MemFree:  100 kB\nMemAvailable:   24306672 kB\n".bytes
  expect available_kb() == 24306672
}

test "a process that has exited isn't alive, even before it's reaped" {
  add_process(21, parent: 20, ticks: 0)
  Fs.files["/proc/22/stat"] = copy "22 (sh) Z{" 1".repeat(19)}".bytes
  expect [21, 22, 23].filter(pid => Snapshot.read().is_alive(pid)) == [21]
}

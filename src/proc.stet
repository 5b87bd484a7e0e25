// Reads from /proc how much processor time and memory a tree of processes uses, how much memory is
// left, and which processes have a variable in their environment.
import io

// /proc counts in these on every processor that a workstation might have.
const clock_tick = 10ms

// `cpu` includes that of the children that the process has waited for.
data Entry { pid: Int, parent: Int, cpu: Duration, is_zombie: Bool = false }

// Returns the fields of a /proc/PID/stat that follow the process's name, as proc(5) describes them.
fn stat_fields(line: [u8]) -> List<[u8]>? {
  // The name is in parentheses, and may itself have spaces, parentheses or any other bytes.
  (try line.cut_last(')').1).words().list()
}

fn parse_stat(pid: Int, line: [u8]) -> Entry? {
  fields = try stat_fields(line)
  parent = try (try fields.get(1)).to_int()
  var cpu = 0s
  for column in 11..=14 { cpu += clock_tick * try (try fields.get(column)).to_int() }
  Entry { pid, parent, cpu, is_zombie: fields[0] == "Z" }
}

fn pids() -> List<Int> {
  io.list_names("/proc").filter_map(name => name.to_int()).sorted()
}

pub type Snapshot { entries: Map<Int, Entry>, children: Map<Int, List<Int>> }

pub fn Snapshot.read() -> Snapshot {
  var snapshot = Snapshot { entries: Map(), children: Map() }

  // Parents are read first, so that a child that's reaped meanwhile isn't counted twice.
  for pid in pids() {
    // A process may exit at any time, and other users' may be hidden.
    line = io.read("/proc/{pid}/stat") catch _ { continue }
    entry = parse_stat(pid, line) else continue
    snapshot.children.get_or_insert(entry.parent, []).push(pid)
    snapshot.entries[pid] = entry
  }

  snapshot
}

pub fn Snapshot.is_alive(self, pid: Int) -> Bool {
  @entries.get(pid) is some(entry) and not entry.is_zombie
}

// Returns a process and all that are below it. A job runs under a keeper of its own, which adopts
// the helpers that detach themselves, so a job's tree is counted from there.
fn Snapshot.tree_of(self, root: Int) -> Set<Int> {
  var seen = Set<Int>(), unvisited: List<Int> = [root]
  while unvisited.pop() is some(pid) {
    // A pid that's reused during the scan could make a cycle.
    if not seen.add(pid) { continue }
    if @children.get(pid) is some(children) { unvisited.extend(children) }
  }

  seen
}

// Returns the time used by a job's first process and all that it has started, or none if that
// process is gone.
pub fn Snapshot.cpu_of_job(self, leader: Int) -> Duration? {
  keeper = (try @entries.get(leader)).parent
  var total = 0s
  for pid in @tree_of(keeper) {
    if @entries.get(pid) is some(entry) { total += entry.cpu }
  }

  total
}

// Returns the resident memory of the same processes, or none if that can't be read.
pub fn Snapshot.resident_kb_of_job(self, leader: Int) -> Int? {
  keeper = (try @entries.get(leader)).parent
  var total = 0
  for pid in @tree_of(keeper) {
    if pid == keeper { continue }
    status = io.read("/proc/{pid}/status") catch e {
      // A helper may have exited since the snapshot.
      if e.reason is :missing and pid != leader { continue }
      return none
    }

    // A process that has exited and is yet to be reaped has no such line.
    amount = field_of(status, "VmRSS:") else continue
    total = try total.checked_add(try parse_kb(amount))
  }

  total
}

// Returns MemAvailable, or none if that can't be read.
pub fn available_kb() -> Int? {
  meminfo = io.read("/proc/meminfo") catch _ { return none }
  parse_kb(try field_of(meminfo, "MemAvailable:"))
}

// Returns the rest of the line that begins with `label`.
fn field_of(lines: [u8], label: Str) -> [u8]? {
  for line in lines.split('\n') {
    if line.strip_prefix(label) is some(rest) { return rest }
  }

  none
}

fn parse_kb(amount: [u8]) -> Int? { (try amount.trim().strip_suffix(" kB")).to_int() }

// Names one process, even after its pid has been reused.
pub data ProcessId { pid: Int, start_time: Int } where pid > 1

// Returns the processes that were started with a NAME=value that begins with `prefix`. One that has
// exited has no environment, even before it's reaped.
pub fn with_variable(prefix: Str) -> List<ProcessId> {
  var found = List<ProcessId>()
  for pid in pids() {
    if pid <= 1 { continue }

    // The time is read first, so that it's never that of a process which took over the pid.
    start_time = start_time_of(pid) else continue
    environment = io.read("/proc/{pid}/environ") catch _ { continue }
    if environment.split(0).any(variable => variable.starts_with(prefix)) {
      found.push(ProcessId { pid, start_time })
    }
  }

  found
}

fn start_time_of(pid: Int) -> Int? {
  line = io.read("/proc/{pid}/stat") catch _ { return none }
  (try (try stat_fields(line)).get(19)).to_int()
}

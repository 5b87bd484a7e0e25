// Reads from /proc how much processor time a tree of processes has used.
import io

// /proc counts in these on every processor that a workstation might have.
const clock_tick = 10ms

// `cpu` includes that of the children that the process has waited for.
data Entry { pid: Int, parent: Int, cpu: Duration }

// Reads a /proc/PID/stat, as proc(5) describes it.
fn parse_stat(pid: Int, line: [u8]) -> Entry? {
  // The name is in parentheses, and may itself have spaces, parentheses or any other bytes.
  fields = (try line.cut_last(')').1).words().list()
  parent = try (try fields.get(1)).to_int()
  var cpu = 0s
  for column in 11..=14 { cpu += clock_tick * try (try fields.get(column)).to_int() }
  Entry { pid, parent, cpu }
}

pub type Snapshot { entries: Map<Int, Entry>, children: Map<Int, List<Int>> }

pub fn Snapshot.read() -> Snapshot {
  var snapshot = Snapshot { entries: Map(), children: Map() }

  // Parents are read first, so that a child that's reaped meanwhile isn't counted twice.
  for pid in io.list_names("/proc").filter_map(name => name.to_int()).sorted() {
    // A process may exit at any time, and other users' may be hidden.
    line = io.read("/proc/{pid}/stat") catch _ { continue }
    entry = parse_stat(pid, line) else continue
    snapshot.children.get_or_insert(entry.parent, []).push(pid)
    snapshot.entries[pid] = entry
  }

  snapshot
}

// Returns the time used by a job's first process and all that it has started, or none if that
// process is gone. A job runs under a keeper of its own, which adopts the helpers that detach
// themselves, so the tree is counted from there.
pub fn Snapshot.cpu_of_job(self, leader: Int) -> Duration? {
  keeper = (try @entries.get(leader)).parent
  var total = 0s, seen = Set<Int>(), unvisited: List<Int> = [keeper]
  while unvisited.pop() is some(pid) {
    // A pid that's reused during the scan could make a cycle.
    if not seen.add(pid) { continue }
    if @entries.get(pid) is some(entry) { total += entry.cpu }
    if @children.get(pid) is some(children) { unvisited.extend(children) }
  }

  total
}

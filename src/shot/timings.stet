// Keeps what each frame cost in SHOT.racer/timings, so that a later run has neighbors to go by.
part of shot

// A line of the timings that's longer than this is damage, and isn't worth the memory.
const max_timing_bytes = 1_000_000

// Notes what an output cost, for later runs. It isn't synced, since a kill can't lose it.
pub fn Shot.save_timing(self, scratch: Scratch, cost: Cost) {
  claim never uses files except [files.read, file_details.append]
  claim before file_details.append(path, _, _) { is_inside(path, @work) }

  entry = ledger.Entry { frame: scratch.ticket.frame, size: size_of(scratch.output), cost }

  // A line begins with its break, so that half of an earlier one can't spoil it.
  file_details.append(below(@work, "timings"), "\n{entry.line(@names)}", 0o666)
}

// Returns what earlier runs' frames cost, for those that are still there and can be found out.
pub fn Shot.earlier_timings(self) -> Timings {
  var latest = Map<FrameNumber, ledger.Entry>()
  io.reader(below(@work, "timings")).each_line(max_timing_bytes, line => {
    if ledger.parse(line, @names) is some(entry) { latest[entry.frame] = entry }
  }) catch e {
    if e.reason is not :missing { Log.line("couldn't read earlier timings from {e}") }
  }

  var timings = Timings.new()
  for entry in latest.values().sorted_by(entry => entry.frame) {
    size = size_of(@path_of(entry.frame).any_links()) catch _ { continue }
    if size == entry.size { timings.add(entry.frame, entry.cost) }
  }

  timings
}

// Returns how many bytes there are in a file, or in the files below a folder.
fn size_of(path: Path) -> Int {
  stat = io.stat(path) else fail io.error(path, :missing)
  if stat.kind is not :folder { return stat.size }

  var total = 0
  for entry in io.walk(path, enter: _ => true) {
    if entry.stat.kind is not :file { continue }
    total = total.checked_add(entry.stat.size) else fail io.error(path, :too_large)
  }

  total
}

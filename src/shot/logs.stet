// The folder that has one run's logs and its report.
part of shot

// How far from its end a log is searched for its last line.
const log_tail_bytes = 65_536

pub fn Shot.run_folder(self) -> Path { below(@work, @run_name) }

pub fn Shot.save_report(self, report: Str) {
  claim never uses files except [io.save]
  claim before io.save(path, _, _) { is_inside(path, @work) }

  io.save(below(@run_folder(), "report.txt"), report)
}

// Returns the last line of the attempt's log.
pub fn Scratch.last_words(self) -> Text {
  log = io.open(@log)
  tail = log.reader(at: max(log.size() - log_tail_bytes, 0), max_bytes: log_tail_bytes).read_all()
  quote.last_line(tail.utf8_lossy())
}

pub fn Scratch.discard_log(self) {
  claim never uses files except [io.remove]
  claim before io.remove(removed, _) { removed == @log }

  io.remove(@log, durable: false)
}

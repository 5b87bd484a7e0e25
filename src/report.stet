// The morning report: what's in the shot folder, what isn't, and every frame that gave trouble.
import unicode
import ./attempts { Outcome }
import ./frames { FrameNumber, FrameRange }
import ./meter { Cost }
import ./pace { Suspicion }
import ./schedule { Ticket }
import ./shot { Gaps }

// `last_words` is the last line in the log of an attempt that didn't win. `waited` is how long it
// waited for room to race. An original that was raced has the `suspicion` behind its last
// duplicate.
pub data Record {
  ticket: Ticket,
  outcome: Outcome,
  cost: Cost,
  killed_helpers: Bool = false,
  kept_reject: Bool = false,
  last_words: Text = "",
  waited: Duration = 0s,
  suspicion: Suspicion? = none,
}

pub data History {
  records: List<Record> = [],
  sweep_failure: Text? = none,
  // How long the run took, apart from pauses.
  elapsed: Duration = 0s,
}

// `gaps` has the frames that the shot folder lacked at the end.
pub data Report {
  range: FrameRange,
  skipped: Int,
  gaps: Gaps,
  patience: Duration,
  was_interrupted: Bool,
  history: History,
  log_folder: Text,
}

pub fn Report.text(self) -> Text {
  var lines = @summary()
  if @history.sweep_failure is some(failure) { lines.push("Couldn't sweep {failure}") }

  cut_off = @history.kept_after_kill()
  if not cut_off.is_empty() {
    lines.push("Kept after a helper was killed: {as_ranges(cut_off)}")
  }

  rejected = @history.frames_with_rejects()
  if not rejected.is_empty() { lines.push("Rejects kept: {as_ranges(rejected)}") }
  if @waits_line() is some(line) { lines.push(line) }
  lines.push("Logs: {@log_folder}")
  "{lines.join("\n")}\n{@history.troubles()}"
}

fn Report.verdict(self) -> Str {
  claim (result == "Complete") == (@gaps.absent.is_empty() and @gaps.placeholders.is_empty())

  if @gaps.is_empty() {
    "Complete"
  } else if @was_interrupted {
    "INTERRUPTED"
  } else {
    "INCOMPLETE"
  }
}

pub fn placeholders_line(gaps: Gaps) -> Text? {
  if gaps.placeholders.is_empty() { none } else { "Placeholders: {as_ranges(gaps.placeholders)}" }
}

fn Report.summary(self) -> List<Text> {
  (total, missing) = (@range.size(), @gaps.all())
  tally = "{(total - missing.size).with_commas()} of {total.with_noun("frame", "frames")}"
  var lines: List<Text> = ["{@verdict()}: the shot folder has {tally} ({@range})."]
  if not missing.is_empty() { lines.push("Missing: {as_ranges(missing)}") }
  if placeholders_line(@gaps) is some(line) { lines.push(line) }

  winners =
    @history.records.filter(record => record.outcome is :won).sorted_by(record => record.cost.wall)
  (rendered, skipped) = (winners.size.with_commas(), @skipped.with_commas())
  lines.push(
    "Rendered {rendered} in {as_clock(@history.elapsed)}, and skipped {skipped} already there."
  )
  if winners.last() is some(slowest) {
    median = as_clock(winners[winners.size / 2].cost.wall)
    worst = "{slowest.ticket.frame} at {as_clock(slowest.cost.wall)}"
    lines.push("The median frame took {median}, and the slowest was {worst}.")
  }

  races = @history.records.count(record => record.suspicion is not none)
  if races > 0 {
    wins = winners.count(record => record.ticket.is_duplicate())
    var wasted = 0s
    for record in @history.records {
      if record.outcome is :lost | :called_off { wasted += record.cost.cpu }
    }

    score = "{wins} of {races.with_noun("race", "races")}"
    lines.push("Duplicates won {score}. Losers used {as_clock(wasted)} of processor time.")
  }

  lines
}

// Lists the frames that waited for at least the patience, over all of their rounds.
fn Report.waits_line(self) -> Text? {
  var waits = Map<FrameNumber, Duration>()
  for record in @history.records {
    if record.waited > 0s {
      waits.get_or_insert(record.ticket.frame, 0s) += record.waited
    }
  }

  waits.retain((_, waited) => waited >= @patience)
  if waits.is_empty() { return none }

  var total = 0s
  for _, waited in waits { total += waited }
  "Waited {as_clock(total)} for room to race: {as_ranges(waits.keys().sorted())}"
}

// These passed the check, but a helper may still have been writing them.
fn History.kept_after_kill(self) -> List<FrameNumber> {
  @records
    .filter(record => record.outcome is :won and record.killed_helpers)
    .map(record => record.ticket.frame)
    .sorted()
}

fn History.frames_with_rejects(self) -> List<FrameNumber> {
  kept = @records.filter(record => record.kept_reject).map(record => record.ticket.frame)
  Set.of(kept).keys().sorted()
}

// Returns a table of all the attempts at each frame that had one that didn't win.
fn History.troubles(self) -> Text {
  troubled =
    Set.of(@records.filter(record => record.outcome is not :won).map(record => record.ticket.frame))
  if troubled.is_empty() { return "" }

  listed = @records
    .filter(record => troubled.has(record.ticket.frame))
    .sorted_by(record => (record.ticket.frame, record.ticket.round, record.ticket.duplicate))
  var rows: List<List<Text>> = [["Frame", "Round", "Attempt", "Time", "CPU", "Outcome"]]
  for record in listed {
    Ticket { frame, round, .. } = record.ticket
    role = if record.ticket.is_duplicate() { "duplicate" } else { "original" }
    rows.push([
      "{frame}",
      "{round}",
      role,
      as_clock(record.cost.wall),
      as_clock(record.cost.cpu),
      record.story(),
    ])
  }

  "\n{unicode.format_table(rows, [:right, :right, :left, :right, :right])}"
}

fn Record.story(self) -> Text {
  var story = "{@outcome}"
  if @suspicion is some(suspicion) { story = "{suspicion.description}; {story}" }
  if not @last_words.is_empty() { story += "; last said: {@last_words}" }
  story
}

// Returns text such as "3, 7-9".
fn as_ranges(frames: [FrameNumber]) -> Text {
  var runs = List<(Int, Int)>()
  for frame in frames {
    if edit runs.last() is some(run) and run.1 + 1 == frame {
      run.1 = frame
    } else {
      runs.push((frame, frame))
    }
  }

  runs.map(((first, last)) => if first == last { "{first}" } else { "{first}-{last}" }).join(", ")
}

// Returns text such as 7:05:09.
fn as_clock(time: Duration) -> Text {
  seconds = (time + 500ms).seconds()
  "{seconds / 3600}:{(seconds / 60 % 60).zero_pad(2)}:{(seconds % 60).zero_pad(2)}"
}

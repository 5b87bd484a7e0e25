test "missing frames are listed as ranges" {
  expect as_ranges([-2, -1, 0, 3, 7, 8, 9, 11]) == "-2-0, 3, 7-9, 11"
}

test "times are shown to the nearest second" {
  expect as_clock(59.5s) == "0:01:00" and as_clock(31h + 5m + 9.4s) == "31:05:09"
}

fn report_of(history: History) -> List<Text> {
  report = Report {
    range: FrameRange { first: 1, last: 30 },
    skipped: 0,
    gaps: Gaps { absent: [], placeholders: [] },
    patience: 30s,
    was_interrupted: false,
    history,
    log_folder: "logs",
  }

  report.text().lines().map(line => copy line)
}

test "a duplicate that was called off counts with the losers" {
  original = Ticket { frame: 3, round: 1 }
  cost = Cost { wall: 1m, cpu: 40s }
  lines = report_of(History {
    records: [
      Record { ticket: Ticket { ..original, duplicate: 1 }, outcome: :called_off, cost },
      Record { ticket: Ticket { ..original, duplicate: 2 }, outcome: :won, cost },
      Record { ticket: original, outcome: :lost, cost, suspicion: :runaway },
    ],
  })

  expect lines.has("Duplicates won 1 of 1 race. Losers used 0:01:20 of processor time.")
  expect lines.has("    3      1  duplicate  0:01:00  0:00:40  called off")
}

fn after_waiting(frame: FrameNumber, waited: Duration, round: Int = 1) -> Record {
  cost = Cost { wall: 1h, cpu: 0s }
  Record { ticket: Ticket { frame, round }, outcome: :won, cost, killed_helpers: true, waited }
}

test "frames that waited for the patience in all are listed just before the logs, with their sum" {
  lines = report_of(History {
    records: [
      after_waiting(21, 30s),
      after_waiting(5, 20s),
      after_waiting(7, 29.9s),
      after_waiting(20, 30s),
      after_waiting(12, 40s),
      after_waiting(5, 15s, round: 2),
    ],
  })

  expect lines.last_items(2) == ["Waited 0:02:15 for room to race: 5, 12, 20-21", "Logs: logs"]
  brief = report_of(History { records: [after_waiting(7, 29.9s), after_waiting(8, 29.9s)] })
  expect not brief.any(line => line.starts_with("Waited"))
}

test "frames with a reject are listed once each, just before the waits and the logs" {
  var records: List<Record> = [after_waiting(5, 30s)]
  for frame in [9, 3, 8, 3, 7] {
    records.push(Record {
      ticket: Ticket { frame, round: 1 },
      outcome: :failed(:exited(:check, 1)),
      cost: Cost { wall: 1m, cpu: 1m },
      kept_reject: true,
    })
  }

  expect report_of(History { records }).join("\n").contains("""
    Kept after a helper was killed: 5
    Rejects kept: 3, 7-9
    Waited 0:00:30 for room to race: 5
    Logs: logs
    """)
}

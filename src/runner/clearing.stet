// Clears up after each attempt, and after all of them at the start and the end of a run.
part of runner

// Removes an attempt's files, apart from a reject and the log of one that won or failed.
fn clear_away(ended: Attempt, outcome: Outcome, setup: Setup) -> Record {
  claim result.ticket == ended.scratch.ticket and result.outcome == outcome
  claim result.cost == ended.meter.reading.cost and result.killed_helpers == ended.killed_helpers
  claim Scratch.sweep called
  claim before Scratch.sweep(swept) { identical(swept, ended.scratch) }

  // If rejects are wanted, each one's move is tried before the sweep, and no other output's is.
  claim (Shot.keep_reject called) == (setup.rejects is not none and outcome.is_rejection())
  claim before Shot.keep_reject(_, scratch, rejects) {
    identical(scratch, ended.scratch)
      and identical(some(rejects), setup.rejects)
      and Scratch.sweep never called
  }

  claim result.kept_reject == (Shot.keep_reject returned _)

  var record = Record {
    ticket: ended.ticket(),
    outcome,
    cost: ended.meter.reading.cost,
    killed_helpers: ended.killed_helpers,
    waited: ended.waited,
  }

  if outcome.is_rejection() and setup.rejects is some(rejects) {
    tasks.uncanceled(forever, () => {
      setup.shot.keep_reject(ended.scratch, rejects)
      record.kept_reject = true
    }) catch e {
      announce(record.ticket, "couldn't keep its reject: {e}")
    }
  }

  tasks.uncanceled(forever, () => {
    ended.scratch.sweep()
    if outcome is not :won { record.last_words = ended.scratch.last_words() }
    if outcome is :lost | :called_off | :interrupted { ended.scratch.discard_log() }
  }) catch e {
    announce(record.ticket, "couldn't clear away {e}")
  }

  record
}

fn Runner.sweep_all(edit self) {
  // This would kill a live attempt, and pull the folder from under it.
  proved require @attempts.is_empty()
  claim @attempts.is_empty() and Launcher.kill_strays called and Shot.sweep_all called

  @history.sweep_failure = none

  // Strays go first, or they could write again to what has been swept.
  @setup.launcher.kill_strays() catch e { @history.sweep_failure = "{e}" }
  @setup.shot.sweep_all() catch e { @history.sweep_failure = "{e}" }
}

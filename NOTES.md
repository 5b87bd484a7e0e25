# Notes

## Rules that must always hold
1. The shot folder only ever holds whole frames, each from a single attempt, even if the runner is
   killed or the power fails.
2. A frame only goes into the shot folder if its render exited cleanly and passed my check.
3. The first good result is kept. Nothing in the shot folder is ever replaced or removed.
4. No more originals run than `--slots`, and no more attempts than `--slots` plus `--race-slots`. A
   duplicate never takes a waiting frame's slot. No frame ever has two duplicates running.
5. A heavy sequence isn't rendered twice: a frame that's hard at work isn't raced while a neighbor
   has needed about as much processor time. That holds for a sequence on twos as well. The only
   exception is a last-resort duplicate, and at most one of those runs at a time.
6. An attempt that's over leaves no processes or partial files behind. If its reject is kept,
   everything else in its scratch folder is still swept.
7. No frame is forgotten: each is rendered, or is tried as often as I allowed and then reported, or
   has a placeholder. The report never says "Complete" while a placeholder stands in for a frame.
8. A frame's only live attempt is never called off.
9. Keeping a reject never changes an attempt's outcome, a frame's retries or the exit code.
10. Only rejects go into the `--rejects` folder, each from a single attempt and under its frame's
    name. Other names there are left alone. Without `--rejects`, none is kept.
11. A finished frame never changes because of a later render's output or a reject.
12. An attempt that's at work is never stopped because I paused the run.

## Other rules
- A frame that's already in the shot folder isn't put to the `--check`. Links in its folder are
  followed. A pipe, a device or something that can't be looked into counts as a placeholder.
- A placeholder that's cleared during a run isn't rendered by that run. The report lists its frame
  as missing, and the next run renders it.
- An output fails if it's missing or empty, or has a link or a special file in it. A hard link
  counts wherever the file's second name is, even in the output or its scratch folder. That's looked
  at before the check, and again if the check passes.
- A read-only folder is made writable for its move, as a frame or a reject, and then gets its mode
  back. A kill or a power cut just then leaves it whole, but writable by its owner.
- Helpers get 2 seconds to finish after their command exits, and are then killed. With no `--check`,
  that fails the attempt, since a helper may have been writing the output. With one, the check
  decides. The report of that run lists the frame if it's kept, even if the helper was the check's.
- The check runs in its attempt's slot, at its priority, and counts toward its time.
- A check that crashes, or that someone else kills, has failed by itself, so its output is a reject.
  An output that fails for being missing, empty or linked isn't one.
- A check that fails just as the runner stops its attempt rejects nothing. If a rival's win, a limit
  or a signal comes before the runner has seen the check and its helpers end, the report gives that
  as the outcome, and the output is swept.
- A reject is kept as the check left it, even with a hard link that the check made. If that's no
  longer a file or a folder, it can't be kept.
- `--rejects` is refused if it's in the shot folder or SHOT.racer/scratch, is one of those, is on
  another mount or can't be read and written. Its links are followed once, at the start, and it
  isn't made again if it's removed during the run.
- A link that has a reject's name is replaced, and not followed. A folder of that name that is or
  holds SHOT.racer or any shot's folder stays, and the reject can't be kept.
- Another shot's folder is known by where FOLDER's links lead, and counts even if only its `.racer`
  folder is left. If FOLDER becomes a shot's during the run, no more rejects can be kept.
- The links in frames are followed once, at the start. Any name in the shot folder that has a digit
  counts as a frame there, whatever `--frames` and `--name` say, and so does a placeholder.
- A reject can't be kept if a frame leads to its name or through it, even if nothing is there yet.
  None can if a frame leads to FOLDER or a folder above it, or can't be looked into. Links from
  other shots' frames aren't seen.
- Running duplicates count against the race slots first, even one whose original has failed. Beyond
  those, a duplicate needs a spare slot: there have to be more free slots than waiting frames.
- A duplicate that would bring the running attempts above `--slots` needs MemAvailable to be at
  least its original's resident memory. If either can't be read, the frame is passed over. Attempts
  that are being stopped count as running, and memory never holds back an original.
- No memory is set aside for a duplicate that's still loading, so those that start close together
  all count on the same MemAvailable.
- Stalled and runaway frames go before last resorts. Within each of those two kinds, originals that
  have had no duplicate go first, and then the longest-running. One that was called off counts.
- A frame that's waiting out `--retry-delay` is passed over, for the last resort too, so that it
  doesn't keep another from its duplicate.
- A stalled or runaway original that has had no duplicate, and lacks only a slot, has the
  longest-running stuck duplicate called off, once at most. The slot isn't reserved for it, but goes
  to whichever frame is first in line. The other frame's `--retry-delay` begins when it's freed.
- A call-off doesn't count on the memory that it would free, so an original that's short of memory
  calls nothing off.
- A duplicate isn't called off while its own command or its original's has exited, and left helpers
  to finish.
- A frame's waits for room are added up over all of its rounds. They're looked at once a second.
- All the frames that lack room for a last resort count as waiting, though only one could start.
  While a last resort is running, none of them does.
- A duplicate is 10 steps nicer than the runner, up to 19. It uses up no round, carries on if its
  original fails, and is never raced itself.
- Last resorts and other duplicates count toward the same `--retries`, unless they're called off.
- A retry goes behind the frames that are waiting.
- An earlier run's frame is a neighbor even if it's outside `--frames`. It's "still there" while the
  shot folder has something of the same name and size. A power cut may lose the latest timings.
- While there's no finished frame to go by, a frame is only raced after ten times `--patience` of
  idleness.
- "Idle" and "no processor time" mean under a thousandth of a core, measured over each 30 seconds,
  or over each `--patience` or `--hang-limit` if that's shorter.
- A pause is known by the SIGCONT that ends it, so a stop that sends none, as by a frozen control
  group, counts as running time. It's timed to about a tenth of a second, but if the runner was
  waiting for the disk, that wait is left out with it.
- The report's total time and its waits leave pauses out too. `--retry-delay` and the seconds before
  a SIGKILL run on through one.
- Processor time that's used during a pause counts. A frame that carried on through one looks
  quicker than it was, so its neighbors may be raced sooner.
- Work that a daemon does for the render, as under Docker, isn't seen, so such a render looks
  stalled when it's overdue, and needs a `--hang-limit` above its longest frame.
- An attempt that's stopped gets SIGTERM, and SIGKILL 3 seconds later. It keeps its slot until then.
  If even SIGKILL doesn't end it, as on a dead network mount, the slot is freed within seconds.
- Once a run has had a signal it keeps no more frames, even one that has just finished, since a
  shutdown signals the renderers too, and one may save half a frame and exit with 0. If only the
  renderer is signaled, that looks like a clean exit, and it takes a `--check` to tell.
- If the runner is killed, its attempts die with it. The next run sweeps their scratch folders,
  and their links in /tmp.
- Each command runs under a keeper process, stet-exec. If that's killed, the attempt fails and the
  runner kills its helpers.
- If the runner and its keepers all get SIGKILL, helpers live on until the next run for that shot,
  which kills them before it starts.
- Such strays are known by `$FRAME_RACER_MARK`, so one that has dropped it, as by `env -i`, is
  missed. It can't block a later run or write to its outputs. Strays that won't die are reported.
- If the link for `$TMPDIR` can't be made, as when /tmp is full, the runner says so, and the attempt
  gets the scratch folder's own path, which may be over 60 bytes.
- Logs are kept for attempts that won or failed. Of a loser's, only the last line is, in the report.
- The report quotes up to 200 bytes of a log's last nonblank line, without color codes. It looks for
  that in the last 64 KB.
- A disk error during an attempt fails that attempt, and not the run.
- One run at a time may use a shot folder. A second waits 5 seconds, and is then refused.
- Links in `--shot` are followed once, at the start, and SHOT.racer is beside where they lead. So
  there's no limit on which files the runner may edit, and it doesn't restart itself to get one.
- Leave both folders alone during a run. Without its log folder, no more attempts can start.
- The shot folder's parent has to be writable and on the same mount, since SHOT.racer goes there.
- Frame numbers have at most seven digits, and may be negative.

# Notes

## Rules that must always hold
1. The shot folder only ever holds whole frames, each from a single attempt, even if the runner is
   killed or the power fails.
2. A frame only goes into the shot folder if its render exited cleanly and passed my check.
3. The first good result is kept. Nothing in the shot folder is ever replaced or removed.
4. No more originals run than `--slots`, and no more attempts than `--slots` plus `--race-slots`. A
   duplicate never takes a waiting frame's slot. No frame ever has two duplicates running.
5. A heavy sequence isn't rendered twice: a frame that's hard at work isn't raced while a neighbor
   has needed about as much processor time. That holds for a sequence on twos as well. The only
   exception is a last-resort duplicate, and at most one of those runs at a time.
6. An attempt that's over leaves no processes or partial files behind. If its reject is kept,
   everything else in its scratch folder is still swept.
7. No frame is forgotten: each is rendered, or is tried as often as I allowed and then reported, or
   has a placeholder. The report never says "Complete" while a placeholder stands in for a frame.
8. A frame's only live attempt is never called off.
9. Keeping a reject never changes an attempt's outcome, a frame's retries or the exit code.
10. Only rejects go into the `--rejects` folder, each from a single attempt and under its frame's
    name. Other names there are left alone. Without `--rejects`, none is kept.
11. A finished frame never changes because of a later render's output or a reject.
12. An attempt that's at work is never stopped because I paused the run.

## Other rules
These add to SPEC.md and README.md.

### The shot folder
- One run at a time may use a shot folder. A second waits 5 seconds, and is then refused.
- Links in `--shot` are followed once, at the start, and SHOT.racer is beside where they lead. So
  that parent has to be writable and on the same mount. Leave both folders alone during a run, since
  no attempt can start without its log folder.
- A frame that's already there isn't put to the `--check`. Links in its folder are followed, and a
  pipe, a device or something that can't be looked into is a placeholder. One that's cleared during
  a run is reported as missing, and the next run renders it.

### Attempts
- An output fails if it's missing or empty, or has a special file in it. A hard link counts wherever
  its second name is. This is looked at before the check, and again if the check passes.
- A read-only folder is made writable for its move, as a frame or a reject, and then gets its mode
  back. A kill or a power cut just then leaves it whole, but writable by its owner.
- The check runs in its attempt's slot, at its priority, and counts toward its time.
- Helpers get 2 seconds to finish after their command exits, and are then killed. With no `--check`,
  that fails the attempt. With one, the check decides, and that run's report lists the frame if it's
  kept, even if the helper was the check's.
- An attempt that's stopped gets SIGTERM, and SIGKILL 3 seconds later. It keeps its slot until it
  has ended, or until a second after SIGKILL if it won't, as on a dead network mount.
- A disk error fails the attempt, and not the run. A retry goes behind the frames that are waiting.
- If the link for `$TMPDIR` can't be made, as when /tmp is full, the runner says so, and the attempt
  gets the scratch folder's own path, which may be over 60 bytes.

### Races
- "Idle" and "no processor time" mean under a thousandth of a core, measured over each 30 seconds,
  or over each `--patience` or `--hang-limit` if that's shorter. While there's no finished frame to
  go by, a frame is only raced after ten times `--patience` of idleness.
- An earlier run's frame is a neighbor even if it's outside `--frames`. It's "still there" while the
  shot folder has something of the same name and size. A power cut may lose the latest timings.
- A duplicate is 10 steps nicer than the runner, up to 19. It uses up no round, carries on if its
  original fails, and is never raced itself. Last resorts count toward the same `--retries`.
- A slot is spare if there are more free slots than waiting frames. For slots and for memory, every
  attempt counts as running until it has ended, even one that's being stopped or whose original has
  failed.
- A frame that's waiting out `--retry-delay` holds up no other, even from the last resort. One whose
  duplicate was called off has its place in line as having had one, and its delay begins when that
  slot is freed.
- The slot that a call-off frees goes to whichever frame is first in line. A call-off doesn't count
  on the memory that it would free, and spares a duplicate if its command or its original's has
  exited and left helpers to finish.

### Rejects
- A check that crashes, or that someone else kills, has failed by itself. But if a rival's win, a
  limit or a signal comes before the runner has seen the check and its helpers end, that's the
  outcome, and there's no reject. Nor is there for an output that's missing, empty or linked.
- A reject is kept as the check left it, even with a hard link that the check made, so long as it's
  still a file or a folder. A link that has its name is replaced, and not followed. A folder of that
  name that is or holds SHOT.racer or any shot's folder stays, and the reject isn't kept.
- FOLDER has to be readable and writable. Its links are followed once, at the start, and it isn't
  made again if it's removed. It's another shot's even if only that shot's `.racer` folder is left,
  and if it becomes one during the run, no more rejects are kept.
- A reject isn't kept if a frame leads to its name or through it, even if nothing is there yet. None
  is if a frame leads to FOLDER or a folder above it, or can't be looked into. Any name in the shot
  folder that has a digit counts as a frame for this, even a placeholder.

### Signals, kills and pauses
- Once a run has had a signal, it keeps no more frames, since a renderer that had it too may save
  half a frame and exit with 0. A signal gets 20 ms to arrive. If only the renderer is signaled, it
  takes a `--check` to tell.
- Each command runs under a keeper process, stet-exec. If the runner is killed, its attempts die
  with it, and the next run sweeps their scratch folders and links. If a keeper is killed, its
  attempt fails and the runner kills its helpers. If both get SIGKILL, those *strays* live on until
  the next run for that shot kills them. One that has dropped `$FRAME_RACER_MARK`, as by `env -i`,
  is missed, but can't block a later run or write to its outputs. Any that won't die are reported.
- A pause is known by the SIGCONT that ends it, so a frozen control group counts as running. It's
  timed to about a tenth of a second, plus any wait for the disk that the runner was in. The
  report's total and its waits leave it out, but `--retry-delay` and the seconds before a SIGKILL
  run on. Processor time still counts, so a frame that carried on looks quicker than it was, and its
  neighbors may be raced sooner.

### The report
- Waits for room are looked at once a second, and added up over all of a frame's rounds. All the
  frames that lack room for a last resort count as waiting, unless one is running.
- Logs are kept for attempts that won or failed. Of a loser's, the report only has the last line. It
  quotes up to 200 bytes of the last nonblank line in a log's last 64 KB, without color codes.

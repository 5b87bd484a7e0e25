# Reviews

## 2027-01-07, of a2f52db
Three bugs, seen on the built program. None put a bad frame in the shot folder.

### 1. A good frame is thrown away if it's a read-only folder
Run this as an ordinary user. I ran it as root without the rights that override file modes, under
`setpriv --bounding-set -dac_override,-dac_read_search,-fowner --inh-caps -all`.

    mkdir held; echo ok > held/beauty.exr; chmod -R a-w held
    frame-racer --shot shot --frames 1 --name f# --slots 1 --retry-delay 0s --check true \
      --render 'cp -r "$LAUNCH_DIR/held" "$OUTPUT"'

- **Right:** shot/f1 is there, and the exit code is 0. SPEC.md keeps the first attempt that exits
  cleanly and passes the check, and this output has none of the flaws that NOTES.md lists. A
  read-only file is kept. A render gets such a folder by copying a published frame, as here, or by
  locking its passes with `chmod -R a-w "$OUTPUT"`.
- **Seen:** all three rounds render, pass the check, fail with `access is denied` and are swept. The
  report says `Missing: 1`, and the exit code is 1.
- Rejects have the same trouble. A read-only folder that fails the check isn't kept, and one that's
  already in FOLDER isn't replaced, though the ticket says "whatever has its name". Both say
  `couldn't keep its reject`.

### 2. A heavy sequence is raced from end to end if the renderer ignores SIGCHLD
This tiles.py keeps a core busy throughout, with one worker process for each tile:

    import os, signal, time
    signal.signal(signal.SIGCHLD, signal.SIG_IGN)
    for tile in range(100 if int(os.environ['FRAME']) > 2 else 8):
        r, w = os.pipe()
        if os.fork() == 0:
            t = time.time()
            while time.time() - t < 0.1: pass
            os._exit(0)
        os.close(w); os.read(r, 1); os.close(r)
    open(os.environ['OUTPUT'], 'w').write('ok')

    frame-racer --shot shot --frames 1-5 --name f# --slots 3 --race-slots 3 --patience 2s \
      --render 'python3 "$LAUNCH_DIR/tiles.py"'

- **Right:** no race, by SPEC.md and rule 5. Frames 3 to 5 are hard at work side by side, and none
  takes twenty times as long as frames 1 and 2. Without the script's second line, none is raced.
  NOTES.md only excepts work that a daemon does, and these workers are the render's own children.
- **Seen,** in both runs: frames 3, 4 and 5 are each called `stalled` and raced. The report gives
  each 0:00:00 of CPU for ten seconds of work, and says that the losers used 0:00:00.

### 3. Keeping a large reject can make another frame run out of time

    frame-racer --shot shot --frames 1-2 --name f# --slots 2 --retries 0 --timeout 7s \
      --render 'if [ $FRAME = 1 ]; then sleep 3 & head -c 2G /dev/zero; wait
                else sleep 3.2; echo ok; fi > "$OUTPUT"' \
      --check 'test $FRAME = 2 && sleep 3.5' --rejects rej

- **Right:** frame 2 is done, as it is without `--rejects`. Its render and check take 6.7 seconds.
  Rule 9 says that keeping a reject never changes an attempt's outcome.
- **Seen:** frame 2 `ran past the --timeout` and is missing, in both runs with `--rejects` and in
  neither without. It takes a frame that's close to its limit, and a faster disk needs a larger
  reject.

### For the owner to decide
Each of these was tried, and could hurt.
- **A second Ctrl-C loses the report.** Press it twice, half a second apart, while a renderer is slow
  to stop. The runner ends at once, no report is printed or saved, and partial files and links in
  /tmp stay until the next run.
- **`--rejects` may name another shot's folder.** `--shot v2 --rejects v1` replaced v1's good frames
  with rejects, without warning. A rerun of v1 then said "Complete".
- **A hard link passes as an output.** With `echo $FRAME > "$LAUNCH_DIR/cache"; ln "$LAUNCH_DIR/cache"
  "$OUTPUT"`, frame 2's render rewrote frame 1 in the shot folder, and the report said "Complete".
- **By default, spinning frames can hold the shot all night.** Frames 3 and 4 spun in both of two
  slots, so they weren't raced, and 5 and 6 never started. README.md names this.
- **Half a frame can be kept.** That happens with no check, if only the renderer gets SIGTERM and
  exits with 0. It also happens with `--check 'test -s "$OUTPUT"'`, if a helper is killed while it
  writes. The report warns of the second, but a rerun's doesn't. NOTES.md names both.
- **Work in a daemon is taken for a hang,** and stopped at `--hang-limit`. NOTES.md names this.
- **A stray under `env -i` outlives the next run,** after the runner and its keeper are both killed.
  NOTES.md names this.
- **A reject is lost if a rival wins while its failed check's helper lingers,** for up to 2 seconds.
  This is the open question in NOTES.md.
- **Some rejects aren't kept, with a message.** One case is a folder whose name is held by a file
  that's open for writing. Another is two shots that put a folder at the same new name at once.

### Tried, and fine
- 69 runs with random hangs, spins, helpers, rejects and call-offs, many cut off by SIGINT, SIGTERM,
  SIGHUP or SIGKILL. Frames and rejects were whole and from one attempt, no frame changed, no process
  was left, and `Rejects kept:` matched the log.
- Twenty spellings of FOLDER, with `..`, odd bytes and another mount. Links at a reject's name. Checks
  that leave a pipe or a link, remove the output, or kill their group or keeper.
- Odd folder names and logs, negative frames, huge limits, the inherited environment, Ctrl-Z, a closed
  terminal, an ordinary explosion, a runner inside a render, the program removed mid-run, and
  interrupting 256 slots, which took 6 seconds.

Not tried: NFS, a full disk, a power cut, running short of memory, and a real renderer.

## 2027-01-07, of c01fbe6
A second look at the same code, where the first didn't go. Two more bugs, seen on the built program.
Neither put a bad frame in the shot folder. The three above weren't tried again.

### 1. A heavy sequence is raced from end to end if every other frame is light
That's an effect on twos, where the frames in between are cheap holds. This twos.py keeps a core
busy for 8 to 12 seconds on each odd frame from 3 on, and for 0.6 on the others:

    import os, time
    f = int(os.environ['FRAME'])
    work = 8 + f % 5 if f > 2 and f % 2 else 0.6
    while time.process_time() < work: pass
    open(os.environ['OUTPUT'], 'w').write('ok')

    frame-racer --shot shot --frames 1-24 --name f# --slots 3 --race-slots 3 --patience 1s \
      --render 'python3 "$LAUNCH_DIR/twos.py"'

- **Right:** at most the first few are raced. SPEC.md says that a heavy sequence doesn't get rendered
  twice from end to end, and README.md that an explosion's frames vouch for each other. Each heavy
  frame is hard at work, two frames from another that has needed about as much. Without `and f % 2`,
  none is raced.
- **Seen,** in both runs: 9 of the 11 heavy frames are raced as runaways, from frame 3 to frame 23,
  long after the first heavy ones have finished. Duplicates win none, and use 40 seconds of processor
  time. With `--race-slots 1` it's 7 of 11, and the report's `Waited` line invites more race slots.
  With none, one frame is raced.

### 2. After Ctrl-Z and `fg`, good frames are thrown away as hung
Press Ctrl-Z half a second after starting this, and type `fg` 12 seconds later:

    frame-racer --shot shot --frames 1-2 --name f# --slots 2 --retries 0 --hang-limit 10s \
      --render 'sleep 1; echo ok > "$OUTPUT"' \
      --check 'timeout 2 sha1sum /dev/zero; test -s "$OUTPUT"'

- **Right:** both frames are done, as they are without the pause. Neither command hung: the renders
  exited cleanly during the pause, and the checks are hard at work. SPEC.md keeps such an attempt.
- **Seen,** at a terminal and twice by SIGTSTP and SIGCONT: each check is stopped after a second at
  full load, with `used no processor time for the whole --hang-limit`. Both outputs are swept, and the
  report says `Missing: 1-2`. With retries left, the cost would be a round and a whole new render.
- `--timeout 10s` in place of the hang limit loses them too, though they need 3 seconds. A check of
  0.2 seconds gets through.
- The pause also counts as the frames' time, in the report and in SHOT.racer/timings. After a pause
  of 20 seconds, one-second frames were said to take 20, and a hung frame beside them held on for 42
  seconds, against 4 with no pause.

### For the owner to decide
Each of these was tried, and could hurt.
- **A short outage gives up the whole shot.** With the default retries, a render that fails at once
  for the first 75 seconds, as with no license server, used up every round of 240 frames in 67.
- **Frames don't get the shot folder's group.** In a setgid shot folder under umask 027, a file that's
  written there directly has the team's group. A frame has the artist's, so the team can't read it.
- **If SHOT.racer is a link, `scratch` is deleted where it leads.** After `ln -s work shot.racer`, a
  run removed work/scratch/notes, which wasn't its own, without a word.
- **`bash -ic '…'` hangs every frame if the run has a terminal.** That's a way to get a studio's
  aliases. It works by hand, and under `setsid`. Here each frame sits until `--hang-limit`, and the
  report doesn't say why.
- **A frame with an empty pass is kept.** With no check, a folder with an empty beauty.exr and a
  nonempty meta.txt was called "Complete".
- **A placeholder that appears during a run costs a good render.** Its attempt `lost the race`,
  though it had no rival, and is swept. The report does list the placeholder.
- **Ctrl-S at the terminal stalls the shot.** No more frames were kept until Ctrl-Q.
- **A renderer that forks may never be raced.** One that shared 1 GB among 33 processes waited for
  room until `--timeout`, with 22 GB available. README.md names this.
- **Renaming the shot folder during a run loses the report.** Every later frame is also rendered
  three times and swept. NOTES.md says to leave the folder alone.

### Tried, and fine
- The 3 seconds after SIGTERM, for renderers under `timeout`, `setsid` and job control. A helper that
  keeps forking into new sessions. A loser that floods its log.
- Starting with SIGCHLD ignored, with the standard streams closed, and with standard error full or
  piped to `head`. The signals, descriptors and limits that a render inherits.
- Names that aren't UTF-8, in the shot, an output and the launch folder. A scratch folder 3,000 deep,
  a linked SHOT.racer/scratch, and odd spellings of the shot, the frames and the times.
- A limit on file size, which cut the timings short, and a rerun after it. Frames of 4 GB and of 40
  passes, and 128 slots close to `--timeout`. All 19,999,999 frames, interrupted, which took 1 GB.
- 400 slots with only 1,024 descriptors. A few attempts failed for that, and their retries were kept.

Still not tried: NFS, a disk that's really full, a power cut and a real renderer.

# Reviews

## 2027-01-07, of a2f52db
Three bugs, seen on the built program. None put a bad frame in the shot folder.

### 1. A good frame is thrown away if it's a read-only folder
Run this as an ordinary user. I ran it as root without the rights that override file modes, under
`setpriv --bounding-set -dac_override,-dac_read_search,-fowner --inh-caps -all`.

    mkdir held; echo ok > held/beauty.exr; chmod -R a-w held
    frame-racer --shot shot --frames 1 --name f# --slots 1 --retry-delay 0s --check true \
      --render 'cp -r "$LAUNCH_DIR/held" "$OUTPUT"'

- **Right:** shot/f1 is there, and the exit code is 0. SPEC.md keeps the first attempt that exits
  cleanly and passes the check, and this output has none of the flaws that NOTES.md lists. A
  read-only file is kept. A render gets such a folder by copying a published frame, as here, or by
  locking its passes with `chmod -R a-w "$OUTPUT"`.
- **Seen:** all three rounds render, pass the check, fail with `access is denied` and are swept. The
  report says `Missing: 1`, and the exit code is 1.
- Rejects have the same trouble. A read-only folder that fails the check isn't kept, and one that's
  already in FOLDER isn't replaced, though the ticket says "whatever has its name". Both say
  `couldn't keep its reject`.

### 2. A heavy sequence is raced from end to end if the renderer ignores SIGCHLD
This tiles.py keeps a core busy throughout, with one worker process for each tile:

    import os, signal, time
    signal.signal(signal.SIGCHLD, signal.SIG_IGN)
    for tile in range(100 if int(os.environ['FRAME']) > 2 else 8):
        r, w = os.pipe()
        if os.fork() == 0:
            t = time.time()
            while time.time() - t < 0.1: pass
            os._exit(0)
        os.close(w); os.read(r, 1); os.close(r)
    open(os.environ['OUTPUT'], 'w').write('ok')

    frame-racer --shot shot --frames 1-5 --name f# --slots 3 --race-slots 3 --patience 2s \
      --render 'python3 "$LAUNCH_DIR/tiles.py"'

- **Right:** no race, by SPEC.md and rule 5. Frames 3 to 5 are hard at work side by side, and none
  takes twenty times as long as frames 1 and 2. Without the script's second line, none is raced.
  NOTES.md only excepts work that a daemon does, and these workers are the render's own children.
- **Seen,** in both runs: frames 3, 4 and 5 are each called `stalled` and raced. The report gives
  each 0:00:00 of CPU for ten seconds of work, and says that the losers used 0:00:00.

### 3. Keeping a large reject can make another frame run out of time

    frame-racer --shot shot --frames 1-2 --name f# --slots 2 --retries 0 --timeout 7s \
      --render 'if [ $FRAME = 1 ]; then sleep 3 & head -c 2G /dev/zero; wait
                else sleep 3.2; echo ok; fi > "$OUTPUT"' \
      --check 'test $FRAME = 2 && sleep 3.5' --rejects rej

- **Right:** frame 2 is done, as it is without `--rejects`. Its render and check take 6.7 seconds.
  Rule 9 says that keeping a reject never changes an attempt's outcome.
- **Seen:** frame 2 `ran past the --timeout` and is missing, in both runs with `--rejects` and in
  neither without. It takes a frame that's close to its limit, and a faster disk needs a larger
  reject.

### For the owner to decide
Each of these was tried, and could hurt.
- **A second Ctrl-C loses the report.** Press it twice, half a second apart, while a renderer is slow
  to stop. The runner ends at once, no report is printed or saved, and partial files and links in
  /tmp stay until the next run.
- **`--rejects` may name another shot's folder.** `--shot v2 --rejects v1` replaced v1's good frames
  with rejects, without warning. A rerun of v1 then said "Complete".
- **A hard link passes as an output.** With `echo $FRAME > "$LAUNCH_DIR/cache"; ln "$LAUNCH_DIR/cache"
  "$OUTPUT"`, frame 2's render rewrote frame 1 in the shot folder, and the report said "Complete".
- **By default, spinning frames can hold the shot all night.** Frames 3 and 4 spun in both of two
  slots, so they weren't raced, and 5 and 6 never started. README.md names this.
- **Half a frame can be kept.** That happens with no check, if only the renderer gets SIGTERM and
  exits with 0. It also happens with `--check 'test -s "$OUTPUT"'`, if a helper is killed while it
  writes. The report warns of the second, but a rerun's doesn't. NOTES.md names both.
- **Work in a daemon is taken for a hang,** and stopped at `--hang-limit`. NOTES.md names this.
- **A stray under `env -i` outlives the next run,** after the runner and its keeper are both killed.
  NOTES.md names this.
- **A reject is lost if a rival wins while its failed check's helper lingers,** for up to 2 seconds.
  This is the open question in NOTES.md.
- **Some rejects aren't kept, with a message.** One case is a folder whose name is held by a file
  that's open for writing. Another is two shots that put a folder at the same new name at once.

### Tried, and fine
- 69 runs with random hangs, spins, helpers, rejects and call-offs, many cut off by SIGINT, SIGTERM,
  SIGHUP or SIGKILL. Frames and rejects were whole and from one attempt, no frame changed, no process
  was left, and `Rejects kept:` matched the log.
- Twenty spellings of FOLDER, with `..`, odd bytes and another mount. Links at a reject's name. Checks
  that leave a pipe or a link, remove the output, or kill their group or keeper.
- Odd folder names and logs, negative frames, huge limits, the inherited environment, Ctrl-Z, a closed
  terminal, an ordinary explosion, a runner inside a render, the program removed mid-run, and
  interrupting 256 slots, which took 6 seconds.

Not tried: NFS, a full disk, a power cut, running short of memory, and a real renderer.

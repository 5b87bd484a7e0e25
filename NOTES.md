# Notes

## Open questions
- **When is a slot "spare"?** Here it's when no frame is waiting for it, so races happen as the shot
  drains, and never delay a frame that hasn't had its turn.
- **Two adjacent frames that both spin forever** look the same in /proc as the start of an
  explosion. They're left alone, since the spec asks not to render an explosion twice.

## Rules that must always hold
1. The shot folder only ever holds whole frames, each from a single attempt, even if the runner is
   killed or the power fails.
2. A frame only goes into the shot folder if its render exited cleanly and passed my check.
3. The first good result is kept. Nothing in the shot folder is ever replaced or removed.
4. No more attempts run than I gave slots, and a duplicate never takes a waiting frame's slot.
5. A heavy sequence isn't rendered twice: a frame that's hard at work isn't raced while a neighbor
   has needed about as much processor time.
6. An attempt that's over leaves no processes or partial files behind.
7. No frame is forgotten: each is rendered, or is tried as often as I allowed and then reported.

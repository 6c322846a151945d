# Notes

## Open questions
- **Should a programs file that's cut short stop the start?** A file that ends early, or is empty,
  can't be told from a whole one. Parts that are added then keep the short program for good, and are
  called finished too soon. A column with each program's length would catch that.
- **Should supervisors see malformed reports?** One that gets an `ERR`, as for an angle of 89.975,
  is neither counted nor listed in `REJECTS`, so the part's next stroke is `wrong_bend`. It could be
  listed, or its angle rounded.
- **Should a bad angle reject a stroke?** SPEC.md gives no target or tolerance. So the angle is
  recorded, and any that the protocol allows will do.
- **Should a wrong stroke stop the part?** It may well have made scrap, but SPEC.md leaves scrapping
  to supervisors. So the part goes on expecting the same bend until one of them scraps it, and
  if it's then bent to the end, `ORDER` shows it as finished like any other.
- **Who says which order and part number a serial has?** A report gives neither. So a serial is
  added to an order before its first stroke, and strokes on any other serial are rejected. A serial
  that's added with the wrong order or part number can be scrapped, but not corrected.
- **Who may scrap a part?** SPEC.md has no sign-in, so anyone who can reach the port may send any
  request.
- **May old records ever be dropped?** SPEC.md puts no time limit on a resend, so every stroke id
  and part is kept for good. So one faulty or hostile client can fill the memory with rejected
  strokes (100 MB took seconds), and then no brake's strokes count until it's given more.
- **Should a full server answer resends?** Now a repeat gets `ERR try_again` like a new request, so
  a brake can't learn a verdict that it missed, except from `STATUS` and `REJECTS`. It could be
  looked up, though the brake's next stroke would still be refused.

## Rules that must always hold
1. A stroke counts only if its bend and orientation are the next ones in the part's program.
2. A part's count rises by exactly one for each counted stroke, and never passes its program's end.
3. A scrapped part counts no more strokes.
4. No stroke counts twice, however often it's resent, before or after a restart.
5. A stroke that was rejected never counts later, when a resend happens to fit.
6. Whatever the server has confirmed is still there after a crash or a power cut.
7. A request is never run ahead of an earlier one on its connection that may not have been saved.

## Other rules
- A finished part can be scrapped, and then counts as scrapped in its order. A scrap can't be undone.
- An order exists from its first part, and may mix part numbers. A part never leaves its order.
- A stroke on an unknown serial stays rejected after that serial is added. To count it, report it
  again with a new id.
- A program may repeat a bend number, as for a hem.
- `REJECTS` lists each rejected report once, however often it's resent.
- `ADD` needs its part number to be in the programs file, unless it's a repeat.
- A connection is closed after an hour of silence, or sooner if the server needs room for another.
  It's also closed if a line takes over 30 seconds to arrive. A line that's unfinished when its
  connection ends is ignored.
- When memory is short, `SCRAP` and queries go on. Every `ADD` and `STROKE` gets `ERR try_again`,
  even a repeat. Under a limit as small as 32 MB, a long page of `ORDER` may be cut off while a
  snapshot is being written, and has to be asked for again.
- When the disk is full, only queries go on.
- Only the server's own user can read the files that it saves.

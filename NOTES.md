# Notes

## Open questions
- **Should a bad angle reject a stroke?** SPEC.md gives no target or tolerance. So the angle is
  recorded, and never decides whether a stroke counts.
- **Should a wrong stroke stop the part?** It may well have made scrap, but SPEC.md leaves scrapping
  to supervisors. So the part goes on expecting the same bend until one of them scraps it.
- **Who says which order and part number a serial has?** A report gives neither. So a serial is
  added to an order before its first stroke, and strokes on any other serial are rejected.
- **Who may scrap a part?** SPEC.md has no sign-in, so anyone who can reach the port may send any
  request.
- **May old records ever be dropped?** SPEC.md puts no time limit on a resend, so every stroke id
  and part is kept for good.

## Rules that must always hold
1. A stroke counts only if its bend and orientation are the next ones in the part's program.
2. A part's count rises by exactly one for each counted stroke, and never passes its program's end.
3. A scrapped part counts no more strokes.
4. No stroke counts twice, however often it's resent, before or after a restart.
5. A stroke that was rejected never counts later, when a resend happens to fit.
6. Whatever the server has confirmed is still there after a crash or a power cut.
7. A request is never run ahead of an earlier one on its connection that may not have been saved.

## Other rules
- A finished part can be scrapped, and then counts as scrapped in its order. A scrap can't be undone.
- An order exists from its first part, and may mix part numbers. A part never leaves its order.
- A stroke on an unknown serial stays rejected after that serial is added. To count it, report it
  again with a new id.
- A program may repeat a bend number, as for a hem.
- `REJECTS` lists each rejected report once, however often it's resent.
- `ADD` needs its part number to be in the programs file, unless it's a repeat.
- A connection is closed after an hour of silence, or sooner if the server needs room for another.
  It's also closed if a line takes over 30 seconds to arrive. A line that's unfinished when its
  connection ends is ignored.
- When memory is short, `SCRAP` and queries go on. Every `ADD` and `STROKE` gets `ERR try_again`,
  even a repeat. Under a limit as small as 32 MB, a long page of `ORDER` may be cut off while a
  snapshot is being written, and has to be asked for again.
- Only the server's own user can read the files that it saves.

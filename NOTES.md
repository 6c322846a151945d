# Notes

## Open questions
- **Should a new build open the data of one that crashed?** The ticket on angles and cut files asks
  that saved data still opens. After a clean stop it does. After a crash, a different build has
  always refused to start, since its rules might judge the logged strokes differently. That's kept,
  so the old build has to be started and stopped first, or the new one started once with
  `DATA_NEW_RULES=1`.

## Rules that must always hold
1. A stroke counts only if its bend and orientation are the next ones in the part's program.
2. A part's count rises by exactly one for each counted stroke, and never passes its program's end.
3. A scrapped part counts no more strokes.
4. No stroke counts twice, however often it's resent, before or after a restart.
5. A stroke that was rejected never counts later, when a resend happens to fit.
6. Whatever the server has confirmed is still there after a crash or a power cut.
7. A request is never run ahead of an earlier one on its connection that may not have been saved.
8. Two reports that differ only in angles that round to the same hundredth are treated exactly
   alike, before and after a restart.
9. Wherever a good programs file with `total_steps` is cut short, either the start stops, or each
   program that loads is exactly as in the whole file.
10. Data that an earlier version saved still opens, and gives the same answers. For a version
    that crashed, see the open question.

## Other rules
- An angle isn't judged against a target, so any that the protocol allows will do.
- A wrong stroke doesn't stop its part, which goes on expecting the same bend. If it's then bent to
  the end, `ORDER` shows it as finished like any other.
- A malformed report gets its `ERR`, changes nothing, and isn't listed in `REJECTS`.
- A serial keeps the order and part number that it was added with. One that was added wrongly can be
  scrapped, but not corrected.
- There's no sign-in, so anyone who can reach the port may send any request, including `SCRAP`.
- No old record is ever dropped. So one faulty client can fill the memory with rejected strokes, and
  then no brake's strokes count until the server is given more.
- A finished part can be scrapped, and then counts as scrapped in its order. A scrap can't be
  undone.
- An order exists from its first part, and may mix part numbers.
- A serial is added before its first stroke. A stroke on an unknown serial stays rejected after that
  serial is added. To count it, report it again with a new id.
- A program may repeat a bend number, as for a hem.
- `REJECTS` lists each rejected report once, however often it's resent.
- `ADD` needs its part number to be in the programs file, unless it's a repeat.
- A connection is closed after an hour of silence, or sooner if the server needs room for another.
  It's also closed if a line takes over 30 seconds to arrive. A line that's unfinished when its
  connection ends is ignored.
- When memory is short, `SCRAP` and queries go on. Every `ADD` and `STROKE` gets `ERR try_again`,
  even a resend. Under a limit as small as 32 MB, a long page of `ORDER` may be cut off while a
  snapshot is being written, and has to be asked for again.
- When the disk is full, only queries go on.
- Only the server's own user can read the files that it saves.

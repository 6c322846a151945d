# Notes

## Open questions
None.

## Rules that must always hold
1. A stroke counts only if its bend and orientation are the next ones in the part's program. A hold
   changes no verdict.
2. A part's count rises by exactly one for each counted stroke, and never passes its program's end.
3. A scrapped part counts no more strokes.
4. However late or often a report is resent, before or after a restart, it keeps its first verdict,
   counts at most once, and makes at most one fault.
5. Two reports that differ only in angles that round to the same hundredth are treated exactly
   alike, before and after a restart.
6. While a part has an open fault, its present progress is never `finished`, and `ORDER` never
   counts it so. Every held part is in `HOLDS` once. Both are true before and after a restart.
7. However late or often a release is resent, it clears no fault above its number.
8. The strokes that a part has counted are the first bends of its present program, by number and
   orientation.
9. No part becomes finished with an angle that its program doesn't allow, unless that stroke was a
   fault and was released. Parts that earlier versions reprogrammed are exempt.
10. Only `REPROGRAM` changes a part's part number, program or targets, and no restart or edit to the
    programs file does. It never changes a count, a fault, a hold or any other part.
11. Whatever the server has confirmed is still there after a crash or a power cut.
12. A request is never run ahead of an earlier one on its connection that may not have been saved.
13. Data that an earlier version saved still opens after a clean stop, and gives the same answers,
    apart from `held=0` in `ORDER`. A new build refuses the data of one that crashed, unless
    `DATA_NEW_RULES=1` is set.
14. Wherever a good programs file with `total_steps` is cut short, either the start stops, or each
    program that loads is exactly as in the whole file.
15. A server that's short of memory either answers once it says that it's listening, or exits
    without saying so. One that filled up starts again under the same limit.

## Other rules

### The programs file
- A program may repeat a bend number, as for a hem.
- A lone CR in a cell counts as a line break, and the columns' names count as cells.
- A tolerance is rounded before its sign is checked, so `-0.004` is 0. A target's or a tolerance's
  cell is blank only if it's empty, and one with a space in it stops the start.
- A file with several mistakes is refused for the first that's found. Line breaks are looked for
  first, and then unknown columns, the last line ending, a lone target column, each row in turn, and
  each part number's total.

### Requests
- Extra spaces and leading zeros don't make a report a different one.
- A number that's negative or over 2^56 gets `ERR bad_number`, as does a bend of 2^32 or more.
- A request with several bad words gets the first one's error, except that a report's orientation is
  read before its angle. A bad word comes before an unknown serial.
- `ADD` needs its part number to be in the programs file, unless it's a repeat.
- A connection is closed after an hour of silence, or sooner if the server needs room for another.
  It's also closed if a line takes over 30 seconds to arrive. A line that's unfinished when its
  connection ends is ignored.

### Parts and orders
- An order exists from its first part, and may mix part numbers.
- A finished part can be scrapped, and then counts as scrapped in its order.
- A part that takes a program with just the bends that it has had is finished, unless it's held.
- A hold keeps its place in `HOLDS` through further faults, and through a release that leaves some
  open.

### The server's data
- When memory is short, `SCRAP`, `RELEASE` and queries go on. Every `ADD`, `REPROGRAM` and `STROKE`
  gets `ERR try_again`, even a resend, unless its part number isn't in the programs file. When the
  disk is full, only queries go on.
- Only the server's own user can read the files that it saves.
- A part that was saved before there were holds has no targets and no faults, whatever `REJECTS` has
  for it. Its new strokes can be faults, and `REPROGRAM` gives it targets, if its angles have met
  them.
- A report that an earlier version rejected as `id_reused` holds no part, even if it's resent.

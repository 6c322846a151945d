# Notes

## Open questions
None.

## Rules that must always hold
1. A stroke counts only if its bend and orientation are the next ones in the part's program.
2. A part's count rises by exactly one for each counted stroke, and never passes its program's end.
3. A scrapped part counts no more strokes.
4. No stroke counts twice, however often it's resent, before or after a restart.
5. A stroke that was rejected never counts later, when a resend happens to fit.
6. Whatever the server has confirmed is still there after a crash or a power cut.
7. A request is never run ahead of an earlier one on its connection that may not have been saved.
8. Two reports that differ only in angles that round to the same hundredth are treated exactly
   alike, before and after a restart.
9. Wherever a good programs file with `total_steps` is cut short, either the start stops, or each
   program that loads is exactly as in the whole file.
10. Data that an earlier version saved still opens after a clean stop, and gives the same answers,
    apart from `held=0` in `ORDER`. A new build refuses the data of one that crashed.
11. While a part has an open fault, its present progress is never `finished`, and `ORDER` never
    counts it so, before or after a restart.
12. However late or often they're resent, a report makes at most one fault, and a release clears no
    fault above its number. Every held part is in `HOLDS` once, before or after a restart.
13. A hold changes no verdict.
14. The strokes that a part has counted are the first bends of its present program, by number and
    orientation.
15. `REPROGRAM` never changes a count, a fault or a hold, and leaves every other part alone.
16. A part keeps its part number, program and targets through restarts and edits to the programs
    file. Only `REPROGRAM` changes them.
17. No part becomes finished with an angle that its program doesn't allow, unless that stroke was a
    fault and was released. Parts that earlier versions reprogrammed are exempt.
18. A server that's short of memory either answers once it says that it's listening, or exits
    without saying so. One that filled up starts again under the same limit.

## Other rules
- A wrong stroke holds its part, which goes on expecting the same bend.
- A report that an earlier version rejected as `id_reused` holds no part, even if it's resent.
- A lone CR in a cell counts as a line break, and the columns' names count as cells.
- A part that was saved before there were holds has no targets and no faults, whatever `REJECTS` has
  for it. Its new strokes can be faults, and `REPROGRAM` gives it targets, if its angles have met
  them.
- A tolerance is rounded before its sign is checked, so `-0.004` is 0. A target's or a tolerance's
  cell is blank only if it's empty, and one with a space in it stops the start.
- A hold keeps its place in `HOLDS` through further faults, and through a release that leaves some
  open.
- A release can't be undone, and who made it isn't recorded.
- A number in `RELEASE` that's negative or over 2^56 gets `ERR bad_number`, as it does elsewhere.
- A malformed report gets its `ERR`, changes nothing, and isn't listed in `REJECTS`.
- A serial keeps the order that it was added with. One that was added to the wrong order can be
  scrapped, but not corrected.
- A part that takes a program with just the bends that it has had is finished, unless it's held.
- A wrong bend number or orientation in the programs file can't be mended for a part that has
  already counted that step.
- A part's earlier part numbers and programs aren't recorded, and nor is who reprogrammed it.
- A stroke that was rejected under a part's old program stays rejected under its new one. To count
  it, report it again with a new id.
- There's no sign-in, so anyone who can reach the port may send any request, including `SCRAP`,
  `RELEASE` and `REPROGRAM`.
- No old record is ever dropped. So one faulty client can fill the memory with rejected strokes, and
  then no brake's strokes count until the server is given more.
- A finished part can be scrapped, and then counts as scrapped in its order. A scrap can't be
  undone.
- An order exists from its first part, and may mix part numbers.
- A serial is added before its first stroke. A stroke on an unknown serial stays rejected after that
  serial is added. To count it, report it again with a new id.
- A program may repeat a bend number, as for a hem.
- `REJECTS` lists each rejected report once, however often it's resent.
- `ADD` needs its part number to be in the programs file, unless it's a repeat. `REPROGRAM` always
  does.
- A connection is closed after an hour of silence, or sooner if the server needs room for another.
  It's also closed if a line takes over 30 seconds to arrive. A line that's unfinished when its
  connection ends is ignored.
- When memory is short, `SCRAP`, `RELEASE` and queries go on. Every `ADD`, `REPROGRAM` and `STROKE`
  gets `ERR try_again`, even a resend, unless its part number isn't in the programs file. Under a
  limit as small as 32 MB, a long page of `ORDER` may be cut off while a snapshot is being written,
  and has to be asked for again. With over about 85% of the limit in use, as there can be when a
  full server restarts, that page is cut off until the server is given more.
- When the disk is full, only queries go on.
- Only the server's own user can read the files that it saves.

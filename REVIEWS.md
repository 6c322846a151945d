# Reviews

## 2027-01-07, of 67c4f7f (after `REPROGRAM`)

**No bug was found.** All of this was tried on the built server:

- About 127,000 random requests against a separate model, through kills, clean stops and edits to
  the programs file. 20,000 spellings of angles against exact fractions.
- 16 callers that raced and resent `ADD`, `REPROGRAM` and `STROKE` through 17 restarts.
- Odd requests, half-closed connections, and programs files with a byte-order mark, other line
  endings, quoted rows inside a cell, or their content twice.
- A million held parts, 300,000 faults on one part, and a programs file of a million rows. The
  slowest page took 0.1 s on a settled server, and a start after a kill took 7 s.
- Memory filled in seven ways at four limits, and then killed and restarted. A full server with 30
  supervisors listing, and all of its holds then ended. Full folders from the two earlier builds.
- Data files that were cut, damaged, removed, replaced while in use, reached through a link, or
  stopped from growing.

### For the owner to decide

These follow the tickets, README.md or NOTES.md, so they aren't bugs. Each was seen, and could hurt
a user. The worst is first. CLIP and BRACKET are as in programs.example.csv. HOOK is CLIP's bend,
and then bend 2 `down/0`.

1. **`REPROGRAM` can finish a part that has a wrong angle, with no fault.** Add it as a CLIP, and
   bend it to 45. Reprogram it as a BRACKET, whose first bend is 90 ± 0.5, and make the other two
   bends. It's `3/3 finished`, and `FAULTS` is empty. Earlier angles aren't judged again, even when
   the part number changes.
2. **Misspelling both target columns turns judging off, with no warning.** With
   `Target_Angle,Tolerance`, or a space before each name, the server starts, and a CLIP that's bent
   to 10 is `1/1 finished`. Likewise `Total_Steps` turns off the guard against a cut file.
3. **A late resend of `REPROGRAM` can finish a part with a bend missing.** Reprogram a part as a
   CLIP, correct that to HOOK, and make bend 1. If the first request now arrives again, the part
   goes from `1/2 next 2 down/0` to `1/1 finished`. Nothing records that it was a HOOK.
4. **Some wrong strokes hold no part.** A finished CLIP stays `finished` after an extra stroke whose
   id was used before, or whose angle is `nan`. A wrong stroke that comes just before its part's
   `ADD` doesn't hold it either. The `nan` stroke isn't in `REJECTS`, though the other two are.
5. **A cut file without `total_steps` finishes parts too soon.** Cut after BRACKET's first row, it
   starts the server, and one stroke gives `1/1 finished`.
6. **Anyone who can reach the port can scrap, release or reprogram any part,** and isn't recorded.
   One client can also fill the memory with rejected strokes, which stops every brake's count.
7. **One malformed report spoils those behind it.** If bend 1 has the angle `nan`, good reports of
   the next two bends are rejected for good as `wrong_bend`, and hold the part.
8. **Two slips can't be mended.** A part that counted a step with a wrong orientation in the file
   gets `ERR cannot_reprogram` once the file is right (NOTES.md's open question). A serial that was
   added to the wrong order gets `ERR serial_taken` in the right one, even after it's scrapped.
9. **Paging through `HOLDS` can miss a held part.** With 1,001 holds, read the first page, release
   one of them, and ask for `HOLDS 1000`. It gives `OK 0 of 1000`, so the last hold is never shown.

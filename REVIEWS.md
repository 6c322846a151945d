# Reviews

## 2027-01-07, of 67c4f7f (after `REPROGRAM`)

**No bug was found.** All of this was tried on the built server:

- About 127,000 random requests against a separate model, through kills, clean stops and edits to
  the programs file. 20,000 spellings of angles against exact fractions.
- 16 callers that raced and resent `ADD`, `REPROGRAM` and `STROKE` through 17 restarts.
- Odd requests, half-closed connections, and programs files with a byte-order mark, other line
  endings, quoted rows inside a cell, or their content twice.
- A million held parts, 300,000 faults on one part, and a programs file of a million rows. The
  slowest page took 0.1 s on a settled server, and a start after a kill took 7 s.
- Memory filled in seven ways at four limits, and then killed and restarted. A full server with 30
  supervisors listing, and all of its holds then ended. Full folders from the two earlier builds.
- Data files that were cut, damaged, removed, replaced while in use, reached through a link, or
  stopped from growing.

### For the owner to decide

These follow the tickets, README.md or NOTES.md, so they aren't bugs. Each was seen, and could hurt
a user. The worst is first. CLIP and BRACKET are as in programs.example.csv. HOOK is CLIP's bend,
and then bend 2 `down/0`.

1. **`REPROGRAM` can finish a part that has a wrong angle, with no fault.** Add it as a CLIP, and
   bend it to 45. Reprogram it as a BRACKET, whose first bend is 90 ± 0.5, and make the other two
   bends. It's `3/3 finished`, and `FAULTS` is empty. Earlier angles aren't judged again, even when
   the part number changes.
2. **Misspelling both target columns turns judging off, with no warning.** With
   `Target_Angle,Tolerance`, or a space before each name, the server starts, and a CLIP that's bent
   to 10 is `1/1 finished`. Likewise `Total_Steps` turns off the guard against a cut file.
3. **A late resend of `REPROGRAM` can finish a part with a bend missing.** Reprogram a part as a
   CLIP, correct that to HOOK, and make bend 1. If the first request now arrives again, the part
   goes from `1/2 next 2 down/0` to `1/1 finished`. Nothing records that it was a HOOK.
4. **Some wrong strokes hold no part.** A finished CLIP stays `finished` after an extra stroke whose
   id was used before, or whose angle is `nan`. A wrong stroke that comes just before its part's
   `ADD` doesn't hold it either. The `nan` stroke isn't in `REJECTS`, though the other two are.
5. **A cut file without `total_steps` finishes parts too soon.** Cut after BRACKET's first row, it
   starts the server, and one stroke gives `1/1 finished`.
6. **Anyone who can reach the port can scrap, release or reprogram any part,** and isn't recorded.
   One client can also fill the memory with rejected strokes, which stops every brake's count.
7. **One malformed report spoils those behind it.** If bend 1 has the angle `nan`, good reports of
   the next two bends are rejected for good as `wrong_bend`, and hold the part.
8. **Two slips can't be mended.** A part that counted a step with a wrong orientation in the file
   gets `ERR cannot_reprogram` once the file is right (NOTES.md's open question). A serial that was
   added to the wrong order gets `ERR serial_taken` in the right one, even after it's scrapped.
9. **Paging through `HOLDS` can miss a held part.** With 1,001 holds, read the first page, release
   one of them, and ask for `HOLDS 1000`. It gives `OK 0 of 1000`, so the last hold is never shown.

## 2027-01-07, of 30dc9be (the same code again)

**No bug was found.** This looked where the review above didn't, again on the built server:

- Failed writes and syncs, injected in nine patterns while 8 brakes pipelined and resent `ADD`,
  `STROKE`, `REPROGRAM` and `RELEASE`, and then a kill. No stroke was lost or wrongly rejected.
- Data from four earlier builds, with programs of 305 lengths. It was opened after stops and
  crashes, reprogrammed, and then given back to the old build.
- 30 million strokes, with stops, and SIGTERM while loading. Starts under too low a memory limit.
- Up to 6,000 clients that asked for listings and didn't read them, with and without a memory limit.
- A backlog of 100,000 requests on one connection, a slow disk, 500,000 reports with one id,
  requests sent a byte at a time, and a second server on the same port.
- Names that look like URLs or HTTP, and 26 programs files with a spreadsheet's or a typist's slips.

### For the owner to decide

Each was seen, and could hurt a user. The first three are the server library's way of holding off
callers, stopping and starting, and the rest follow README.md or NOTES.md. The worst is first.

1. **After a flood that reaches the memory limit, a brake can wait minutes on an idle server.** Set
   `STET_MEMORY=128M`, and make 1,000 rejections with 64-character ids and serials. Have 1,500
   clients each send `REJECTS` 30 times, read nothing, and close after 3 s. Then connect several
   times, with one `STROKE` each. In most runs one of the first few got no reply for seconds or
   minutes, and some for over 400 s. Connections that stayed open were still answered. A brake that
   gave up after 5 s and reconnected got through. It didn't happen without a limit.
2. **A very large tally can't be stopped cleanly for an upgrade.** With 30 million strokes (7 GB),
   SIGTERM gave up on its snapshot after 20 s, twice running. It logged that, but exited with 0.
   Another build then refused the data, with advice to stop the first by SIGTERM or to set
   `DATA_NEW_RULES=1`, which README.md doesn't mention. With 10 million, the stop took 8 s and
   worked.
3. **With less memory than its tally needs, it says that it's listening, and answers nothing.** Fill
   it at `STET_MEMORY=128M`, and restart it at `88M`. `STATUS` got no reply in 30 s, though NOTES.md
   says that queries go on when memory is short. At `96M` they did. The data is unharmed.
4. **Ditto marks can drop a bend, in a file without `total_steps`.** Give a program of three rows a
   `note` column, with a lone `"` in rows 2 and 3. That's one quoted cell, so the server starts with
   no warning, and two strokes give `2/2 finished`. With `total_steps`, the start stops.
5. **A wrong stroke from before there were holds doesn't hold its part.** Have the old build reject
   one as `wrong_orientation`, upgrade, and make the right stroke. It's `1/1 finished`, and only
   `REJECTS` shows the wrong one.
6. **A backlog is slow on a slow disk, even when it's all resends.** Each request on a connection
   waits for its own sync. At 10 ms a sync, 2,000 took 21 s each time that they were sent, and the
   first reply took 2 s. A controller with a shorter timeout would never see one.

Two more are unlikely to matter. Paging through one order of a million parts took 71 s, against 0.5
s for 100,000. And `REPROGRAM s1 HTTP/1.1` as a connection's first line is taken for a browser's,
and closes it with no reply.

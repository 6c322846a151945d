# Bend stroke tally server

A TCP server that follows each sheet part through its bend program. Press brake controllers report
their strokes, and it counts one only if its bend and orientation are the next ones. A wrong stroke
or a bad angle holds its part, until a supervisor releases or scraps it. Supervisors also ask for an
order's progress and for rejected strokes, and can put a part on another program. The tally survives
restarts.

## Running it

    stet build
    tmp/main --listen 127.0.0.1:7400 --programs programs.example.csv --data data

Then connect, as with `nc 127.0.0.1 7400`, and type the lines that are marked `>`:

    > ADD s1 WO-1 BRACKET
    OK 0/3 next 1 up/0
    > STROKE brake1-1 s1 1 89.8 up/0
    ACCEPTED brake1-1 1/3 next 3 up/180
    > STROKE brake1-1 s1 1 89.8 up/0
    ACCEPTED brake1-1 1/3 next 3 up/180
    > STROKE brake1-2 s1 3 90.1 up/0
    REJECTED brake1-2 wrong_orientation 1/3 next 3 up/180 held 1
    > HOLDS
    OK 1 of 1
    s1 WO-1 BRACKET 1/3 next 3 up/180 held 1
    > FAULTS s1
    OK 1 of 1
    2027-01-07T09:30:00.123456Z 1 brake1-2 3 90.10 up/0 wrong_orientation open
    > RELEASE s1 1
    OK 1/3 next 3 up/180
    > REJECTS
    OK 1 of 1
    2027-01-07T09:30:00.123456Z brake1-2 s1 3 90.10 up/0 wrong_orientation WO-1 1/3 next 3 up/180 held 1
    > SCRAP s1
    OK 1/3 scrapped
    > ORDER WO-1
    OK 1 of 1 waiting=0 started=0 finished=0 scrapped=1 held=0
    s1 BRACKET 1/3 scrapped

- `STET_MEMORY`, as in `STET_MEMORY=2G`, sets its memory limit, which is otherwise the container's
  or the machine's. If the memory in use once the tally has loaded, plus half a megabyte, is over
  93% of that, it doesn't listen. It exits with 102 and asks for more memory, and the data stays
  whole. It stops taking strokes at about 70%, so a server that filled up starts again under the
  same limit.
- Stop it with SIGTERM before you upgrade. After a crash, start the same build again first, and stop
  that with SIGTERM.
- Once it has data, set `DATA_THERE=1`, and it will refuse to start on an empty folder.

## Bend programs

They're read at startup from a CSV file like [programs.example.csv](programs.example.csv), whose
columns may be in any order. Each part number's `step` counts up from 1, to at most 1,000. `bend` is
the number that the controller reports. An orientation is the sheet's face, `up` or `down`, and its
turn, from 0 to 359 degrees. A part keeps the program and the targets that it was added with, even
if the file changes, until it's reprogrammed.

**Each column's name has to be exactly** `part_number`, `step`, `total_steps`, `bend`,
`orientation`, `target_angle` or `tolerance`, or else begin with `note`. A note's column is ignored.
Any other name stops the start, even a blank one, and the message gives it.

**No cell may have a line break in it,** even between quotes. One stops the start, and the message
gives the line where its row begins. So don't use a lone `"` as a ditto mark. A cell with a comma or
a quote is written as `"deburr, then ""flip"""`.

**To judge angles, give it the columns `target_angle` and `tolerance`,** both or neither. A row
fills both, or leaves both blank for a bend that isn't judged. Each is read, rounded and limited
like a reported angle, and a tolerance can't be negative.

**Give the file a `total_steps` column.** It's optional, and guards against a file that's cut short.
Every row then has to give the number of rows that its part number has in the file, and the file has
to end with a line ending.

A bad row, a file with no rows of bends, or one that breaks any of these rules stops the start,
with exit code 2 and a message that says what's wrong. The data folder is left untouched.

## Faults and holds

A stroke with a new id is a *fault* of its part if it's rejected as `wrong_bend`,
`wrong_orientation` or `part_finished`, which is then the fault's kind. It's a fault of the kind
`out_of_tolerance` if it's accepted, and its angle differs from its step's target by more than the
tolerance, with no wrapping at 360. Such a stroke counts, and isn't in `REJECTS`.

When a report is first rejected as `id_reused`, it's a fault of that kind, whatever its bend. It
belongs to the part that it names, and a part that's unknown or scrapped gets none. A resent report
is never a fault, even if its serial has since been added.

Each part's faults are numbered from 1, and are `open` until they're `released`. A part is *held*
while it has an open fault and isn't scrapped. A hold changes no verdict, so the part goes on
expecting the same bend after a wrong stroke, right strokes still count, and further faults are
recorded.

## Putting a part on the right program

`REPROGRAM serial part-number` gives a part that part number, with the bends and targets that `ADD`
would now give a new part. To pass on a mended target, restart the server on the mended file, and
reprogram each part with the part number that it already has.

The part keeps its order, its count, its faults and its place in `ORDER` and `HOLDS`, and carries on
from that count. The new targets apply from its next stroke. Old lines of `FAULTS` and `REJECTS`
stay as they are, and a repeated `ADD` is compared with the new part number.

A refusal is the first that applies of `unknown_part_number`, `unknown_serial` and
`cannot_reprogram`. It changes nothing, and the last is given in three cases:

- The part is scrapped.
- The program doesn't begin with the bends that the part has counted, with the same numbers and
  orientations. So one that's shorter than the count is refused.
- The program changes or adds the target or tolerance of a step that the part has counted, and that
  stroke's angle is outside the new tolerance. This goes for the same part number too, and releases
  make no difference. A step that it doesn't judge, or judges just as the present program does, is
  never a reason.

## The protocol

A request is a line of up to 1,024 bytes, ending in LF or CR LF. Replies come in the same order, and
only once what they report is on disk. Ids, serials, orders and part numbers are 1 to 64 printable
ASCII characters, with no spaces, and case matters.

An angle may have as many decimal places as fit in the line, and an exponent of up to three digits,
as in `8.9975e1`. It's rounded to the nearest hundredth from its exact value, and a half goes away
from zero. Only the rounded angle matters: it has to be from -360 to 360, it's what `REJECTS` shows,
and it's what tells a resend from `id_reused`.

| Request | Reply |
|-|-|
| `ADD serial order part-number` | `OK progress`. A part has to be added before its first stroke. |
| `STROKE id serial bend angle orientation` | `ACCEPTED id progress` or `REJECTED id reason progress` |
| `STATUS serial` | `OK progress` |
| `SCRAP serial` | `OK progress` |
| `RELEASE serial number` | `OK progress`. It releases faults 1 to that number, unless the part is scrapped. Later ones stay open. |
| `REPROGRAM serial part-number` | `OK progress`, in the new program |
| `PROGRAM part-number` | `OK n`, and n lines of `bend orientation`, with `target tolerance` if the bend is judged |
| `ORDER order [skip]` | `OK n of total waiting=… started=… finished=… scrapped=… held=…`, and n lines of `serial part-number progress` |
| `REJECTS [skip]` | `OK n of total`, and n lines of `time id serial bend angle orientation reason order progress` |
| `FAULTS serial [skip]` | `OK n of total`, and n lines of `time number id bend angle orientation kind state`, with `target tolerance` if it's `out_of_tolerance` |
| `HOLDS [skip]` | `OK n of total`, and n lines of `serial order part-number progress`, for every part that's held now |

- **Progress** is `completed/total` and then `next bend orientation`, `finished` or `scrapped`. A
  held part's ends in `held` and the number of its latest fault, and is never `finished`:
  `1/3 next 3 up/180 held 2`, or `3/3 held 2`. `ORDER` counts such a part only as held. In
  `REJECTS`, progress is as in the stroke's first reply. Progress and order are left out for an
  unknown serial.
- **A reason** is the first that applies of `id_reused`, `unknown_serial`, `part_scrapped`,
  `part_finished`, `wrong_bend` and `wrong_orientation`.
- **Listings** are oldest first, with at most 1,000 lines. For more, pass how many to skip. A hold
  dates from the fault that began it. `REJECTS` lists a report once, however often it's resent.
- **Stroke ids** are shared by all brakes and never expire, so begin each with the brake's name. A
  resent report gets its first verdict, with the part's progress as it is now. So a rejected one
  stays rejected, even once its part has been added or reprogrammed. To count that stroke, report it
  again with a new id. A different report with a used id is rejected as `id_reused`.
- **After `ERR try_again` or no reply,** the request may or may not have been saved. `ERR try_again`
  closes the connection, and the requests behind it aren't run. Reconnect, and send again from that
  request on, in the same order. Every request is safe to repeat, but see "Known limits" for a late
  `REPROGRAM`.
- **Any other `ERR` changes nothing.** They are `unknown_serial`, `unknown_order`,
  `unknown_part_number`, `serial_taken` (by another order or part number), `unknown_fault` (0, or
  above the part's latest), `cannot_reprogram`, `wrong_argument_count`, `bad_name`, `bad_number`,
  `bad_angle`, `bad_orientation`, `unknown_command` and `too_long`. The last two close the
  connection.

## Known limits

### Mistakes that it can't catch or mend

- **There's no sign-in or encryption.** Anyone who can reach the port can scrap, release or
  reprogram any part, so listen only on a network that you trust. Who did it isn't recorded, and nor
  are a part's earlier part numbers and programs.
- **A late resend of `REPROGRAM` can undo a correction,** and so finish a part too soon. It has no
  id, so the last one to arrive wins. A resend also goes by the programs file as of the latest
  start. If its part number has left the file, it's refused even though the first try may have been
  saved.
- **Good reports that are sent behind a malformed one can be rejected for good.** The malformed one
  doesn't count, so their bends aren't next. They count only if they're sent again with new ids.
- **Some wrong strokes hold no part.** A malformed report holds none, and isn't in `REJECTS`. One
  that comes before its part's `ADD` is listed there, but doesn't hold the part.
- **A programs file that's cut short can go unnoticed,** if it has no `total_steps` column. Parts
  that are added then keep a short or wrong program until they're reprogrammed, and may be called
  finished too soon. With the column, a cut can still drop whole programs, whose part numbers get
  `ERR unknown_part_number`.
- **Some slips are permanent.** A scrap or a release can't be undone. A serial that was added to the
  wrong order can be scrapped, but not moved. A wrong bend number or orientation in the programs
  file can't be mended for a part that has already counted that step.

### Connections and listings

- **Each request on a connection waits for its own sync to the disk.** At 10 ms a sync, 2,000
  requests took 22 seconds.
- **A flood can leave new connections unanswered.** After 1,500 clients that didn't read their
  replies took a 128 MB server to its limit, some new connections got no reply. A brake should give
  up after a few seconds and reconnect.
- **A first line such as `REPROGRAM s1 HTTP/1.1` is taken for a browser's.** Its connection is
  closed with no reply.
- **Paging through `HOLDS` can miss a part,** since the listing shrinks as holds end. If any may
  have ended meanwhile, begin again from the top.
- **Paging through a very large order is slow.** One of a million parts took 71 seconds, and one of
  100,000 took half a second.

### Memory, stops and upgrades

- **The whole tally is kept in memory, and only grows.** A million strokes took about 280 MB of
  memory and 90 MB of disk, and nearly twice that if every one was a fault. When either runs short,
  `ADD`, `REPROGRAM` and `STROKE` get `ERR try_again`. So one faulty client can fill the memory with
  rejected strokes, and then no brake's strokes count until the server is given more.
- **A full server may cut off a long page of `ORDER`.** Under a limit as small as 32 MB, that can
  happen while a snapshot is being written, and the page has to be asked for again. With over about
  85% of the limit in use, as there can be when a full server restarts, it happens until the server
  is given more.
- **A very large tally may not stop cleanly.** A stop saves a snapshot of the tally, which takes
  about 10 seconds for 10 million strokes. After 20 seconds it gives up on the snapshot, and logs
  that, but still exits with 0. The latest commands are then only in its log, as after a crash, so
  another build may refuse the data.
- **`DATA_NEW_RULES=1` makes another build accept such data, at a risk.** That build runs the logged
  commands again by its own rules. If those differ, a stroke may end up with another verdict than
  its brake was told, or a part with other faults. Set it for just one start.
- **An upgrade can take more memory, and may not be undone.** An earlier build's data takes up to
  about 15% more memory than it did, or 25% if it's from before there were holds, so raise the limit
  of a server that's full. Once this build has saved the data, an earlier one may refuse it.

## What's proved, and what's tested

These are proved of `execute` and `look_up` in src/engine.stet, which run every command and every
query on the tally. The claims' terms are in src/rules.stet, src/soundness.stet and src/tally.stet.

- A stroke with a new id is accepted exactly when its part is known and isn't scrapped, and its bend
  and orientation are the next ones in the part's program. Otherwise it gets the first reason that
  applies.
- Accepting a new stroke adds one to its part's count. A count changes in no other way, always
  equals the number of different stroke ids that were accepted for the part, and never passes the
  program's length.
- No command forgets a stroke id or changes its verdict. A resent report gets that verdict, and
  changes nothing.
- Any known part can be scrapped, and no command changes a scrapped part.
- A new serial is added as asked, and a known one is left as it is. No command removes a part or
  changes its order, and only `REPROGRAM` changes its part number, program or targets. A refused
  command changes nothing.
- A known part takes a new program exactly when it isn't scrapped, the program begins with the bends
  that the part has counted, and their angles meet any targets that would be changed or added. That
  changes no count, fault or hold, no line of `REJECTS`, and no other part.
- A part is finished only if its accepted strokes are all the bends of its present program, in
  order, and each angle that the program doesn't allow was a fault and was released. A part that an
  earlier version reprogrammed is exempt as to its angles.
- A stroke is a fault in just the cases under "Faults and holds". A new fault is open, and gets its
  part's next number. A report that has come before makes no fault. When a report is first rejected,
  for any reason, its part is held afterward, unless it's unknown or scrapped.
- A release is refused unless its number is one of the part's faults. It releases those up to that
  number, unless the part is scrapped. Nothing else releases a fault, and none is ever reopened.
- A part's progress gives its count, the bend that would be accepted next, and its latest fault if
  it's held. While a part has an open fault, it's never shown or counted as finished, except in old
  lines of `REJECTS`.
- `ORDER` counts and lists exactly that order's parts, oldest first. `REJECTS` lists each rejected
  report once, with its reason, its part's order, and the progress in its first reply. `FAULTS`
  lists a part's faults, with their numbers and states. These listings grow only at the end.
- `HOLDS` lists exactly the parts that are held, in the order that their holds began.
- A page of a listing has the next 1,000 lines, or all that are left.

src/restart.stet proves that restoring a snapshot's rows, in order, gives back the same tally.
src/talk.stet proves that after `ERR try_again`, no later request on that connection is run. Later
requests do still run after a rejected stroke, or an error such as `ERR bad_angle`. It's also proved
that none of the server's own indexes or sums goes out of range, apart from a part's count of
faults, which is checked as it rises.

**The proofs stop** short of the protocol and the disk. They cover what the tally does with a
command, but not how a request becomes that command or how its reply is worded. They assume that
memory doesn't run out, that a start loads the rows that were saved, and that any data from an
earlier build is consistent. Each row's own limits are checked at run time as it's loaded, and so
is that an accepted stroke's part is known. `ORDER` and `HOLDS` check that of each part they list.

**The rest is only tested:**

- Reading the programs file, finding the right program and targets for `ADD` and `REPROGRAM`,
  parsing requests, rounding angles, noting when a stroke arrived and wording replies. The tests
  compare the whole server with a plain model, through restarts and edits to the programs file.
- That data from earlier builds gives the same answers. The tests open the folders in
  test/before_holds, test/before_reprogram and test/before_angle_checks, which those builds wrote.
- That `HOLDS` stays quick, which test/run.py tries with 100,000 held parts.
- That a file with `total_steps` loads only whole programs. The tests cut generated files at every
  byte.
- That an unknown column or a line break in a cell stops the start, which is tried on generated
  files too.
- That a server with too little memory answers `STATUS` or doesn't start, and that a full one starts
  under the same limit. test/run.py fills one at 32 MB, and restarts it at each limit down to 16 MB.
- That what was confirmed reaches the disk and comes back, and that a request fails if it can't be
  saved. The tests simulate crashes, power cuts, bad disks, and controllers that disconnect and
  resend, while they watch the server's own tally. test/run.py kills the built server while 100
  brakes are reporting.
- The timeouts, making room for a new connection, running short of memory, keeping the data private,
  and refusing to start on missing data or after another build's crash.

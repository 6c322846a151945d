# Bend stroke tally server

On a press brake, a sheet metal part goes through a programmed sequence of bends, and between some
of them the operator flips or turns it. A stroke in the wrong order or orientation makes scrap that
may not be noticed until assembly. This server catches it at the brake.

The brakes' controllers report each stroke over TCP. The server counts a stroke only if it's the
next one in its part's program, and says which bend comes next. A wrong stroke or a bad angle
*holds* the part, so that it can't be called finished until a supervisor has released it.
Supervisors can also scrap a part, put it on another program, and ask how an order is going. The
tally survives restarts, and a report that's sent twice counts once.

## Trying it

Build the server, and start it on the example's bend programs. It makes the folder `data`, and keeps
the tally there.

    stet build
    tmp/main --listen 127.0.0.1:7400 --programs programs.example.csv --data data

In another terminal, connect with `nc 127.0.0.1 7400`, and type each line that's marked `>`, without
the mark. First add a part, which has the serial `s1`, belongs to the order `WO-1` and is a
`BRACKET`. The reply says that it has had 0 of its 3 bends, and that the next is bend 1, face up and
not turned.

    > ADD s1 WO-1 BRACKET
    OK 0/3 next 1 up/0

A report gives the stroke's id, the serial, the bend, the measured angle and the orientation.
Sending it again changes nothing.

    > STROKE brake1-1 s1 1 89.8 up/0
    ACCEPTED brake1-1 1/3 next 3 up/180
    > STROKE brake1-1 s1 1 89.8 up/0
    ACCEPTED brake1-1 1/3 next 3 up/180

Now the operator forgets to turn the sheet. That stroke doesn't count, and it's the part's first
fault, so the part is held until a supervisor releases fault 1.

    > STROKE brake1-2 s1 3 90.1 up/0
    REJECTED brake1-2 wrong_orientation 1/3 next 3 up/180 held 1
    > HOLDS
    OK 1 of 1
    s1 WO-1 BRACKET 1/3 next 3 up/180 held 1
    > RELEASE s1 1
    OK 1/3 next 3 up/180

The last two bends finish the part.

    > STROKE brake1-3 s1 3 90.1 up/180
    ACCEPTED brake1-3 2/3 next 2 down/90
    > STROKE brake1-4 s1 2 135.2 down/90
    ACCEPTED brake1-4 3/3 finished
    > ORDER WO-1
    OK 1 of 1 waiting=0 started=0 finished=1 scrapped=0 held=0
    s1 BRACKET 3/3 finished

To try it again from the beginning, stop the server and remove `data`.

## Running it in a shop

Read "Known limits" below first, since the server has no sign-in and its tally only grows.

- Stop it with SIGTERM before you upgrade. After a crash, start the same build again first, and stop
  that with SIGTERM.
- Once it has data, set `DATA_THERE=1`, and it will refuse to start on an empty folder.
- `STET_MEMORY`, as in `STET_MEMORY=2G`, sets its memory limit, which is otherwise the container's
  or the machine's. It stops taking strokes at about 70% of that, so a server that filled up starts
  again under the same limit.

When it can't start, its message says why, and it exits with one of these codes.

| Code | Why |
|-|-|
| 1 | It can't listen, as when the port is in use. |
| 2 | A setting or the programs file is bad or missing, or it refuses the data. |
| 3 | Another server is using the data folder. |
| 102 | It needs more memory. The memory in use once the tally has loaded, plus half a megabyte, is over 93% of the limit. The data stays whole. |

## Bend programs

The bend programs are read at startup from a CSV file like
[programs.example.csv](programs.example.csv), whose columns may be in any order. Each part number's
`step` counts up from 1, to at most 1,000. `bend` is the number that the controller reports. An
orientation is the sheet's face, `up` or `down`, and its turn, from 0 to 359 degrees. A part keeps
the program and the targets that it was added with, even if the file changes, until it's
reprogrammed.

**Each column's name has to be exactly** `part_number`, `step`, `total_steps`, `bend`,
`orientation`, `target_angle` or `tolerance`, or else begin with `note`. A note's column is ignored.
Any other name stops the start, even a blank one, and the message gives it.

**No cell may have a line break in it,** even between quotes. One stops the start, and the message
gives the line where its row begins. So don't use a lone `"` as a ditto mark. A cell with a comma or
a quote is written as `"deburr, then ""flip"""`.

**To judge angles, give it the columns `target_angle` and `tolerance`,** both or neither. A row
fills both, or leaves both blank for a bend that isn't judged. Each is read, rounded and limited
like a reported angle, and a tolerance can't be negative.

**Give the file a `total_steps` column.** It's optional, and guards against a file that's cut short.
Every row then has to give the number of rows that its part number has in the file, and the file has
to end with a line ending. Each program that loads is then whole.

A bad row, a file with no rows of bends, or one that breaks any of these rules stops the start,
with exit code 2 and a message that says what's wrong. The data folder is left untouched.

## Faults and holds

A stroke with a new id is a *fault* of its part if it's rejected as `wrong_bend`,
`wrong_orientation` or `part_finished`, which is then the fault's kind. It's a fault of the kind
`out_of_tolerance` if it's accepted, and its angle differs from its step's target by more than the
tolerance, with no wrapping at 360. Such a stroke counts, and isn't in `REJECTS`.

When a report is first rejected as `id_reused`, it's a fault of that kind, whatever its bend. It
belongs to the part that it names, and a part that's unknown or scrapped gets none. A resent report
is never a fault, even if its serial has since been added.

Each part's faults are numbered from 1, and are `open` until they're `released`. A part is *held*
while it has an open fault and isn't scrapped. A hold changes no verdict, so the part goes on
expecting the same bend after a wrong stroke, right strokes still count, and further faults are
recorded.

## Putting a part on the right program

`REPROGRAM serial part-number` gives a part that part number, with the bends and targets that `ADD`
would now give a new part. To pass on a mended target, restart the server on the mended file, and
reprogram each part with the part number that it already has.

The part keeps its order, its count, its faults and its place in `ORDER` and `HOLDS`, and carries on
from that count. The new targets apply from its next stroke. Old lines of `FAULTS` and `REJECTS`
stay as they are, and a repeated `ADD` is compared with the new part number.

A refusal is the first that applies of `unknown_part_number`, `unknown_serial` and
`cannot_reprogram`. It changes nothing, and the last is given in three cases:

- The part is scrapped.
- The program doesn't begin with the bends that the part has counted, with the same numbers and
  orientations. So one that's shorter than the count is refused.
- The program changes or adds the target or tolerance of a step that the part has counted, and that
  stroke's angle is outside the new tolerance. This goes for the same part number too, and releases
  make no difference. A step that it doesn't judge, or judges just as the present program does, is
  never a reason.

## The protocol

A request is a line of up to 1,024 bytes, ending in LF or CR LF. Replies come in the same order, and
only once what they report is on disk. Ids, serials, orders and part numbers are 1 to 64 printable
ASCII characters, with no spaces, and case matters.

An angle may have as many decimal places as fit in the line, and an exponent of up to three digits,
as in `8.9975e1`. It's rounded to the nearest hundredth from its exact value, and a half goes away
from zero. Only the rounded angle matters: it has to be from -360 to 360, it's what `REJECTS` shows,
and it's what tells a resend from `id_reused`.

| Request | Reply |
|-|-|
| `ADD serial order part-number` | `OK progress`. A part has to be added before its first stroke. |
| `STROKE id serial bend angle orientation` | `ACCEPTED id progress` or `REJECTED id reason progress` |
| `STATUS serial` | `OK progress` |
| `SCRAP serial` | `OK progress` |
| `RELEASE serial number` | `OK progress`. It releases faults 1 to that number, unless the part is scrapped. Later ones stay open. |
| `REPROGRAM serial part-number` | `OK progress`, in the new program |
| `PROGRAM part-number` | `OK n`, and n lines of `bend orientation`, with `target tolerance` if the bend is judged |
| `ORDER order [skip]` | `OK n of total waiting=… started=… finished=… scrapped=… held=…`, and n lines of `serial part-number progress` |
| `REJECTS [skip]` | `OK n of total`, and n lines of `time id serial bend angle orientation reason order progress` |
| `FAULTS serial [skip]` | `OK n of total`, and n lines of `time number id bend angle orientation kind state`, with `target tolerance` if it's `out_of_tolerance` |
| `HOLDS [skip]` | `OK n of total`, and n lines of `serial order part-number progress`, for every part that's held now |

- **Progress** is `completed/total` and then `next bend orientation`, `finished` or `scrapped`. A
  held part's ends in `held` and the number of its latest fault, and is never `finished`:
  `1/3 next 3 up/180 held 2`, or `3/3 held 2`. `ORDER` counts such a part only as held. In
  `REJECTS`, progress is as in the stroke's first reply. Progress and order are left out for an
  unknown serial.
- **A reason** is the first that applies of `id_reused`, `unknown_serial`, `part_scrapped`,
  `part_finished`, `wrong_bend` and `wrong_orientation`.
- **Listings** are oldest first, with at most 1,000 lines. For more, pass how many to skip. A hold
  dates from the fault that began it. `REJECTS` lists a report once, however often it's resent.
- **Stroke ids** are shared by all brakes and never expire, so begin each with the brake's name. A
  resent report gets its first verdict, with the part's progress as it is now. So a rejected one
  stays rejected, even once its part has been added or reprogrammed. To count that stroke, report it
  again with a new id. A different report with a used id is rejected as `id_reused`.
- **After `ERR try_again` or no reply,** the request may or may not have been saved. `ERR try_again`
  closes the connection, and the requests behind it aren't run. Reconnect, and send again from that
  request on, in the same order. Every request is safe to repeat, but see "Known limits" for a late
  `REPROGRAM`.
- **Any other `ERR` changes nothing.** They are `unknown_serial`, `unknown_order`,
  `unknown_part_number`, `serial_taken` (by another order or part number), `unknown_fault` (0, or
  above the part's latest), `cannot_reprogram`, `wrong_argument_count`, `bad_name`, `bad_number`,
  `bad_angle`, `bad_orientation`, `unknown_command` and `too_long`. The last two close the
  connection.

## Known limits

### Mistakes that it can't catch or mend

- **There's no sign-in or encryption.** Anyone who can reach the port can scrap, release or
  reprogram any part, so listen only on a network that you trust. Who did it isn't recorded, and nor
  are a part's earlier part numbers and programs.
- **A late resend of `REPROGRAM` can undo a correction,** and so finish a part too soon. It has no
  id, so the last one to arrive wins. A resend also goes by the programs file as of the latest
  start. If its part number has left the file, it's refused even though the first try may have been
  saved.
- **Good reports that are sent behind a malformed one can be rejected for good.** The malformed one
  doesn't count, so their bends aren't next. They count only if they're sent again with new ids.
- **Some wrong strokes hold no part.** A malformed report holds none, and isn't in `REJECTS`. One
  that comes before its part's `ADD` is listed there, but doesn't hold the part.
- **A programs file that's cut short can go unnoticed,** if it has no `total_steps` column. Parts
  that are added then keep a short or wrong program until they're reprogrammed, and may be called
  finished too soon. With the column, a cut can still drop whole programs, whose part numbers get
  `ERR unknown_part_number`.
- **Some slips are permanent.** A scrap or a release can't be undone. A serial that was added to the
  wrong order can be scrapped, but not moved. A wrong bend number or orientation in the programs
  file can't be mended for a part that has already counted that step.

### Connections and listings

- **Each request on a connection waits for its own sync to the disk.** At 10 ms a sync, 2,000
  requests took 22 seconds.
- **A flood can leave new connections unanswered.** After 1,500 clients that didn't read their
  replies took a 128 MB server to its limit, some new connections got no reply. A brake should give
  up after a few seconds and reconnect.
- **A first line such as `REPROGRAM s1 HTTP/1.1` is taken for a browser's.** Its connection is
  closed with no reply.
- **Paging through `HOLDS` can miss a part,** since the listing shrinks as holds end. If any may
  have ended meanwhile, begin again from the top.
- **Paging through a very large order is slow.** One of a million parts took 71 seconds, and one of
  100,000 took half a second.

### Memory, stops and upgrades

- **The whole tally is kept in memory, and only grows.** A million strokes took about 280 MB of
  memory and 90 MB of disk, and nearly twice that if every one was a fault. When either runs short,
  `ADD`, `REPROGRAM` and `STROKE` get `ERR try_again`. So one faulty client can fill the memory with
  rejected strokes, and then no brake's strokes count until the server is given more.
- **A full server may cut off a long page of `ORDER`.** Under a limit as small as 32 MB, that can
  happen while a snapshot is being written, and the page has to be asked for again. With over about
  85% of the limit in use, as there can be when a full server restarts, it happens until the server
  is given more.
- **A very large tally may not stop cleanly.** A stop saves a snapshot of the tally, which takes
  about 10 seconds for 10 million strokes. After 20 seconds it gives up on the snapshot, and logs
  that, but still exits with 0. The latest commands are then only in its log, as after a crash, so
  another build may refuse the data.
- **`DATA_NEW_RULES=1` makes another build accept such data, at a risk.** That build runs the logged
  commands again by its own rules. If those differ, a stroke may end up with another verdict than
  its brake was told, or a part with other faults. Set it for just one start.
- **An upgrade can take more memory, and may not be undone.** An earlier build's data takes up to
  about 15% more memory than it did, or 25% if it's from before there were holds, so raise the limit
  of a server that's full. Once this build has saved the data, an earlier one may refuse it.

## What's proved, and what's only tested

`stet prove` checks the proofs, and `stet test --scripts` runs the tests. [NOTES.md](NOTES.md) has
the rules that must always hold, and [AGENTS.md](AGENTS.md) says where each claim and test goes.

### Proved

These hold for every command and query that reaches the tally. The exact claims are on `execute` and
`look_up` in src/engine.stet, and their terms are in src/rules.

- **Only the right stroke counts.** A stroke with a new id counts exactly when it's the next bend,
  in the right orientation, of a known part that isn't scrapped.
- **No stroke counts twice.** A resent report gets its first verdict, and changes nothing.
- **Each counted stroke adds one to its part's count.** The count changes in no other way, and never
  passes the program's end. A scrapped part never changes at all.
- **A part isn't finished too soon.** A finished part has had all the bends of its present program,
  in order, and has no open fault.
- **A bad angle doesn't get through.** On a finished part, each angle that its program doesn't allow
  was a fault and was released. A part that an earlier version reprogrammed is exempt.
- **No fault gets past a supervisor.** A stroke is a fault in just the cases under "Faults and
  holds", and stays open until a release covers it.
- **A command changes no part but its own,** and one that's refused changes nothing.
- **The listings match the tally.** `ORDER`, `REJECTS`, `FAULTS` and `HOLDS` list each thing once,
  oldest first.

Three more things are proved. Restoring a snapshot's rows gives back the same tally. After
`ERR try_again`, no later request on that connection is run. And no index or sum in the server's own
code goes out of range, apart from counters, which are checked as they rise.

The proofs stop short of the protocol and the disk. They assume that memory doesn't run out, that a
start loads the rows that were saved, and that any data from an earlier build is consistent. Each
row's own limits are checked as it's loaded, and so is that a counted stroke's part is known.
`ORDER` and `HOLDS` check that of each part that they list.

### Only tested

- **Requests and replies.** Parsing a request, rounding its angle, noting its time, finding its
  program and wording its reply are tested against a plain model of the whole server, through
  restarts and edits to the programs file.
- **Reading the programs file.** Generated files are cut at every byte, and are given misspelled
  columns and line breaks in cells.
- **That what was confirmed is kept.** Simulations add crashes, power cuts, bad disks, and
  controllers that disconnect and resend. test/run.py kills the built server while 100 brakes are
  reporting.
- **That data from earlier builds gives the same answers.** The tests open folders that those builds
  wrote.
- **Size and memory.** test/run.py lists 100,000 held parts. It also fills a server at 32 MB, and
  restarts it at each limit down to 16 MB, where it has to answer or ask for more.
- **Connections and starts.** These are the timeouts, making room for a new connection, keeping the
  data private, and refusing to start on missing data or after another build's crash.

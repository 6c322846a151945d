# Bend stroke tally server

A TCP server that follows each sheet part through its bend program. Press brake controllers report
their strokes, and it counts one only if its bend and orientation are the next ones. Supervisors ask
for an order's progress and for rejected strokes, and can scrap a part. The tally survives restarts.

## Running it

    stet build
    tmp/main --listen 127.0.0.1:7400 --programs programs.example.csv --data data

Then connect, as with `nc 127.0.0.1 7400`, and type the lines that are marked `>`:

    > ADD s1 WO-1 BRACKET
    OK 0/3 next 1 up/0
    > STROKE brake1-1 s1 1 89.8 up/0
    ACCEPTED brake1-1 1/3 next 3 up/180
    > STROKE brake1-1 s1 1 89.8 up/0
    ACCEPTED brake1-1 1/3 next 3 up/180
    > STROKE brake1-2 s1 3 90.1 up/0
    REJECTED brake1-2 wrong_orientation 1/3 next 3 up/180
    > REJECTS
    OK 1 of 1
    2027-01-07T09:30:00.123456Z brake1-2 s1 3 90.10 up/0 wrong_orientation WO-1 1/3 next 3 up/180
    > SCRAP s1
    OK 1/3 scrapped
    > ORDER WO-1
    OK 1 of 1 waiting=0 started=0 finished=0 scrapped=1
    s1 BRACKET 1/3 scrapped

- There's no sign-in or encryption, so listen only on a network that you trust.
- The whole tally is kept in memory, and only grows. A million strokes took about 260 MB of memory
  and 90 MB of disk. When either runs short, `ADD` and `STROKE` get `ERR try_again`.
- Stop it with SIGTERM before you upgrade. After a crash, start the same build again first.
- Once it has data, set `DATA_THERE=1`, and it will refuse to start on an empty folder.

## Bend programs

They're read at startup from a CSV file like [programs.example.csv](programs.example.csv), whose
columns may be in any order. Each part number's `step` counts up from 1, to at most 1,000. `bend` is
the number that the controller reports. An orientation is the sheet's face, `up` or `down`, and its
turn, from 0 to 359 degrees. A part keeps the program that it was added with, even if the file
changes.

**Give the file a `total_steps` column,** spelled just so. It's optional, and guards against a file
that's cut short. Every row then has to give the number of rows that its part number has in the
file, and the file has to end with a line ending.

- Without the column, a cut can go unnoticed. Parts that are added then keep a short or wrong
  program for good, and may be called finished too soon.
- With it, every program that loads is whole, but a cut can still drop whole programs. Their part
  numbers get `ERR unknown_part_number`.

A bad row, a file with no rows of bends, or one that breaks the rules of `total_steps` stops the
start, with exit code 2 and a message that says what's wrong. The data folder is left untouched.

## The protocol

A request is a line of up to 1,024 bytes, ending in LF or CR LF. Replies come in the same order, and
only once what they report is on disk. Ids, serials, orders and part numbers are 1 to 64 printable
ASCII characters, with no spaces, and case matters.

An angle may have as many decimal places as fit in the line, and an exponent of up to three digits,
as in `8.9975e1`. It's rounded to the nearest hundredth from its exact value, and a half goes away
from zero. Only the rounded angle matters: it has to be from -360 to 360, it's what `REJECTS` shows,
and it's what tells a resend from `id_reused`.

| Request | Reply |
|-|-|
| `ADD serial order part-number` | `OK progress`. A part has to be added before its first stroke. |
| `STROKE id serial bend angle orientation` | `ACCEPTED id progress` or `REJECTED id reason progress` |
| `STATUS serial` | `OK progress` |
| `SCRAP serial` | `OK progress` |
| `PROGRAM part-number` | `OK n`, and n lines of `bend orientation` |
| `ORDER order [skip]` | `OK n of total waiting=… started=… finished=… scrapped=…`, and n lines of `serial part-number progress` |
| `REJECTS [skip]` | `OK n of total`, and n lines of `time id serial bend angle orientation reason order progress` |

- **Progress** is `completed/total` and then `next bend orientation`, `finished` or `scrapped`. In
  `REJECTS` it's as it was at the time. Progress and order are left out for an unknown serial.
- **A reason** is the first that applies of `id_reused`, `unknown_serial`, `part_scrapped`,
  `part_finished`, `wrong_bend` and `wrong_orientation`.
- **Listings** are oldest first, with at most 1,000 lines. For more, pass how many to skip.
- **Stroke ids** are shared by all brakes and never expire, so begin each with the brake's name. A
  resent report gets its first verdict, with the part's progress as it is now. A different report
  with the same id is rejected as `id_reused`.
- **After `ERR try_again` or no reply,** the request may or may not have been saved. `ERR try_again`
  closes the connection, and the requests behind it aren't run. Reconnect, and send again from that
  request on, in the same order. Every request is safe to repeat.
- **Any other `ERR` changes nothing.** They are `unknown_serial`, `unknown_order`,
  `unknown_part_number`, `serial_taken` (by another order or part number), `wrong_argument_count`,
  `bad_name`, `bad_number`, `bad_angle`, `bad_orientation`, `unknown_command` and `too_long`. The
  last two close the connection.

## What's proved, and what's tested

These are proved of `execute` and `look_up` in src/engine.stet, which run every command and every
query on the tally. The claims' terms are in src/rules.stet, src/soundness.stet and src/tally.stet.

- A stroke with a new id is accepted exactly when its part is known and isn't scrapped, and its bend
  and orientation are the next ones in the part's program. Otherwise it gets the first reason that
  applies.
- An accepted stroke adds one to that part's count. A count changes in no other way, always equals
  the number of different stroke ids that were accepted for the part, and never passes the program's
  length.
- No command forgets a stroke id or changes its verdict. A resent report gets that verdict, and
  changes nothing.
- Any known part can be scrapped, and no command changes a scrapped part.
- A new serial is added as asked, and a known one is left as it is. No command removes a part, or
  changes its order, part number or program. A refused command changes nothing.
- An answer has the part's own count, and the bend that would be accepted next.
- `ORDER` counts and lists exactly that order's parts, oldest first. `REJECTS` lists each rejected
  report once, with its reason, and its part's order and progress at the time. Both listings grow
  only at the end, and a page has the next 1,000 lines, or all that are left.

src/restart.stet proves that restoring a snapshot's rows, in order, gives back the same tally.
src/talk.stet proves that once a request has failed, no later one on its connection is run. It's also
proved that none of the server's own indexes or sums goes out of range.

**The proofs stop** at a parsed command and an answer that isn't yet worded, and at the rows that
are handed to Stet's state machine. They assume that memory doesn't run out, and that a start loads
the rows that were saved. Each row's own limits are checked at run time as it's loaded, and `ORDER`
checks that each part that it lists is known.

**The rest is only tested:**

- Reading the programs file, giving each part the right program, parsing requests, rounding angles,
  timing strokes and wording replies. The tests compare the whole server with a plain model, through
  restarts and edits to the programs file.
- That a file with `total_steps` loads only whole programs. The tests cut generated files at every
  byte.
- That what was confirmed reaches the disk and comes back, and that a request fails if it can't be
  saved. The tests simulate crashes, power cuts, bad disks, and controllers that disconnect and
  resend, while they watch the server's own tally. test/run.py kills the built server while 100
  brakes are reporting.
- The timeouts, making room for a new connection, running short of memory, keeping the data private,
  and refusing to start on missing data or after another build's crash.

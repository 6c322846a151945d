// Scripted controllers that keep disconnecting and resending, against a server that crashes.
import fake_net
import sim
import system { FakeDisk }
import tasks
import test_peers { Client, Step, with_peers }
import server/fakes
import ./names { Name, Serial }
import ./programs_file

const port = 8090
const brakes: List<Text> = ["left", "right"]

// The same bend three times over, so that only its id stops a resent stroke from counting again.
const hem_file = "part_number,step,bend,orientation\nHEM,1,1,up/0\nHEM,2,1,up/0\nHEM,3,1,up/0\n"

// What each controller sends about its own part, and the reply that it has to get in the end. The
// controller's name stands in for each `#`.
const script: List<(Text, Text)> = [
  ("ADD # WO-1 HEM", "OK 0/3 next 1 up/0"),
  ("STROKE #1 # 1 90 up/0", "ACCEPTED #1 1/3 next 1 up/0"),
  ("STROKE #2 # 1 90 down/0", "REJECTED #2 wrong_orientation 1/3 next 1 up/0 held 1"),
  ("STROKE #3 # 1 90 up/0", "ACCEPTED #3 2/3 next 1 up/0 held 1"),
  ("STROKE #4 # 1 90 up/0", "ACCEPTED #4 3/3 held 1"),
  ("RELEASE # 1", "OK 3/3 finished"),
  ("STROKE #5 # 1 90 up/0", "REJECTED #5 part_finished 3/3 held 2"),
  ("RELEASE # 1", "OK 3/3 held 2"),
]

type Controller {
  replies: List<Text> = [],   // One for each line of the script that it has finished.
  has_hung_up: Bool = false,  // Whether it has abandoned a try at the current line yet.
}

// What the server's own tally held of one controller's work, when it was last read.
type Reading {
  confirmed: Size,  // How many lines of the script had been answered before the reading began.
  is_added: Bool,
  completed: Size,
  rejected: Size,
}

type ShopFloor { controllers: Map<Text, Controller> = Map(), readings: Map<Text, Reading> = Map() }

shared port Floor = ShopFloor {
  hear,
  counts_are_in_bounds,
  replies,
  is_done,
  note,
  tally_is_in_bounds,
  has_read_the_end,
}

fn redial(after_ms: Int) -> Step { Step { after_ms, action: :dial(port) } }

// A controller sends each line, hangs up without the reply, and resends it until it has an answer.
fn ShopFloor.hear(edit self, name: Text, kind: test_peers.EventKind, reply: Text?) -> List<Step> {
  edit controller = @controllers.get_or_insert(name, Controller {})
  if controller.replies.size == script.size { return [] }
  match kind {
    :ended | :reset | :refused => return [redial(1_000)]
    :timer => return []
    :opened => {}
    :bytes => {
      line = reply else return []
      if line == "ERR try_again" { return [redial(1_000)] }
      controller.replies.push(line)
      controller.has_hung_up = false
      return if controller.replies.size == script.size {
        [Step { action: :close }]
      } else {
        [redial(0)]
      }
    }
  }

  request = test_peers.send(0, script[controller.replies.size].0.replace("#", name) + "\n")
  if controller.has_hung_up { return [request] }
  controller.has_hung_up = true
  [request, redial(0)]
}

fn ShopFloor.replies(self, name: Text) -> List<Text> { @controllers.get(name)?.replies else [] }

fn ShopFloor.is_done(self) -> Bool { brakes.all(name => @replies(name).size == script.size) }

// Each count that a controller has been told is the number of its strokes that were accepted by
// then, and is within the program.
fn ShopFloor.counts_are_in_bounds(self) -> Bool {
  for _, controller in @controllers {
    var accepted = 0
    for reply in controller.replies {
      if reply.starts_with("ACCEPTED") { accepted += 1 }
      if accepted > 3 or not reply.contains(" {accepted}/3 ") { return false }
    }
  }

  true
}

fn ShopFloor.note(edit self, name: Text, take reading: Reading) { @readings[name] = reading }

fn replies_starting(word: Str, lines: Int) -> Int {
  script.first_items(lines).count(line => line.1.starts_with(word))
}

// The tally holds all that a controller has had confirmed, and at most the one line that it's still
// sending. So a stroke that's lost or counted twice shows at once, before any reply gives it away.
fn ShopFloor.tally_is_in_bounds(self) -> Bool {
  @readings.all((name, reading) => {
    sent = @replies(name).size + 1
    (reading.is_added or reading.confirmed == 0)
      and replies_starting("ACCEPTED", reading.confirmed)
        <= reading.completed
        <= replies_starting("ACCEPTED", sent)
      and replies_starting("REJECTED", reading.confirmed)
        <= reading.rejected
        <= replies_starting("REJECTED", sent)
  })
}

fn ShopFloor.has_read_the_end(self) -> Bool {
  brakes.all(name => @readings.get(name)?.confirmed == script.size)
}

// Only the engine can reach the tally, so this asks it directly, with no connection in between.
fn read_tally() {
  for name in brakes {
    confirmed = Floor.replies(name).size
    serial = Serial(Name.of(name) else panic("that's a name"))
    status = state_machine.look_up(Engine, :status(serial))
    :rejections(listed) =
      state_machine.look_up(Engine, :rejections(0)) else panic("that's a listing")
    Floor.note(name, Reading {
      confirmed,
      is_added: status is :progress(_),
      completed: if status is :progress(progress) { progress.completed } else { 0 },
      rejected: listed.lines.count(line => line.report.serial == serial),
    })
  }
}

// Reads the tally as soon as it's loaded, after commands, and at least once a second.
fn watch_tally() {
  while not tasks.is_canceled() {
    read_tally() catch _ {}  // An engine whose disk has failed may not answer.
    _ = state_machine.on_change().wait(1s)
  }
}

fn run_server() {
  loaded = programs_file.parse(hem_file)
  with Engine = state_machine.new() {
    engine.run("data", () => {
      _ = tasks.cancel_when(
        () => listener.serve(
          "127.0.0.1",
          port,
          options,
          _ => {},
          connection => handle_connection(edit connection, loaded),
          send_goodbye,
        ),
        watch_tally,
      )
    })
  }
}

// Starts the server again whenever it fails, as a service manager would.
fn run_until_done() {
  tasks.cancel_when(
    () => {
      while tasks.sleep(100ms) is :woke {
        run_server() catch _ {}
      }
    },
    () => {
      while not (Floor.is_done() and Floor.has_read_the_end()) and tasks.sleep(1s) is :woke {}
    },
  )
}

fn work_a_shift() {
  _ = with_peers(
    30s,
    [],
    brakes.map(name => Client { name, steps: [redial(10)] }),
    (event, received) => {
      if event.kind is :opened { received.clear() }  // The last reply may have been cut off.
      Floor.hear(event.peer, event.kind, test_peers.read_line(edit received)?.utf8_lossy())
    },
    () => sim.with_crashes(run_until_done),
  )
}

test "controllers that disconnect and resend have each stroke counted once"
    with fake_net,
      Fs, Disk, FileInfo, FileControl = FakeDisk.new(),
      Signal = fakes.FakeSignal { at_ms: 1h.ms() },
      Floor = ShopFloor {} {
  always(
    () => Floor.counts_are_in_bounds() and Floor.tally_is_in_bounds(),
    () => {
      simulate(work_a_shift)

      // A fault such as a full disk can last the whole shift, so the rest is sent in the next one.
      work_a_shift()
    },
  )

  expect Floor.has_read_the_end()
  for name in brakes {
    expect Floor.replies(name) == script.map(line => line.1.replace("#", name))
  }
}

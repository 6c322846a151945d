// Compares the whole server with a slow, plain model, which is written from SPEC.md and README.md.
// The model keeps only a history, and works everything out from that.
import time
import server/scenarios { power_loss, send_sigterm, start }
import ./scene { send, with_programs, write_programs }

with scenarios

// With so few values, steps often meet at the same part, order or id. Names that differ only in
// case are different names.
table Serial | text: Str {
  first      | "s1"
  second     | "S1"
  third      | "s3"
}

table Order | text: Str {
  usual     | "WO-1"
  other     | "wo-1"
}

table Design | text: Str {
  bracket    | "BRACKET"
  clip       | "CLIP"
  hem        | "HEM"
  hook       | "HOOK"
}

table Angle | sent: Str  | listed: Str {
  square    | "90"       | "90.00"
  padded    | "90.0"     | "90.00"
  nearly    | "89.995"   | "90.00"
  over      | "90.01"    | "90.01"
  half_over | "9.0005e1" | "90.01"
  back      | "-0.5"     | "-0.50"
  far_back  | "-0.50499" | "-0.50"
}

// The model does no sums on angles. Each target lists those above that are within its tolerance.
table Target | cells: Str    | listed: Str     | allowed: Str {
  unjudged   | ","           | ""              | "90.00 90.01 -0.50"
  exact      | "90,0"        | "90.00 0.00"    | "90.00"
  loose      | "90,0.01"     | "90.00 0.01"    | "90.00 90.01"
  high       | "90.51,0.5"   | "90.51 0.50"    | "90.01"
  full_turn  | "359.5,269.5" | "359.50 269.50" | "90.00 90.01"
}

type PlannedBend { bend: Text, orientation: Text, target: Target }

fn planned(bend: Str, orientation: Str, target: Target) -> PlannedBend {
  PlannedBend { bend, orientation, target }
}

type Id = Int where 0 <= it <= 7
type FaultNumber = Int where 0 <= it <= 4
type Skip = Int where 0 <= it <= 3

type Step =
  | add(Serial, Order, Design)
  | scrap(Serial)
  | release(Serial, number: FaultNumber)
  | release_all(Serial)
  | reprogram(Serial, Design)
  | next_stroke(Serial, Angle)  // The right bend, with a new id.
  | right_stroke(Id, Serial, Angle)
  | any_stroke(Id, Serial, Angle, bend: u8, orientation: u8)
  | resend(earlier: u8, Angle?)
  | ask(Skip)
  | restart(is_clean: Bool, edits_programs: Bool)

// The programs file has two editions. An empty list means that the file leaves the design out.
table program_in_file(design: Design, is_edited: Bool) -> List<PlannedBend> {
  :bracket | false => [
    planned("1", "up/0", :exact),
    planned("3", "up/180", :unjudged),
    planned("2", "down/90", :loose),
  ]
  :bracket | true  => [planned("3", "down/0", :high), planned("1", "up/0", :unjudged)]
  :clip    | false => [planned("1", "up/0", :loose)]
  :clip    | true  => []
  :hem     | false => []
  :hem     | true  => [planned("2", "up/0", :full_turn), planned("2", "up/0", :exact)]
  :hook    | false => [planned("1", "up/0", :high), planned("3", "up/180", :exact)]
  :hook    | true  => [planned("1", "up/0", :unjudged), planned("3", "up/0", :high)]
}

fn edition_of_file(is_edited: Bool) -> Text {
  var file = "part_number,step,bend,orientation,target_angle,tolerance\n"
  for design in Design.all {
    for at, row in program_in_file(design, is_edited) {
      file.add("{design.text},{at + 1},{row.bend},{row.orientation},{row.target.cells}\n")
    }
  }

  file
}

type Piece { serial: Serial, order: Order, design: Design, program: List<PlannedBend> }
type Stroke { id: Text, serial: Serial, bend: Text, angle: Text, orientation: Text }

// A report as it first came.
type Entry {
  stroke: Stroke,
  reason: Text,         // It's "" if the report was accepted.
  missed: Target?,      // The target of an accepted stroke whose angle was off.
  has_live_part: Bool,  // Whether its part was known then, and wasn't scrapped.
  begins_hold: Bool = false,
  context: Text = "",
  sent_at: Moment,
  answered_at: Moment,
}

type Model {
  is_edited: Bool = false,
  added: List<Piece> = [],
  scrapped: List<Serial> = [],
  released: Set<(Serial, Int)> = Set(),  // Each is a part, and the number of one of its faults.
  history: List<Entry> = [],
}

fn Model.piece(self, serial: Serial) -> read Piece? {
  @added.first_where(piece => piece.serial == serial)
}

fn Model.count(self, serial: Serial) -> Int {
  @history.count(entry => entry.stroke.serial == serial and entry.reason == "")
}

fn Model.next_bend(self, serial: Serial) -> PlannedBend? {
  (try @piece(serial)).program.get(@count(serial))
}

fn Model.faults(self, serial: Serial) -> List<Entry> {
  @history.filter(entry => {
    entry.stroke.serial == serial
      and (entry.reason is "wrong_bend" | "wrong_orientation" | "part_finished"
        or (entry.reason == "id_reused" and entry.has_live_part)
        or entry.missed is not none)
  })
}

fn Model.is_held(self, serial: Serial) -> Bool {
  numbers = List.filled_by(@faults(serial).size, at => at + 1)
  numbers.any(number => not @released.has((serial, number))) and not @scrapped.has(serial)
}

// It starts with a space, or is empty for an unknown part.
fn Model.progress(self, serial: Serial) -> Text {
  piece = @piece(serial) else return ""
  count = " {@count(serial)}/{piece.program.size}"
  if @scrapped.has(serial) { return "{count} scrapped" }
  hold = if @is_held(serial) { " held {@faults(serial).size}" } else { "" }
  if @next_bend(serial) is some(next) { return "{count} next {next.bend} {next.orientation}{hold}" }
  if hold == "" { "{count} finished" } else { count + hold }
}

fn Model.status(self, serial: Serial) -> Text {
  if @piece(serial) is none { "ERR unknown_serial" } else { "OK{@progress(serial)}" }
}

fn Model.stage(self, serial: Serial) -> Text {
  if @scrapped.has(serial) { return "scrapped" }
  if @is_held(serial) { return "held" }
  if @next_bend(serial) is none { return "finished" }
  if @count(serial) == 0 { "waiting" } else { "started" }
}

fn Model.order(self, order: Order, skip: Skip) -> Text {
  pieces = @added.filter(piece => piece.order == order)
  if pieces.is_empty() { return "ERR unknown_order" }
  shown = pieces[min(skip, pieces.size)..]
  var reply = "OK {shown.size} of {pieces.size}"
  for stage in ["waiting", "started", "finished", "scrapped", "held"] {
    reply.add(" {stage}={pieces.count(piece => @stage(piece.serial) == stage)}")
  }

  for piece in shown {
    reply.add("\n{piece.serial.text} {piece.design.text}{@progress(piece.serial)}")
  }

  reply
}

fn Model.holds(self, skip: Skip) -> Text {
  pieces = @added.filter(piece => @is_held(piece.serial)).sorted_by(piece => {
    @history.find_last_where(entry => entry.begins_hold and entry.stroke.serial == piece.serial)
      else panic("a hold has a beginning")
  })

  shown = pieces[min(skip, pieces.size)..]
  var reply = "OK {shown.size} of {pieces.size}"
  for piece in shown {
    reply.add(
      "\n{piece.serial.text} {piece.order.text} {piece.design.text}{@progress(piece.serial)}"
    )
  }

  reply
}

fn Model.reason(self, stroke: Stroke) -> Text {
  if @history.first_where(entry => entry.stroke == stroke) is some(entry) { return entry.reason }
  if @history.any(entry => entry.stroke.id == stroke.id) { return "id_reused" }
  if @piece(stroke.serial) is none { return "unknown_serial" }
  if @scrapped.has(stroke.serial) { return "part_scrapped" }
  next = @next_bend(stroke.serial) else return "part_finished"
  if stroke.bend != next.bend { return "wrong_bend" }
  if stroke.orientation != next.orientation { "wrong_orientation" } else { "" }
}

fn Model.missed_target(self, stroke: Stroke) -> Target? {
  if @reason(stroke) != "" { return none }
  target = (try @next_bend(stroke.serial)).target
  if target.allowed.words().has(stroke.angle) { none } else { target }
}

fn Model.add(edit self, serial: Serial, order: Order, design: Design) -> Text {
  if @piece(serial) is some(piece) and piece.order == order and piece.design == design {
    return @status(serial)
  }

  program = program_in_file(design, @is_edited)
  if program.is_empty() { return "ERR unknown_part_number" }
  if @piece(serial) is not none { return "ERR serial_taken" }
  @added.push(Piece { serial, order, design, program })
  @status(serial)
}

fn Model.release(edit self, serial: Serial, number: Int) -> Text {
  if @piece(serial) is none { return "ERR unknown_serial" }
  if number == 0 or number > @faults(serial).size { return "ERR unknown_fault" }
  if not @scrapped.has(serial) {
    for earlier in 1..=number { @released.add((serial, earlier)) }
  }

  @status(serial)
}

fn Model.reprogram(edit self, serial: Serial, design: Design) -> Text {
  program = program_in_file(design, @is_edited)
  if program.is_empty() { return "ERR unknown_part_number" }
  place = @added.find_where(piece => piece.serial == serial) else return "ERR unknown_serial"
  if @scrapped.has(serial) { return "ERR cannot_reprogram" }

  // Each stroke that has counted has to be one that the new program would have counted.
  for at, entry in @history.filter(entry => entry.stroke.serial == serial and entry.reason == "") {
    step = program.get(at) else return "ERR cannot_reprogram"
    if (step.bend, step.orientation) != (entry.stroke.bend, entry.stroke.orientation) {
      return "ERR cannot_reprogram"
    }

    is_judged_anew = step.target != @added[place].program[at].target
    if is_judged_anew and not step.target.allowed.words().has(entry.stroke.angle) {
      return "ERR cannot_reprogram"
    }
  }

  @added[place] = Piece { ..@added[place], design, program }
  @status(serial)
}

fn Model.right_stroke(self, id: Text, serial: Serial, angle: Angle) -> Stroke {
  next = @next_bend(serial) else planned("1", "up/0", :unjudged)
  Stroke { id, serial, bend: next.bend, angle: angle.listed, orientation: next.orientation }
}

// The stroke holds its angle as REJECTS lists it, and `angle` is how it's spelled in this request.
fn check_stroke(edit model: Model, client: Str, stroke: Stroke, angle: Str) {
  serial = stroke.serial
  sent_at = Clock.now()
  reply =
    send(client, "STROKE {stroke.id} {serial.text} {stroke.bend} {angle} {stroke.orientation}")

  reason = model.reason(stroke)
  if not model.history.any(entry => entry.stroke == stroke) {
    missed = model.missed_target(stroke)
    was_held = model.is_held(serial)
    has_live_part = model.piece(serial) is not none and not model.scrapped.has(serial)
    model.history.push(Entry {
      stroke,
      reason,
      missed,
      has_live_part,
      sent_at,
      answered_at: Clock.now(),
    })

    // REJECTS has the progress of the first reply, which counts this stroke's fault.
    context =
      model.piece(serial).map(piece => " {piece.order.text}{model.progress(serial)}") else ""
    begins_hold = model.is_held(serial) and not was_held
    edit entry = model.history[model.history.size - 1]
    entry.context = context
    entry.begins_hold = begins_hold
  }

  verdict = if reason == "" { "ACCEPTED {stroke.id}" } else { "REJECTED {stroke.id} {reason}" }
  expect reply == verdict + model.progress(serial)
}

// Each line is a time, and then what `word` makes of the entry's place and the entry.
fn check_listing(listing: Str, entries: [Entry], skip: Skip, word: fn(Int, Entry) -> Text) {
  shown = entries[min(skip, entries.size)..]
  lines = listing.lines()
  expect lines[0] == "OK {shown.size} of {entries.size}" and lines.size == shown.size + 1
  for at, entry in shown {
    (when, rest) = lines[at + 1].cut(' ')
    expect time.parse(when) is some(moment) and entry.sent_at <= moment <= entry.answered_at
    expect rest == word(skip + at + 1, entry)
  }
}

fn check_rejects(model: Model, client: Str, skip: Skip) {
  rejected = model.history.filter(entry => entry.reason != "")
  check_listing(send(client, "REJECTS {skip}"), rejected, skip, (_, entry) => {
    stroke = entry.stroke
    "{stroke.id} {stroke.serial.text} {stroke.bend} {stroke.angle}"
      + " {stroke.orientation} {entry.reason}{entry.context}"
  })
}

fn check_faults(model: Model, client: Str, serial: Serial, skip: Skip) {
  listing = send(client, "FAULTS {serial.text} {skip}")
  if model.piece(serial) is none {
    expect listing == "ERR unknown_serial"
    return
  }

  check_listing(listing, model.faults(serial), skip, (number, entry) => {
    stroke = entry.stroke
    line = "{number} {stroke.id} {stroke.bend} {stroke.angle} {stroke.orientation}"
    state = if model.released.has((serial, number)) { "released" } else { "open" }
    target = entry.missed else return "{line} {entry.reason} {state}"
    "{line} out_of_tolerance {state} {target.listed}"
  })
}

fn check_queries(model: Model, client: Str, skip: Skip) {
  for serial in Serial.all {
    expect send(client, "STATUS {serial.text}") == model.status(serial)
    check_faults(model, client, serial, skip)
  }

  for order in Order.all {
    expect send(client, "ORDER {order.text} {skip}") == model.order(order, skip)
  }

  check_rejects(model, client, skip)
  expect send(client, "HOLDS {skip}") == model.holds(skip)
}

fn check_release(edit model: Model, client: Str, serial: Serial, number: Int) {
  reply = model.release(serial, number)
  expect send(client, "RELEASE {serial.text} {number}") == reply
}

fn check_step(edit model: Model, client: Str, step: Step) {
  match step {
    :add(serial, order, design) => {
      reply = model.add(serial, order, design)
      expect send(client, "ADD {serial.text} {order.text} {design.text}") == reply
    }
    :scrap(serial) => {
      if model.piece(serial) is not none { model.scrapped.push(serial) }
      expect send(client, "SCRAP {serial.text}") == model.status(serial)
    }
    :release(serial, number) => check_release(edit model, client, serial, number)
    :release_all(serial) => check_release(edit model, client, serial, model.faults(serial).size)
    :reprogram(serial, design) => {
      reply = model.reprogram(serial, design)
      expect send(client, "REPROGRAM {serial.text} {design.text}") == reply
    }
    :next_stroke(serial, angle) => {
      stroke = model.right_stroke("new-{model.history.size}", serial, angle)
      check_stroke(edit model, client, stroke, angle.sent)
    }
    :right_stroke(id, serial, angle) =>
      check_stroke(edit model, client, model.right_stroke("{id}", serial, angle), angle.sent)
    :any_stroke(id, serial, angle, bend, way) => {
      orientation = ["up/0", "up/180", "down/0", "down/90"][way % 4]
      stroke = Stroke { id: "{id}", serial, bend: "{bend % 4}", angle: angle.listed, orientation }
      check_stroke(edit model, client, stroke, angle.sent)
    }
    :resend(earlier, new_angle) => if not model.history.is_empty() {
      first = model.history[earlier % model.history.size].stroke
      stroke = Stroke { ..first, angle: new_angle?.listed else first.angle }
      check_stroke(edit model, client, stroke, new_angle?.sent else first.angle)
    }
    :ask(skip) => check_queries(model, client, skip)
    :restart(is_clean, edits_programs) => {
      if edits_programs {
        model.is_edited = not model.is_edited
        write_programs(edition_of_file(model.is_edited))
      }

      if is_clean { send_sigterm() } else { power_loss() }
      start([])

      // A client may have missed any reply, and whatever was added can be added again.
      for piece in model.added {
        request = "ADD {piece.serial.text} {piece.order.text} {piece.design.text}"
        expect send(client, request) == model.status(piece.serial)
      }
    }
  }
}

test "the server agrees with a plain model" (steps: List<Step>) {
  set_time_limit(120s)
  with_programs(edition_of_file(false), () => {
    var model = Model {}
    check_step(edit model, "setup", :add(:first, :usual, :bracket))
    for i, step in steps { check_step(edit model, "client-{i}", step) }
    check_queries(model, "office", 0)
  })
}

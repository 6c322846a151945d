// Compares the whole server with a slow, plain model, which is written from SPEC.md and README.md.
// The model keeps only a history, and works everything out from that.
import server/scenarios { power_loss, send_sigterm, start }
import ./scene { send, with_server }

with scenarios

// With so few values, steps often meet at the same part or id.
type Piece = bracket | clip
type Id = Int where 0 <= it <= 7
type Stroke { id: Id, piece: Piece, bend: Text, orientation: Text }

type Step =
  | add(Piece)
  | scrap(Piece)
  | right_stroke(Id, Piece)
  | any_stroke(Id, Piece, bend: u8, orientation: u8)
  | resend(earlier: u8)
  | restart(is_clean: Bool)

table program(piece: Piece) -> List<(Text, Text)> {
  :bracket => [("1", "up/0"), ("3", "up/180"), ("2", "down/90")]
  :clip    => [("1", "up/0")]
}

type Model {
  added: List<Piece> = [],
  scrapped: List<Piece> = [],
  history: List<(Stroke, Text)> = [],  // Each different report, and why it was rejected, or "".
}

fn Model.count(self, piece: Piece) -> Int {
  @history.count(((stroke, reason)) => stroke.piece == piece and reason == "")
}

// It starts with a space, or is empty for an unknown part.
fn Model.progress(self, piece: Piece) -> Text {
  if not @added.has(piece) { return "" }
  count = " {@count(piece)}/{program(piece).size}"
  if @scrapped.has(piece) { return "{count} scrapped" }
  (bend, orientation) = program(piece).get(@count(piece)) else return "{count} finished"
  "{count} next {bend} {orientation}"
}

fn Model.status(self, piece: Piece) -> Text {
  if @added.has(piece) { "OK{@progress(piece)}" } else { "ERR unknown_serial" }
}

fn Model.reason(self, stroke: Stroke) -> Text {
  if @history.first_where(entry => entry.0 == stroke) is some(entry) { return entry.1 }
  if @history.any(entry => entry.0.id == stroke.id) { return "id_reused" }
  if not @added.has(stroke.piece) { return "unknown_serial" }
  if @scrapped.has(stroke.piece) { return "part_scrapped" }
  (bend, orientation) = program(stroke.piece).get(@count(stroke.piece)) else return "part_finished"
  if stroke.bend != bend { return "wrong_bend" }
  if stroke.orientation != orientation { "wrong_orientation" } else { "" }
}

fn check_stroke(edit model: Model, client: Str, stroke: Stroke) {
  reason = model.reason(stroke)
  model.history.push_unique((stroke, reason))
  verdict = if reason == "" { "ACCEPTED {stroke.id}" } else { "REJECTED {stroke.id} {reason}" }
  request = "STROKE {stroke.id} {stroke.piece.name} {stroke.bend} 90 {stroke.orientation}"
  expect send(client, request) == verdict + model.progress(stroke.piece)
}

fn check_step(edit model: Model, client: Str, step: Step) {
  match step {
    :add(piece) => {
      model.added.push_unique(piece)
      expect send(client, "ADD {piece.name} WO-1 {piece.name.upper_ascii()}") == model.status(piece)
    }
    :scrap(piece) => {
      if model.added.has(piece) { model.scrapped.push(piece) }
      expect send(client, "SCRAP {piece.name}") == model.status(piece)
    }
    :right_stroke(id, piece) => {
      (bend, orientation) = program(piece)[model.count(piece) % program(piece).size]
      check_stroke(edit model, client, Stroke { id, piece, bend, orientation })
    }
    :any_stroke(id, piece, bend, way) => {
      orientation = ["up/0", "up/180", "down/0", "down/90"][way % 4]
      check_stroke(edit model, client, Stroke { id, piece, bend: "{bend % 4}", orientation })
    }
    :resend(earlier) => if not model.history.is_empty() {
      check_stroke(edit model, client, model.history[earlier % model.history.size].0)
    }
    :restart(is_clean) => {
      if is_clean { send_sigterm() } else { power_loss() }
      start([])
    }
  }
}

fn check_rejects(model: Model) {
  listing = send("office", "REJECTS")
  listed = listing.lines()[1..].map(line => line.words().list()[1..7].join(" "))
  expect listed == model.history.filter(entry => entry.1 != "").map(((stroke, reason)) => {
    "{stroke.id} {stroke.piece.name} {stroke.bend} 90.00 {stroke.orientation} {reason}"
  })
}

test "the server agrees with a plain model" (steps: List<Step>) {
  set_time_limit(120s)
  with_server(() => {
    var model = Model {}
    check_step(edit model, "setup", :add(:bracket))
    for i, step in steps { check_step(edit model, "client-{i}", step) }

    for piece in Piece.all {
      expect send("office", "STATUS {piece.name}") == model.status(piece)
    }

    check_rejects(model)
  })
}

// One part, and its way through its bend program. Other modules can't write its fields.
import bytes { Bytes }
import ./names { OrderId, PartNumber }
import ./programs { Bend, Program }
import ./strokes { Verdict }

// A part has its own copy of its program, so that editing the programs file can't change what's
// expected of a part that's half bent.
pub type Part {
  pub readonly order: OrderId,
  pub readonly part_number: PartNumber,
  pub readonly program: Program,
  pub readonly completed: Size = 0,
  pub readonly is_scrapped: Bool = false,
  pub readonly latest_fault: Size = 0,  // Its faults are numbered from 1.

  // The faults up to this one are released, and the rest are open.
  pub readonly released: Size = 0,

  // When its latest hold began, as a count of the strokes received by then. The clock could tie or
  // go back.
  pub readonly held_since: Size = 0,
}
  // A part never has more completed bends than its program has.
  claim @completed <= @program.bends.size

  // A fault can't be released before it's made.
  claim @released <= @latest_fault

pub Part is Bytes { is_saved = true }

// A held part has a case of its own, so that it can't be taken for a finished one.
pub type Next = bend(Bend) | finished | scrapped | held(latest_fault: Size, bend: Bend?)
pub data Progress { completed: Size, total: Size, next: Next }

pub fn Part.new(take order: OrderId, take part_number: PartNumber, take program: Program) -> Part {
  Part { order, part_number, program }
}

pub fn Part.was_added_as(self, order: OrderId, part_number: PartNumber) -> Bool {
  @order == order and @part_number == part_number
}

pub fn Part.is_held(self) -> Bool { @released < @latest_fault and not @is_scrapped }

fn Part.next_bend(self) -> Bend? { @program.bends.get(@completed) }

pub fn Part.next(self) -> Next {
  if @is_scrapped { return :scrapped }
  if @is_held() { return :held(@latest_fault, @next_bend()) }
  :bend(@next_bend() else return :finished)
}

pub fn Part.progress(self) -> Progress {
  Progress { completed: @completed, total: @program.bends.size, next: @next() }
}

// A hold changes no verdict, since the stroke has already been made.
pub fn Part.count_stroke(edit self, made: Bend) -> Verdict {
  // A stroke counts exactly when the part isn't scrapped, and the stroke's bend number and
  // orientation are the program's next ones.
  claim (result is :accepted)
    == (not old @is_scrapped and old @program.bends.get(old @completed) == made)

  // A counted stroke adds one to the count, and nothing else changes.
  claim @completed == old @completed + if result is :accepted { 1 } else { 0 }
  claim self == Part { ..old self, completed: @completed }

  if @is_scrapped { return :rejected(:part_scrapped) }
  expected = @next_bend() else return :rejected(:part_finished)
  if made.number != expected.number { return :rejected(:wrong_bend) }
  if made.orientation != expected.orientation { return :rejected(:wrong_orientation) }
  @completed += 1
  :accepted
}

pub fn Part.add_fault(edit self, strokes_received: Size) {
  if not @is_held() { @held_since = strokes_received }
  @latest_fault += 1
}

// A release that comes late mustn't reopen what a later one released.
pub fn Part.release(edit self, number: Size) {
  require number <= @latest_fault

  if not @is_scrapped { @released = max(@released, number) }
}

// A finished part can be scrapped too, since a fault may not show until assembly.
pub fn Part.scrap(edit self) { @is_scrapped = true }

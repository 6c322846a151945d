// One part, and its way through its bend program. Other modules can't write its fields.
import bytes { Bytes }
import ./names { OrderId, PartNumber }
import ./programs { Bend, Program }
import ./strokes { Verdict }

// A part has its own copy of its program, so that editing the programs file can't change what's
// expected of a part that's half bent.
pub type Part {
  pub readonly order: OrderId,
  pub readonly part_number: PartNumber,
  pub readonly program: Program,
  pub readonly completed: Size = 0,
  pub readonly is_scrapped: Bool = false,
}
  // A part never has more completed bends than its program has.
  claim @completed <= @program.bends.size

pub Part is Bytes { is_saved = true }

pub type Next = bend(Bend) | finished | scrapped
pub data Progress { completed: Size, total: Size, next: Next }

pub fn Part.new(take order: OrderId, take part_number: PartNumber, take program: Program) -> Part {
  Part { order, part_number, program }
}

pub fn Part.was_added_as(self, order: OrderId, part_number: PartNumber) -> Bool {
  @order == order and @part_number == part_number
}

pub fn Part.next(self) -> Next {
  if @is_scrapped { return :scrapped }
  :bend(@program.bends.get(@completed) else return :finished)
}

pub fn Part.progress(self) -> Progress {
  Progress { completed: @completed, total: @program.bends.size, next: @next() }
}

pub fn Part.count_stroke(edit self, made: Bend) -> Verdict {
  // A stroke counts exactly when the part isn't scrapped, and the stroke's bend number and
  // orientation are the program's next ones.
  claim (result is :accepted)
    == (not old @is_scrapped and old @program.bends.get(old @completed) == made)

  // A counted stroke adds one to the count, and nothing else changes.
  claim @completed == old @completed + if result is :accepted { 1 } else { 0 }
  claim self == Part { ..old self, completed: @completed }

  match @next() {
    :scrapped => :rejected(:part_scrapped)
    :finished => :rejected(:part_finished)
    :bend(expected) if made.number != expected.number => :rejected(:wrong_bend)
    :bend(expected) if made.orientation != expected.orientation => :rejected(:wrong_orientation)
    :bend(_) => {
      @completed += 1
      :accepted
    }
  }
}

// A finished part can be scrapped too, since a fault may not show until assembly.
pub fn Part.scrap(edit self) { @is_scrapped = true }

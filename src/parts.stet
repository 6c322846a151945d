// One part, and its way through its bend program. Other modules can't write its fields.
import bytes { Bytes }
import ./names { OrderId, PartNumber }
import ./programs { Bend, Program }

// A part has its own copy of its program, so that editing the programs file can't change what's
// expected of a part that's half bent.
pub type Part {
  pub readonly order: OrderId,
  pub readonly part_number: PartNumber,
  pub readonly program: Program,
  pub readonly completed: Size = 0,
}
  // A part never has more completed bends than its program has.
  claim @completed <= @program.size

pub Part is Bytes

pub type Next = bend(Bend) | finished
pub data Progress { completed: Size, total: Size, next: Next }

pub fn Part.new(take order: OrderId, take part_number: PartNumber, take program: Program) -> Part {
  Part { order, part_number, program }
}

pub fn Part.next(self) -> Next { :bend(@program.get(@completed) else return :finished) }

pub fn Part.progress(self) -> Progress {
  Progress { completed: @completed, total: @program.size, next: @next() }
}

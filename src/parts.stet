// One part, and its way through its bend program. Other modules can't write its fields.
import bytes { Bytes }
import ./angles { Angle }
import ./names { OrderId, PartNumber }
import ./programs { Bend, Program }
import ./strokes { Verdict }

// A part has its own copy of its program, so that editing the programs file can't change what's
// expected of a part that's half bent.
pub type Part {
  pub readonly order: OrderId,
  pub readonly part_number: PartNumber,
  pub readonly program: Program,
  pub readonly completed: Size = 0,
  pub readonly is_scrapped: Bool = false,

  // It's boxed, and none until the first fault, so that a good part takes little room for it.
  pub readonly standing: Box<Standing>? = none,
}
  // A part never has more completed bends than its program has.
  claim @completed <= @program.bends.size

pub Part is Bytes { is_saved = true }

// Where a part stands with its faults, which are numbered from 1.
pub data Standing {
  latest_fault: Size,
  released: Size,  // The faults up to this one are released, and the rest are open.

  // Its latest hold's place in the queue that HOLDS lists. That's the number of different reports
  // that came before the hold began, and not a time, since the clock could tie or go back.
  hold_place: Size,
} where released <= latest_fault

pub Standing is Bytes { hold_place as "held_since" }

// A held part has a case of its own, so that it can't be taken for a finished one.
pub type Next = bend(Bend) | finished | scrapped | held(latest_fault: Size, bend: Bend?)
pub data Progress { completed: Size, total: Size, next: Next }

pub fn Part.new(take order: OrderId, take part_number: PartNumber, take program: Program) -> Part {
  Part { order, part_number, program }
}

pub fn Part.agrees_with(self, order: OrderId, part_number: PartNumber) -> Bool {
  @order == order and @part_number == part_number
}

pub fn Part.latest_fault(self) -> Size { @standing?.latest_fault else 0 }
pub fn Part.released(self) -> Size { @standing?.released else 0 }

// Returns none if the part isn't held.
pub fn Part.hold_place(self) -> Size? {
  standing = try @standing
  if @is_scrapped or standing.released == standing.latest_fault { return none }
  standing.hold_place
}

fn Part.next_bend(self) -> Bend? { @program.bends.get(@completed) }

pub fn Part.next(self) -> Next {
  if @is_scrapped { return :scrapped }
  if @hold_place() is not none { return :held(@latest_fault(), @next_bend()) }
  :bend(@next_bend() else return :finished)
}

pub fn Part.progress(self) -> Progress {
  Progress { completed: @completed, total: @program.bends.size, next: @next() }
}

// A hold changes no verdict, since the stroke has already been made.
pub fn Part.count_stroke(edit self, made: Bend) -> Verdict {
  // A stroke counts exactly when the part isn't scrapped, and the stroke's bend number and
  // orientation are the program's next ones.
  claim (result is :accepted)
    == (not old @is_scrapped and old @program.bends.get(old @completed) == made)

  // A counted stroke adds one to the count, and nothing else changes.
  claim @completed == old @completed + if result is :accepted { 1 } else { 0 }
  claim self == Part { ..old self, completed: @completed }

  if @is_scrapped { return :rejected(:part_scrapped) }
  expected = @next_bend() else return :rejected(:part_finished)
  if made.number != expected.number { return :rejected(:wrong_bend) }
  if made.orientation != expected.orientation { return :rejected(:wrong_orientation) }
  @completed += 1
  :accepted
}

// A part that's held already keeps its place, and any other takes the last one.
pub fn Part.add_fault(edit self, last_place: Size) {
  latest_fault = Size.of(@latest_fault() + 1) else panic("every fault is kept in memory")
  hold_place = @hold_place() else last_place
  @standing = Box.of(Standing { latest_fault, released: @released(), hold_place })
}

// A release that comes late mustn't reopen what a later one released.
pub fn Part.release(edit self, number: Size) {
  require number <= @latest_fault()

  if not @is_scrapped and edit @standing is some(standing) {
    standing.released = max(standing.released, number)
  }
}

// Returns false if the part can't take the program. Its count has to stand for the same bends in
// the new one, or it could be called finished with bends that it never had. `angles` are those of
// its counted strokes.
pub fn Part.reprogram(
  edit self,
  part_number: PartNumber,
  program: Program,
  angles: [Angle],
) -> Bool {
  made = @program.bends[..@completed]
  if @is_scrapped or program.bends.first_items(@completed) != made { return false }

  // An angle that misses its present target was a fault. One that misses a new target never was.
  for at, angle in angles {
    target = program.target_at(at) else continue
    if target != @program.target_at(at) and not target.allows(angle) { return false }
  }

  @part_number = part_number
  @program = program
  true
}

// A finished part can be scrapped too, since a fault may not show until assembly.
pub fn Part.scrap(edit self) { @is_scrapped = true }

// Bend programs. These types are saved with each part, and programs_file.stet reads them from CSV.
import bytes { Bytes }
import ./angles { Target }
import ./names { PartNumber }

pub const max_bends = 1_000

pub type Face = up | down
pub type Turn = Int where 0 <= it < 360  // In degrees.

// How the sheet lies on the brake. Flipping it changes its face, and turning it changes its turn.
pub data Orientation { face: Face, turn: Turn }

// The number is the bend's label, as on the drawing, and needn't be its place in the program.
pub data Bend { number: u32, orientation: Orientation }

pub type Bends = List<Bend> where 1 <= it.size <= max_bends

// The targets go by the bends' places, and stop at the last bend that's judged. Every part has a
// copy of its program, so they're boxed, and take little room if there are none.
pub data Program { bends: Bends, targets: Box<List<Target?>>? = none }

pub Program is Bytes {
  version = 2
  fn upgrade(take old: Bends) -> Program { Program { bends: old } }
}

pub type Programs = Map<PartNumber, Program>

// Returns none if the bend at this place isn't judged.
pub fn Program.target_at(self, at: Size) -> Target? { try (try @targets).value.get(at) }

pub fn Program.set_last_target(edit self, target: Target) {
  var targets = @targets.take() else Box.of(List<Target?>())
  targets.value.grow_to(@bends.size - 1, none)
  targets.value.push(target)
  @targets = targets
}

// Reads an orientation such as "down/90".
pub fn parse_orientation(text: Str) -> Orientation? {
  (face, turn) = text.cut('/')
  Orientation { face: try Face.from_name(face), turn: try Turn.of(try (try turn).parse_digits(10)) }
}

pub fn Orientation.text(self) -> Text { "{@face.name}/{@turn}" }
pub fn Bend.text(self) -> Text { "{@number} {@orientation.text()}" }

// Angles, and how they're read from text.
import decimal

pub type Degrees = Decimal(2)
pub type Angle = Degrees where -360 <= it <= 360
pub type Tolerance = Degrees where 0 <= it <= 360

pub data Target { angle: Angle, tolerance: Tolerance }

// Angles don't wrap, so 360 is far from 0.
pub fn Target.allows(self, angle: Angle) -> Bool { (angle - @angle).abs() <= @tolerance }

pub fn Target.text(self) -> Text { "{@angle} {@tolerance}" }

// Rounds to the nearest hundredth, from the exact value that's written.
pub fn parse(word: Str) -> Angle? {
  // Digits after the third place can't change which way it rounds, since a half goes away from 0.
  measured = try read_to_three_places(word)
  Angle.of(try Degrees.from_decimal(measured, :half_up))
}

type ThreePlaces = Decimal(3)

// Reads a number with any count of decimal places, and drops those after the third.
fn read_to_three_places(word: Str) -> ThreePlaces? {
  written = try decimal.split(word)
  if has_long_exponent(word) { return none }

  (digits, power) = written.significant()
  dropped = max(-3 - power, 0)
  if dropped >= digits.size { return 0 }
  kept = try digits.bytes[..digits.size - dropped].parse_digits(10)
  magnitude = ThreePlaces.units(try decimal.from_digits(kept, power + dropped, 3))
  if written.is_negative { -magnitude } else { magnitude }
}

// An exponent may have up to three digits, which decimal.split doesn't check.
fn has_long_exponent(number: Str) -> Bool {
  number.lower_ascii().cut('e').1 is some(exponent)
    and exponent.trim_chars(ascii_set("+-")).size > 3
}

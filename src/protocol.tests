import ./angles { Degrees }

test "a report is read as it was written" (report: Report) {
  bend = report.bend
  line = "STROKE {report.id} {report.serial} {bend.number} {report.angle}"
    + " {bend.orientation.face.name}/{bend.orientation.turn}"
  expect parse(line) == :stroke(report)
}

test "every name in a request is 1 to 64 printable ASCII characters" {
  request = each(
    "ADD # o p",
    "ADD s # p",
    "ADD s o #",
    "STROKE # s 1 90 up/0",
    "STROKE k # 1 90 up/0",
    "STATUS #",
    "SCRAP #",
    "RELEASE # 1",
    "REPROGRAM # p",
    "REPROGRAM s #",
    "PROGRAM #",
    "ORDER #",
    "ORDER # 1",
    "FAULTS #",
    "FAULTS # 1",
  )
  for name in ["!", "~", "n".repeat(64)] { expect parse(request.replace("#", name)) succeeds }
  for name in ["n".repeat(65), "é", "a\u{7f}", "a\u{0}", "a\u{1b}"] {
    expect parse(request.replace("#", name)) fails Malformed.bad_name
  }
}

fn refusal_of(request: Str) -> Malformed? {
  _ = parse(request) catch reason { return reason }
  none
}

test refusal_of {
  "RELEASE s1 1 2"  => :wrong_argument_count
  "REPROGRAM s p q" => :wrong_argument_count
  "FAULTS"          => :wrong_argument_count
  "FAULTS s1 1 2"   => :wrong_argument_count
  "HOLDS 1 2"       => :wrong_argument_count
  "RELEASE s1 -1"   => :bad_number
  "FAULTS s1 x"     => :bad_number
  "HOLDS {1 << 62}" => :bad_number
}

// ## Angles

// Returns the angle as REJECTS would show it, or else the refusal.
fn angle_in_report(word: Str) -> Text {
  request = parse("STROKE a s1 1 {word} up/0") catch reason { return reason.name }
  :stroke(report) = request else panic("a STROKE line is a report")
  report.angle.text()
}

type Digit = Int where 0 <= it <= 9
type Hundredths = Int where 0 <= it <= 36_001
type Nudge = Int where -5 <= it <= 4  // In thousandths.
type Shift = Int where -400 <= it <= 400
type Padding = Int where 0 <= it <= 30

table Sign | text: Str {
  unsigned | ""
  plus     | "+"
  minus    | "-"
}

// One of the ways to write a number.
data Spelling { exponent: Shift, is_capital: Bool, zeros_before: Padding, zeros_after: Padding }

// Writes the number that has these digits, with its point after the first `point` of them.
fn Spelling.write(self, digits: Str, point: Int) -> Text {
  moved = point - @exponent
  padded = "0".repeat(max(-moved, 0)) + digits.pad_end(max(moved, 0), '0')
  whole = "0".repeat(@zeros_before) + padded[..max(moved, 0)]
  fraction = padded[max(moved, 0)..] + "0".repeat(@zeros_after)
  number = if fraction.is_empty() { whole } else { "{whole}.{fraction}" }
  if @is_capital { return "{number}E{@exponent}" }
  if @exponent == 0 { number } else { "{number}e{@exponent}" }
}

// This starts from the answer, and writes a number that's at most a half below it, or less than a
// half above it.
test "an angle is read as its nearest hundredth, however it's written" (
  nearest: Hundredths,
  nudge: Nudge,
  further: List<Digit>,
  sign: Sign,
  spelling: Spelling,
) {
  thousandths = max(nearest * 10 + nudge, 0)
  digits = thousandths.zero_pad(6) + further.map(digit => "{digit}").join("")
  read = angle_in_report(sign.text + spelling.write(digits, 3))
  if nearest > 36_000 {
    expect read == "bad_angle"
  } else {
    minus = if sign is :minus and nearest > 0 { "-" } else { "" }
    expect read == "{minus}{nearest / 100}.{(nearest % 100).zero_pad(2)}"
  }
}

test angle_in_report {
  "0.005"                          => "0.01"
  "+.005"                          => "0.01"
  "5.e-3"                          => "0.01"
  "-5e-3"                          => "-0.01"
  "0.0049999"                      => "0.00"
  "0.0009"                         => "0.00"
  "9.995"                          => "10.00"
  "-359.995"                       => "-360.00"
  "360.004" + "9".repeat(990)      => "360.00"
  "0." + "0".repeat(997) + "9e999" => "90.00"
  "9" + "0".repeat(990) + "e-989"  => "90.00"
  "1e-999"                         => "0.00"
  "0e999"                          => "0.00"
  "1e999"                          => "bad_angle"
  "9".repeat(990)                  => "bad_angle"
  "9223372036854775.807"           => "bad_angle"
  "18446744073709551.616"          => "bad_angle"
  "9e+001"                         => "90.00"
  "9e0001"                         => "bad_angle"
  "1E-1000"                        => "bad_angle"
  "89.975.1"                       => "bad_angle"
  "inf"                            => "bad_angle"
}

// Degrees.read refuses a number that needs rounding, so it judges a word's spelling with the digits
// made zero.
test "an angle is spelled like any other decimal, and one that needs no rounding isn't changed" {
  var words: List<Text> = [""]
  for _ in 0..6 {
    words = words.flat_map(word => ["0", "5", ".", "+", "-", "e"].map(next => word + next))
    for word in words {
      if Degrees.read(word) is some(exact) {
        expect angle_in_report(word)
          == if -360 <= exact <= 360 { exact.text() } else { "bad_angle" }
      } else if Degrees.read(word.replace("5", "0")) is none {
        expect angle_in_report(word) == "bad_angle"
      }
    }
  }
}

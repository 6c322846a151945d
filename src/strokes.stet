// What a controller reports about a stroke, and what the server makes of it.
import ./angles { Angle }
import ./names { Serial, StrokeId }
import ./programs { Bend }

pub data Report { id: StrokeId, serial: Serial, bend: Bend, angle: Angle }

pub type Verdict = accepted | rejected(Reason)

// The client gets the case's name.
pub type Reason =
  | wrong_bend
  | wrong_orientation  // The bend is the right one.
  | part_finished
  | part_scrapped
  | unknown_serial
  | id_reused  // An earlier report had this id, and said something else.

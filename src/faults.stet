// Which strokes put their part in doubt.
import ./angles { Angle, Target }
import ./strokes { Report, Verdict }

pub type FaultKind =
  | wrong_bend
  | wrong_orientation
  | part_finished
  | out_of_tolerance(Target)
  | id_reused

// A fault's number is its place among its part's faults, counting from 1.
pub data Fault { at: Moment, report: Report, kind: FaultKind }

// Judges a report when it first comes. The target is that of the bend that its part was expecting.
pub fn fault_kind(verdict: Verdict, angle: Angle, target: Target?) -> FaultKind? {
  match verdict {
    :accepted => if target is some(judged) and not judged.allows(angle) {
      :out_of_tolerance(judged)
    } else {
      none
    }
    :rejected(:wrong_bend) => :wrong_bend
    :rejected(:wrong_orientation) => :wrong_orientation
    :rejected(:part_finished) => :part_finished
    :rejected(:id_reused) => :id_reused
    :rejected(:part_scrapped | :unknown_serial) => none
  }
}

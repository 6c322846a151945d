// The words that the other rules use for what a part, a program or a tally holds. None is a rule.
import ../angles { Angle, Target }
import ../faults { Fault }
import ../names { OrderId, Serial }
import ../parts { Part }
import ../programs { Bend, Program }
import ../strokes { Reason, Report }
import ../tally { Row, Tally }

// ## Of a part

pub spec fn latest_fault_of(part: Part) -> Int { part.standing?.latest_fault else 0 }
pub spec fn released_of(part: Part) -> Int { part.standing?.released else 0 }
pub spec fn hold_place_of(part: Part) -> Int { part.standing?.hold_place else 0 }

pub spec fn is_held(part: Part) -> Bool {
  released_of(part) < latest_fault_of(part) and not part.is_scrapped
}

// ## Of a program

pub spec fn target_of(program: Program, at: Int) -> Target? {
  targets = program.targets else return none
  targets.value.get(at) else none
}

// Any angle will do for a bend that isn't judged.
pub spec fn is_within(angle: Angle, judged: Target?) -> Bool {
  target = judged else return true
  (aim, tolerance) = (target.angle.units, target.tolerance.units)
  aim - tolerance <= angle.units <= aim + tolerance
}

pub spec fn has_bad_angles_in(faults: [Frozen<Fault>], program: Program, made: [Report]) -> Bool {
  every at, report in made {
    is_within(report.angle, target_of(program, at))
      or any fault in faults { fault.report == report }
  }
}

// ## Of a tally

pub spec fn serials_of(parts: [MapEntry<Serial, Part>], order: OrderId) -> [Serial] {
  parts.filter(entry => entry.value.order == order).map(entry => entry.key)
}

pub spec fn faults_of(tally: Tally, serial: Serial) -> [Frozen<Fault>] {
  tally.faults.get(serial) else []
}

pub spec fn has_received(tally: Tally, report: Report) -> Bool {
  tally.receipts.get(report.id) is some(first)
    and (first.report == report or tally.reuses.has(report))
}

pub spec fn reports_received(tally: Tally) -> Int { tally.receipts.size + tally.reuses.size }

pub spec fn rejected_for(tally: Tally, report: Report) -> Reason? {
  first = tally.receipts.get(report.id) else return none
  if first.report != report {
    return if tally.reuses.has(report) { :id_reused } else { none }
  }

  :rejected(reason) = first.verdict else return none
  reason
}

// The strokes that were accepted for a part, oldest first.
pub spec fn strokes_made(tally: Tally, serial: Serial) -> [Report] {
  tally.receipts.values()
    .filter(receipt => receipt.verdict is :accepted and receipt.report.serial == serial)
    .map(receipt => receipt.report)
}

pub spec fn bends_made(tally: Tally, serial: Serial) -> [Bend] {
  strokes_made(tally, serial).map(report => report.bend)
}

pub spec fn bends_counted(tally: Tally, serial: Serial) -> [Bend] {
  part = tally.parts.get(serial) else return []
  part.program.bends[..part.completed]
}

pub spec fn angles_made(tally: Tally, serial: Serial) -> [Angle] {
  strokes_made(tally, serial).map(report => report.angle)
}

pub spec fn angles_kept(tally: Tally, serial: Serial) -> [Angle] {
  position = tally.parts.position(serial) else return []
  tally.angles.get(position) else []
}

// The row's part would take the place of one that's there, or of its hold.
pub spec fn clashes(row: Row, tally: Tally) -> Bool {
  row is :part(serial, part)
    and (tally.parts.has(serial) or (is_held(part) and tally.holds.has(hold_place_of(part))))
}

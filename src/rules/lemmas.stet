// Steps that the proofs in ../tally.stet take. They only help the prover, and state no rule.
import ../names { OrderId, Serial }
import ../parts { Part }
import ../strokes { Report, Verdict }
import ../tally { Receipt, Tally }
import ./invariants { follows_each_program, keeps_bad_angles_flagged, knows_each_angle }
import ./terms {
  angles_kept, bends_counted, faults_of, is_within, serials_of, strokes_made, target_of,
}

// A stroke, a scrap, a release or a new program moves no part into or out of an order.
pub proof fn same_listings(before: [MapEntry<Serial, Part>], after: [MapEntry<Serial, Part>]) {
  require before.size == after.size
  require every i in 0..before.size {
    before[i].key == after[i].key and before[i].value.order == after[i].value.order
  }

  claim every order: OrderId { serials_of(before, order) == serials_of(after, order) }
}

// An accepted stroke adds the same bend to both sides, and a rejected one adds none.
pub proof fn follows_after_stroke(before: Tally, after: Tally, report: Report, verdict: Verdict) {
  require after.receipts.values() == before.receipts.values() + [Receipt { report, verdict }]
  require every serial: Serial {
    bends_counted(after, serial)
      == bends_counted(before, serial)
        + if verdict is :accepted and serial == report.serial { [report.bend] } else { [] }
  }

  claim if follows_each_program(before) { follows_each_program(after) }
}

// An accepted stroke adds the same angle to both sides, and a rejected one adds none.
pub proof fn knows_after_stroke(before: Tally, after: Tally, receipt: Receipt) {
  require after.receipts.values() == before.receipts.values() + [receipt]
  require every serial: Serial {
    angles_kept(after, serial)
      == angles_kept(before, serial)
        + if receipt.verdict is :accepted and serial == receipt.report.serial {
          [receipt.report.angle]
        } else {
          []
        }
  }

  claim if knows_each_angle(before) { knows_each_angle(after) }
}

// A stroke takes no fault off file, and one that's accepted with a bad angle is put there.
pub proof fn flags_after_stroke(before: Tally, after: Tally, report: Report, verdict: Verdict) {
  require after.receipts.values() == before.receipts.values() + [Receipt { report, verdict }]
  require every serial: Serial {
    after.parts.get(serial)?.program == before.parts.get(serial)?.program
      and faults_of(before, serial).is_prefix_of(faults_of(after, serial))
  }

  require if verdict is :accepted and before.parts.get(report.serial) is some(part) {
    is_within(report.angle, target_of(part.program, strokes_made(before, report.serial).size))
      or faults_of(after, report.serial).last()?.report == report
  }

  claim keeps_bad_angles_flagged(before, after)

  prove every serial: Serial {
    strokes_made(after, serial)
      == strokes_made(before, serial)
        + if verdict is :accepted and serial == report.serial { [report] } else { [] }
  }
}

// A reused id makes no stroke, and takes no fault off file.
pub proof fn same_after_reuse(before: Tally, after: Tally) {
  require identical(after.receipts, before.receipts)
  require every serial: Serial {
    after.parts.get(serial)?.program == before.parts.get(serial)?.program
      and bends_counted(after, serial) == bends_counted(before, serial)
      and faults_of(before, serial).is_prefix_of(faults_of(after, serial))
  }

  claim keeps_bad_angles_flagged(before, after)
  claim if follows_each_program(before) { follows_each_program(after) }
}

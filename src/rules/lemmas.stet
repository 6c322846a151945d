// Steps that the proofs in ../tally.stet take. They only help the prover, and state no rule.
import ../names { OrderId, Serial, StrokeId }
import ../parts { Part }
import ../strokes { Report, Verdict }
import ../tally { Receipt, Tally }
import ./changes {
  is_due, is_fair_change, keeps_programs, keeps_standing, only_extends_listings, records_if_fault,
}
import ./invariants {
  counts_each_stroke_once, follows_each_program, is_sound, keeps_bad_angles_flagged,
  keeps_invariants, knows_each_angle, leaves_last_place_free, lists_each_hold_once,
  lists_each_rejection_once, numbers_each_fault,
}
import ./terms {
  angles_kept, bends_counted, faults_of, has_received, is_within, reports_received, serials_of,
  strokes_made, target_of,
}

spec fn keeps_serials(before: [MapEntry<Serial, Part>], after: [MapEntry<Serial, Part>]) -> Bool {
  before.size == after.size and every i in 0..before.size {
    before[i].key == after[i].key and before[i].value.order == after[i].value.order
  }
}

// A stroke, a scrap, a release or a new program moves no part into or out of an order.
pub proof fn same_listings(before: [MapEntry<Serial, Part>], after: [MapEntry<Serial, Part>]) {
  require keeps_serials(before, after)
  claim every order: OrderId { serials_of(before, order) == serials_of(after, order) }
}

// ## A report that isn't a resend

// The rules for every command follow from what Tally.receive_new's steps do.
pub proof fn keeps_rules_after_report(
  before: Tally,
  after: Tally,
  report: Report,
  verdict: Verdict,
  at: Moment,
) {
  require not has_received(before, report)
  require is_due(verdict, before, report)
  require records_if_fault(before, after, report, verdict, at)
  require keeps_serials(before.parts.entry_list(), after.parts.entry_list())
  require moves_parts(before, after, report, verdict)
  require remembers(before, after, report, verdict)
  require after.orders == before.orders and only_extends_listings(before, after)
  require if numbers_each_fault(before) { numbers_each_fault(after) }
  require if lists_each_hold_once(before) and leaves_last_place_free(before) {
    lists_each_hold_once(after)
  }

  require if knows_each_angle(before) { knows_each_angle(after) }
  claim is_fair_change(before, after) and keeps_programs(before, after)
  claim keeps_invariants(before, after)

  same_listings(before.parts.entry_list(), after.parts.entry_list())
  prove every serial: Serial { after.parts.has(serial) == before.parts.has(serial) }
  prove if is_sound(before) and before.parts.get(report.serial) is some(part) {
    strokes_made(before, report.serial).size == part.completed
  }

  if before.receipts.has(report.id) {
    same_after_reuse(before, after)
  } else {
    follows_after_stroke(before, after, report, verdict)
    if is_sound(before) { flags_after_stroke(before, after, report, verdict) }
  }

  prove reports_received(after) == reports_received(before) + 1
  prove if is_sound(before) { leaves_last_place_free(after) }
  prove if is_sound(before) { counts_each_stroke_once(after) }
  prove if is_sound(before) { lists_each_rejection_once(after) }
}

// An accepted stroke adds one to its part's count. Otherwise only a part's standing may change.
spec fn moves_parts(before: Tally, after: Tally, report: Report, verdict: Verdict) -> Bool {
  every serial, was in before.parts {
    after.parts.get(serial) is some(now)
      and (now.order, now.part_number, now.program) == (was.order, was.part_number, was.program)
      and now.completed
        == was.completed + (if verdict is :accepted and serial == report.serial { 1 } else { 0 })
      and (if was.is_scrapped { now == was })
      and keeps_standing(was, now, reports_received(before))
  }
}

// The report is added to either the receipts or the reuses, and to the rejections if it's one.
spec fn remembers(before: Tally, after: Tally, report: Report, verdict: Verdict) -> Bool {
  (if before.receipts.has(report.id) {
    identical(after.receipts, before.receipts)
      and after.reuses.size == before.reuses.size + 1
      and every other: Report {
        after.reuses.has(other) == (other == report or before.reuses.has(other))
      }
  } else {
    identical(after.reuses, before.reuses)
      and after.receipts.values() == before.receipts.values() + [Receipt { report, verdict }]
      and after.receipts.get(report.id) == Receipt { report, verdict }
      and every id: StrokeId {
        id == report.id or after.receipts.get(id) == before.receipts.get(id)
      }
  })
    and if verdict is :rejected(reason) {
      after.rejections.last() is some(added)
        and after.rejections == before.rejections + [added]
        and (added.report, added.reason) == (report, reason)
    } else {
      after.rejections == before.rejections
    }
}

// An accepted stroke adds the same bend to both sides, and a rejected one adds none.
proof fn follows_after_stroke(before: Tally, after: Tally, report: Report, verdict: Verdict) {
  require after.receipts.values() == before.receipts.values() + [Receipt { report, verdict }]
  require every serial: Serial {
    bends_counted(after, serial)
      == bends_counted(before, serial)
        + if verdict is :accepted and serial == report.serial { [report.bend] } else { [] }
  }

  claim if follows_each_program(before) { follows_each_program(after) }
}

// An accepted stroke adds the same angle to both sides, and a rejected one adds none.
pub proof fn knows_after_stroke(before: Tally, after: Tally, receipt: Receipt) {
  require after.receipts.values() == before.receipts.values() + [receipt]
  require every serial: Serial {
    angles_kept(after, serial)
      == angles_kept(before, serial)
        + if receipt.verdict is :accepted and serial == receipt.report.serial {
          [receipt.report.angle]
        } else {
          []
        }
  }

  claim if knows_each_angle(before) { knows_each_angle(after) }
}

// A stroke takes no fault off file, and one that's accepted with a bad angle is put there.
proof fn flags_after_stroke(before: Tally, after: Tally, report: Report, verdict: Verdict) {
  require after.receipts.values() == before.receipts.values() + [Receipt { report, verdict }]
  require every serial: Serial {
    after.parts.get(serial)?.program == before.parts.get(serial)?.program
      and faults_of(before, serial).is_prefix_of(faults_of(after, serial))
  }

  require if verdict is :accepted and before.parts.get(report.serial) is some(part) {
    is_within(report.angle, target_of(part.program, strokes_made(before, report.serial).size))
      or faults_of(after, report.serial).last()?.report == report
  }

  claim keeps_bad_angles_flagged(before, after)

  prove every serial: Serial {
    strokes_made(after, serial)
      == strokes_made(before, serial)
        + if verdict is :accepted and serial == report.serial { [report] } else { [] }
  }
}

// A reused id makes no stroke, and takes no fault off file.
proof fn same_after_reuse(before: Tally, after: Tally) {
  require identical(after.receipts, before.receipts)
  require every serial: Serial {
    after.parts.get(serial)?.program == before.parts.get(serial)?.program
      and bends_counted(after, serial) == bends_counted(before, serial)
      and faults_of(before, serial).is_prefix_of(faults_of(after, serial))
  }

  claim keeps_bad_angles_flagged(before, after)
  claim if follows_each_program(before) { follows_each_program(after) }
}

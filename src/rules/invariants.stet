// What's true of every tally that the server can reach. These aren't claims on the type, since
// they're false of a tally whose rows are only partly restored.
import ../names { OrderId, Serial }
import ../strokes { Report }
import ../tally { Tally }
import ./terms {
  angles_kept, angles_made, bends_counted, bends_made, faults_of, has_bad_angles_in, hold_place_of,
  is_held, latest_fault_of, rejected_for, reports_received, serials_of, strokes_made,
}

// These are all of them. Tally.new begins with each, and every command and restart keeps each. The
// last three are apart from `is_sound`, since proofs are much slower with them inside it.
pub spec fn keeps_invariants(before: Tally, after: Tally) -> Bool {
  (if is_sound(before) { is_sound(after) })
    and (if follows_each_program(before) { follows_each_program(after) })
    and (if knows_each_angle(before) { knows_each_angle(after) })
    and (if is_sound(before) and knows_each_angle(before) {
      keeps_bad_angles_flagged(before, after)
    })
}

// ## Its counts and its listings agree

pub spec fn is_sound(tally: Tally) -> Bool {
  lists_each_part_once(tally)
    and counts_each_stroke_once(tally)
    and lists_each_rejection_once(tally)
    and numbers_each_fault(tally)
    and lists_each_hold_once(tally)
    and leaves_last_place_free(tally)
}

// An order lists exactly the parts that were added to it, oldest first, and exists from the first.
pub spec fn lists_each_part_once(tally: Tally) -> Bool {
  every order: OrderId {
    is_listing(tally.orders.get(order), serials_of(tally.parts.entry_list(), order))
  }
}

spec fn is_listing(listing: List<Serial>?, serials: [Serial]) -> Bool {
  if listing is some(listed) { listed == serials and listed.size > 0 } else { serials.size == 0 }
}

// A part's count is the number of different stroke ids that were accepted for it.
pub spec fn counts_each_stroke_once(tally: Tally) -> Bool {
  (every id, receipt in tally.receipts { receipt.report.id == id }) and every serial: Serial {
    (tally.parts.get(serial)?.completed else 0) == tally.receipts.values().count(receipt => {
      receipt.verdict is :accepted and receipt.report.serial == serial
    })
  }
}

// A report that was rejected is listed once, with the reason that it was given. No other is listed.
pub spec fn lists_each_rejection_once(tally: Tally) -> Bool {
  (every report: Report {
    tally.rejections.count(rejection => rejection.report == report)
      == if rejected_for(tally, report) is none { 0 } else { 1 }
  })
    and (every rejection in tally.rejections {
      rejected_for(tally, rejection.report) == rejection.reason
    })
    and (every report in tally.reuses { rejected_for(tally, report) is some(:id_reused) })
    and (every _, receipt in tally.receipts { receipt.verdict is not :rejected(:id_reused) })
}

// A part has as many faults on file as its latest one's number says, and they're all its own.
pub spec fn numbers_each_fault(tally: Tally) -> Bool {
  files_faults_by_serial(tally) and every serial: Serial {
    faults_of(tally, serial).size
      == if tally.parts.get(serial) is some(part) { latest_fault_of(part) } else { 0 }
  }
}

pub spec fn files_faults_by_serial(tally: Tally) -> Bool {
  every serial, faults in tally.faults {
    faults.size > 0 and every fault in faults { fault.report.serial == serial }
  }
}

// The holds are exactly the parts that are held, each at its own place in the queue.
pub spec fn lists_each_hold_once(tally: Tally) -> Bool {
  tally.holds.is_valid()
    and (every serial, part in tally.parts {
      if is_held(part) {
        tally.holds.get(hold_place_of(part)) is some(hold) and hold.serial == serial
      }
    })
    and (every entry in tally.holds.entries() {
      tally.parts.get(entry.value.serial) is some(part)
        and is_held(part)
        and hold_place_of(part) == entry.key
        and (entry.value.order, entry.value.part_number) == (part.order, part.part_number)
    })
}

// So a hold that begins now is listed last.
pub spec fn leaves_last_place_free(tally: Tally) -> Bool {
  every _, part in tally.parts {
    if is_held(part) { hold_place_of(part) < reports_received(tally) }
  }
}

// ## It agrees with the strokes that were made

// A part's program begins with the bends that were really made on it, however it came by that
// program. So it's never finished with a bend missing, wrong or out of order.
pub spec fn follows_each_program(tally: Tally) -> Bool {
  opaque
  every serial: Serial { bends_made(tally, serial) == bends_counted(tally, serial) }
}

// The angles that are kept for a part are those of its accepted strokes.
pub spec fn knows_each_angle(tally: Tally) -> Bool {
  opaque
  every serial: Serial { angles_kept(tally, serial) == angles_made(tally, serial) }
}

// Each of a part's angles that its present program doesn't allow is on file as a fault. It's said
// of one part, since it may be false of one that an earlier version reprogrammed.
pub spec fn flags_bad_angles(tally: Tally, serial: Serial) -> Bool {
  opaque
  part = tally.parts.get(serial) else return true
  has_bad_angles_in(faults_of(tally, serial), part.program, strokes_made(tally, serial))
}

pub spec fn keeps_bad_angles_flagged(before: Tally, after: Tally) -> Bool {
  every serial: Serial {
    if flags_bad_angles(before, serial) { flags_bad_angles(after, serial) }
  }
}

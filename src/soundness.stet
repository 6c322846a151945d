// What's true of every tally that the server can reach. It isn't a claim on the type, since it's
// false of a tally whose rows are only partly restored.
part of tally

pub spec fn is_sound(tally: Tally) -> Bool {
  lists_each_part_once(tally)
    and counts_each_stroke_once(tally)
    and lists_each_rejection_once(tally)
    and numbers_each_fault(tally)
    and lists_each_hold_once(tally)
    and leaves_last_place_free(tally)
}

// An order lists exactly the parts that were added to it, oldest first, and exists from the first.
spec fn lists_each_part_once(tally: Tally) -> Bool {
  every order: OrderId {
    is_listing(tally.orders.get(order), serials_of(tally.parts.entry_list(), order))
  }
}

spec fn is_listing(listing: List<Serial>?, serials: [Serial]) -> Bool {
  if listing is some(listed) { listed == serials and listed.size > 0 } else { serials.size == 0 }
}

pub spec fn serials_of(parts: [MapEntry<Serial, Part>], order: OrderId) -> [Serial] {
  parts.filter(entry => entry.value.order == order).map(entry => entry.key)
}

// A part's count is the number of different stroke ids that were accepted for it.
spec fn counts_each_stroke_once(tally: Tally) -> Bool {
  (every id, receipt in tally.receipts { receipt.report.id == id }) and every serial: Serial {
    (tally.parts.get(serial)?.completed else 0) == tally.receipts.values().count(receipt => {
      receipt.verdict is :accepted and receipt.report.serial == serial
    })
  }
}

pub spec fn has_received(tally: Tally, report: Report) -> Bool {
  tally.receipts.get(report.id) is some(first)
    and (first.report == report or tally.reuses.has(report))
}

spec fn reports_received(tally: Tally) -> Int { tally.receipts.size + tally.reuses.size }

// A report that was rejected is listed once, with the reason that it was given. No other is listed.
spec fn lists_each_rejection_once(tally: Tally) -> Bool {
  (every report: Report {
    tally.rejections.count(rejection => rejection.report == report)
      == if rejected_for(tally, report) is none { 0 } else { 1 }
  })
    and (every rejection in tally.rejections {
      rejected_for(tally, rejection.report) == rejection.reason
    })
    and (every report in tally.reuses { rejected_for(tally, report) is some(:id_reused) })
    and (every _, receipt in tally.receipts { receipt.verdict is not :rejected(:id_reused) })
}

spec fn rejected_for(tally: Tally, report: Report) -> Reason? {
  first = tally.receipts.get(report.id) else return none
  if first.report != report {
    return if tally.reuses.has(report) { :id_reused } else { none }
  }

  :rejected(reason) = first.verdict else return none
  reason
}

// A stroke, a scrap, a release or a new program moves no part into or out of an order.
proof fn same_listings(before: [MapEntry<Serial, Part>], after: [MapEntry<Serial, Part>]) {
  require before.size == after.size
  require every i in 0..before.size {
    before[i].key == after[i].key and before[i].value.order == after[i].value.order
  }

  claim every order: OrderId { serials_of(before, order) == serials_of(after, order) }
}

// ## The bends that were made

// A part's program begins with the bends that were really made on it, however it came by that
// program. So it's never finished with a bend missing, wrong or out of order. This is true of every
// tally too, but the proofs are much slower with it inside `is_sound`.
pub spec fn follows_each_program(tally: Tally) -> Bool {
  opaque
  every serial: Serial { bends_made(tally, serial) == bends_counted(tally, serial) }
}

// The strokes that were accepted for a part, oldest first.
pub spec fn strokes_made(tally: Tally, serial: Serial) -> [Report] {
  tally.receipts.values()
    .filter(receipt => receipt.verdict is :accepted and receipt.report.serial == serial)
    .map(receipt => receipt.report)
}

pub spec fn bends_made(tally: Tally, serial: Serial) -> [Bend] {
  strokes_made(tally, serial).map(report => report.bend)
}

spec fn bends_counted(tally: Tally, serial: Serial) -> [Bend] {
  part = tally.parts.get(serial) else return []
  part.program.bends[..part.completed]
}

// An accepted stroke adds the same bend to both sides, and a rejected one adds none.
proof fn follows_after_stroke(before: Tally, after: Tally, report: Report, verdict: Verdict) {
  require after.receipts.values() == before.receipts.values() + [Receipt { report, verdict }]
  require every serial: Serial {
    bends_counted(after, serial)
      == bends_counted(before, serial)
        + if verdict is :accepted and serial == report.serial { [report.bend] } else { [] }
  }

  claim if follows_each_program(before) { follows_each_program(after) }
}

// ## The angles that were made

// The angles that are kept for a part are those of its accepted strokes.
pub spec fn knows_each_angle(tally: Tally) -> Bool {
  opaque
  every serial: Serial { angles_kept(tally, serial) == angles_made(tally, serial) }
}

spec fn angles_kept(tally: Tally, serial: Serial) -> [Angle] {
  position = tally.parts.position(serial) else return []
  tally.angles.get(position) else []
}

spec fn angles_made(tally: Tally, serial: Serial) -> [Angle] {
  strokes_made(tally, serial).map(report => report.angle)
}

// An accepted stroke adds the same angle to both sides, and a rejected one adds none.
proof fn knows_after_stroke(before: Tally, after: Tally, receipt: Receipt) {
  require after.receipts.values() == before.receipts.values() + [receipt]
  require every serial: Serial {
    angles_kept(after, serial)
      == angles_kept(before, serial)
        + if receipt.verdict is :accepted and serial == receipt.report.serial {
          [receipt.report.angle]
        } else {
          []
        }
  }

  claim if knows_each_angle(before) { knows_each_angle(after) }
}

// Each of a part's angles that its present program doesn't allow is on file as a fault. It's said
// of one part, since it may be false of one that an earlier version reprogrammed.
pub spec fn flags_bad_angles(tally: Tally, serial: Serial) -> Bool {
  opaque
  part = tally.parts.get(serial) else return true
  has_bad_angles_in(faults_of(tally, serial), part.program, strokes_made(tally, serial))
}

pub spec fn keeps_bad_angles_flagged(before: Tally, after: Tally) -> Bool {
  every serial: Serial {
    if flags_bad_angles(before, serial) { flags_bad_angles(after, serial) }
  }
}

// A stroke takes no fault off file, and one that's accepted with a bad angle is put there.
proof fn flags_after_stroke(before: Tally, after: Tally, report: Report, verdict: Verdict) {
  require after.receipts.values() == before.receipts.values() + [Receipt { report, verdict }]
  require every serial: Serial {
    after.parts.get(serial)?.program == before.parts.get(serial)?.program
      and faults_of(before, serial).is_prefix_of(faults_of(after, serial))
  }

  require if verdict is :accepted and before.parts.get(report.serial) is some(part) {
    is_within(report.angle, target_of(part.program, strokes_made(before, report.serial).size))
      or faults_of(after, report.serial).last()?.report == report
  }

  claim keeps_bad_angles_flagged(before, after)

  prove every serial: Serial {
    strokes_made(after, serial)
      == strokes_made(before, serial)
        + if verdict is :accepted and serial == report.serial { [report] } else { [] }
  }
}

pub spec fn has_bad_angles_in(faults: [Frozen<Fault>], program: Program, made: [Report]) -> Bool {
  every at, report in made {
    is_within(report.angle, target_of(program, at))
      or any fault in faults { fault.report == report }
  }
}

pub spec fn target_of(program: Program, at: Int) -> Target? {
  targets = program.targets else return none
  targets.value.get(at) else none
}

// Any angle will do for a bend that isn't judged.
pub spec fn is_within(angle: Angle, judged: Target?) -> Bool {
  target = judged else return true
  (aim, tolerance) = (target.angle.units, target.tolerance.units)
  aim - tolerance <= angle.units <= aim + tolerance
}

// ## Faults and holds

pub spec fn latest_fault_of(part: Part) -> Int { part.standing?.latest_fault else 0 }
pub spec fn released_of(part: Part) -> Int { part.standing?.released else 0 }

pub spec fn is_held(part: Part) -> Bool {
  released_of(part) < latest_fault_of(part) and not part.is_scrapped
}

pub spec fn hold_place_of(part: Part) -> Int { part.standing?.hold_place else 0 }

pub spec fn faults_of(tally: Tally, serial: Serial) -> [Frozen<Fault>] {
  tally.faults.get(serial) else []
}

// A part has as many faults on file as its latest one's number says, and they're all its own.
spec fn numbers_each_fault(tally: Tally) -> Bool {
  files_faults_by_serial(tally) and every serial: Serial {
    faults_of(tally, serial).size
      == if tally.parts.get(serial) is some(part) { latest_fault_of(part) } else { 0 }
  }
}

spec fn files_faults_by_serial(tally: Tally) -> Bool {
  every serial, faults in tally.faults {
    faults.size > 0 and every fault in faults { fault.report.serial == serial }
  }
}

// The holds are exactly the parts that are held, each at its own place in the queue.
spec fn lists_each_hold_once(tally: Tally) -> Bool {
  tally.holds.is_valid()
    and (every serial, part in tally.parts {
      if is_held(part) {
        tally.holds.get(hold_place_of(part)) is some(hold) and hold.serial == serial
      }
    })
    and (every entry in tally.holds.entries() {
      tally.parts.get(entry.value.serial) is some(part)
        and is_held(part)
        and hold_place_of(part) == entry.key
        and (entry.value.order, entry.value.part_number) == (part.order, part.part_number)
    })
}

// So a hold that begins now is listed last.
spec fn leaves_last_place_free(tally: Tally) -> Bool {
  every _, part in tally.parts {
    if is_held(part) { hold_place_of(part) < reports_received(tally) }
  }
}

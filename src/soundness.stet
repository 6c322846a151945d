// What's true of every tally that the server can reach. It isn't a claim on the type, since it's
// false of a tally whose rows are only partly restored.
part of tally

pub spec fn is_sound(tally: Tally) -> Bool {
  lists_each_part_once(tally)
    and counts_each_stroke_once(tally)
    and lists_each_rejection_once(tally)
}

// An order lists exactly the parts that were added to it, oldest first, and exists from the first.
spec fn lists_each_part_once(tally: Tally) -> Bool {
  every order: OrderId {
    is_listing(tally.orders.get(order), serials_of(tally.parts.entry_list(), order))
  }
}

spec fn is_listing(listing: List<Serial>?, serials: [Serial]) -> Bool {
  if listing is some(listed) { listed == serials and listed.size > 0 } else { serials.size == 0 }
}

pub spec fn serials_of(parts: [MapEntry<Serial, Part>], order: OrderId) -> [Serial] {
  parts.filter(entry => entry.value.order == order).map(entry => entry.key)
}

// A part's count is the number of different stroke ids that were accepted for it.
spec fn counts_each_stroke_once(tally: Tally) -> Bool {
  (every id, receipt in tally.receipts { receipt.report.id == id }) and every serial: Serial {
    (tally.parts.get(serial)?.completed else 0) == tally.receipts.values().count(receipt => {
      receipt.verdict is :accepted and receipt.report.serial == serial
    })
  }
}

// A report that was rejected is listed once, with the reason that it was given. No other is listed.
spec fn lists_each_rejection_once(tally: Tally) -> Bool {
  (every report: Report {
    tally.rejections.count(rejection => rejection.report == report)
      == if rejected_for(tally, report) is none { 0 } else { 1 }
  })
    and (every rejection in tally.rejections {
      rejected_for(tally, rejection.report) == rejection.reason
    })
    and (every report in tally.reuses { rejected_for(tally, report) is some(:id_reused) })
    and (every _, receipt in tally.receipts { receipt.verdict is not :rejected(:id_reused) })
}

spec fn rejected_for(tally: Tally, report: Report) -> Reason? {
  first = tally.receipts.get(report.id) else return none
  if first.report != report {
    return if tally.reuses.has(report) { :id_reused } else { none }
  }

  :rejected(reason) = first.verdict else return none
  reason
}

// Counting a stroke or scrapping a part moves no part into or out of an order.
proof fn same_listings(before: [MapEntry<Serial, Part>], after: [MapEntry<Serial, Part>]) {
  require before.size == after.size
  require every i in 0..before.size {
    before[i].key == after[i].key and before[i].value.order == after[i].value.order
  }

  claim every order: OrderId { serials_of(before, order) == serials_of(after, order) }
}

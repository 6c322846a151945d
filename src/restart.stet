// Proves that a snapshot loses nothing. The server calls none of this.
part of tally

// What the state machine does across a clean restart, apart from writing and reading the rows.
pub fn restarted(saved: Tally) -> Tally {
  proved require is_sound(saved)

  // The tally is the same as before, so all that's proved of commands holds across restarts too.
  claim result == saved and is_sound(result)

  proof maps_go_by_entries()
  rows = snapshot(saved)
  var loaded = Tally.new()
  for at, row in rows {
    invariant has_parts(loaded, saved, at)
    invariant has_receipts(loaded, saved, at - saved.parts.size)
    invariant has_rejections(loaded, saved, at - saved.parts.size - saved.receipts.size)
    invariant lists_each_part_once(loaded)
    invariant knows_reuses(loaded)

    prove if row is :part(serial, _) {
      at < saved.parts.size and saved.parts.entry_list()[at].key == serial
    }

    prove if row is :part(serial, _) { not loaded.parts.has(serial) }
    loaded.restore(row)
  }

  prove identical(loaded.parts, saved.parts)
  prove identical(loaded.receipts, saved.receipts)
  prove loaded.rejections == saved.rejections
  prove loaded.orders == saved.orders
  proof sound_knows_reuses(saved)
  prove loaded.reuses == saved.reuses
  proof equal_is_sound(saved, loaded)
  loaded
}

fn snapshot(tally: Tally) -> List<Row> {
  claim result
    == tally.parts.entry_list().map(entry => Row.part(entry.key, entry.value))
      + tally.receipts.values().map(receipt => Row.receipt(receipt))
      + tally.rejections.map(rejection => Row.rejection(rejection))

  var rows = List<Row>()
  tally.each_row(row => rows.push(row))
  rows
}

spec fn has_parts(loaded: Tally, saved: Tally, count: Int) -> Bool {
  loaded.parts.entry_list() == saved.parts.entry_list()[..max(0, min(count, saved.parts.size))]
}

spec fn has_receipts(loaded: Tally, saved: Tally, count: Int) -> Bool {
  loaded.receipts.entry_list()
    == saved.receipts.entry_list()[..max(0, min(count, saved.receipts.size))]
}

spec fn has_rejections(loaded: Tally, saved: Tally, count: Int) -> Bool {
  loaded.rejections == saved.rejections[..max(0, min(count, saved.rejections.size))]
}

spec fn knows_reuses(tally: Tally) -> Bool {
  every report: Report {
    tally.reuses.has(report)
      == any listed in tally.rejections { listed.report == report and listed.reason is :id_reused }
  }
}

proof fn sound_knows_reuses(tally: Tally) {
  require lists_each_rejection_once(tally)
  claim knows_reuses(tally)
}

proof fn equal_is_sound(saved: Tally, loaded: Tally) {
  require is_sound(saved), lists_each_part_once(loaded), loaded == saved
  require identical(loaded.parts, saved.parts), identical(loaded.receipts, saved.receipts)
  claim is_sound(loaded)
}

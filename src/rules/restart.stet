// Proves that a snapshot loses nothing. The server calls none of this.
part of tally

// What the state machine does across a clean restart, apart from writing and reading the rows.
pub fn restarted(saved: Tally) -> Tally {
  proved require is_sound(saved) and knows_each_angle(saved)

  // The tally is the same as before, so all that's proved of commands holds across restarts too.
  claim is_same(result, saved) and keeps_invariants(saved, result)

  proof maps_go_by_entries()
  rows = snapshot(saved)
  var loaded = Tally.new()
  for at, row in rows {
    invariant has_parts(loaded, saved, at)
    invariant has_receipts(loaded, saved, at - saved.parts.size)
    invariant has_rejections(loaded, saved, at - saved.parts.size - saved.receipts.size)
    invariant has_faults(
      loaded,
      saved,
      at - saved.parts.size - saved.receipts.size - saved.rejections.size,
    )
    invariant files_faults_by_serial(loaded)
    invariant lists_each_part_once(loaded)
    invariant lists_each_hold_once(loaded)
    invariant knows_reuses(loaded)
    invariant knows_each_angle(loaded)

    prove if row is :part(serial, _) {
      at < saved.parts.size and saved.parts.entry_list()[at].key == serial
    }

    prove if row is :part(serial, _) { not loaded.parts.has(serial) }
    prove not clashes(row, loaded)
    loaded.restore(row)
  }

  prove identical(loaded.parts, saved.parts)
  prove identical(loaded.receipts, saved.receipts)
  prove loaded.rejections == saved.rejections
  prove loaded.orders == saved.orders
  proof sound_knows_reuses(saved)
  prove loaded.reuses == saved.reuses
  proof same_faults(saved, loaded)
  proof same_holds(saved, loaded)
  proof same_angles(saved, loaded)
  proof equal_is_sound(saved, loaded)
  loaded
}

// This is `==`, apart from how the holds happen to be laid out in memory.
spec fn is_same(a: Tally, b: Tally) -> Bool {
  a == Tally { ..b, holds: a.holds } and a.holds.entries() == b.holds.entries()
}

fn snapshot(tally: Tally) -> List<Row> {
  claim result
    == tally.parts.entry_list().map(entry => Row.part(entry.key, entry.value))
      + tally.receipts.values().map(receipt => Row.receipt(receipt))
      + tally.rejections.map(rejection => Row.rejection(rejection))
      + all_faults(tally.faults.entry_list()).map(fault => Row.fault(fault))

  var rows = List<Row>()
  tally.each_row(row => rows.push(row))
  rows
}

spec fn has_parts(loaded: Tally, saved: Tally, count: Int) -> Bool {
  loaded.parts.entry_list() == saved.parts.entry_list()[..max(0, min(count, saved.parts.size))]
}

spec fn has_receipts(loaded: Tally, saved: Tally, count: Int) -> Bool {
  loaded.receipts.entry_list()
    == saved.receipts.entry_list()[..max(0, min(count, saved.receipts.size))]
}

spec fn has_rejections(loaded: Tally, saved: Tally, count: Int) -> Bool {
  loaded.rejections == saved.rejections[..max(0, min(count, saved.rejections.size))]
}

spec fn has_faults(loaded: Tally, saved: Tally, count: Int) -> Bool {
  faults = all_faults(saved.faults.entry_list())
  every serial: Serial {
    faults_of(loaded, serial) == own_faults(faults[..max(0, min(count, faults.size))], serial)
  }
}

spec fn all_faults(files: [MapEntry<Serial, List<Frozen<Fault>>>]) -> [Frozen<Fault>] {
  files.flat_map(file => file.value)
}

spec fn own_faults(faults: [Frozen<Fault>], serial: Serial) -> [Frozen<Fault>] {
  faults.filter(fault => fault.report.serial == serial)
}

spec fn knows_reuses(tally: Tally) -> Bool {
  every report: Report {
    tally.reuses.has(report)
      == any listed in tally.rejections { listed.report == report and listed.reason is :id_reused }
  }
}

proof fn sound_knows_reuses(tally: Tally) {
  require lists_each_rejection_once(tally)
  claim knows_reuses(tally)
}

proof fn same_faults(saved: Tally, loaded: Tally) {
  require files_faults_by_serial(saved), files_faults_by_serial(loaded)
  require has_faults(loaded, saved, all_faults(saved.faults.entry_list()).size)
  claim loaded.faults == saved.faults

  prove every serial: Serial { faults_of(loaded, serial) == faults_of(saved, serial) } by {
    sorts_back(saved, serial, saved.faults.size)
  }
}

// Picking a part's faults out of the first `count` parts' gives back its own, if it's among them.
proof fn sorts_back(tally: Tally, serial: Serial, count: Int) {
  require files_faults_by_serial(tally), 0 <= count <= tally.faults.size
  claim own_faults(all_faults(tally.faults.entry_list()[..count]), serial)
    == if tally.faults.position(serial) is some(at) and at < count {
      faults_of(tally, serial)
    } else {
      []
    }

  if count > 0 { sorts_back(tally, serial, count - 1) }
}

proof fn same_holds(saved: Tally, loaded: Tally) {
  require lists_each_hold_once(saved), lists_each_hold_once(loaded)
  require identical(loaded.parts, saved.parts)
  claim loaded.holds.entries() == saved.holds.entries()

  saved.holds.is_ascending_when_valid()
  loaded.holds.is_ascending_when_valid()
  same_members_sorted(loaded.holds.entries(), saved.holds.entries(), (a, b) => a.key < b.key)
}

proof fn same_angles(saved: Tally, loaded: Tally) {
  require knows_each_angle(saved), knows_each_angle(loaded)
  require identical(loaded.parts, saved.parts), identical(loaded.receipts, saved.receipts)
  claim loaded.angles == saved.angles

  prove every at, entry in saved.parts.entry_list() {
    angles_kept(loaded, entry.key) == angles_kept(saved, entry.key)
      and loaded.angles[at] == saved.angles[at]
  }
}

proof fn equal_is_sound(saved: Tally, loaded: Tally) {
  require is_sound(saved), lists_each_part_once(loaded), is_same(loaded, saved)
  require lists_each_hold_once(loaded)
  require identical(loaded.parts, saved.parts), identical(loaded.receipts, saved.receipts)
  claim is_sound(loaded)
}

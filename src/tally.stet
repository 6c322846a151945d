// All that the server remembers, and the rules for changing it. Nothing here waits or uses a port.
import bytes { Bytes }
import server/state_machine
import ./names { OrderId, PartNumber, Serial }
import ./parts { Part }
import ./programs { Program }

pub type Tally { pub readonly parts: Map<Serial, Part> = Map() }

// The client gets "ERR" and the case's name.
pub type Refusal = unknown_serial | serial_taken

pub fn Tally.new() -> Tally { Tally {} }

// Adding a part again changes nothing, so a client that got no reply can resend.
pub fn Tally.add_part(
  edit self,
  serial: Serial,
  order: OrderId,
  part_number: PartNumber,
  program: Program,
) {
  if @parts.get(serial) is some(part) {
    if part.order != order or part.part_number != part_number { fail Refusal.serial_taken }
    return
  }

  @parts[serial] = Part(order, part_number, program)
}

// ## Snapshots

pub type Row = part(Serial, Part)
pub Row is Bytes

// The tally only grows, so it's saved in rows, which need little memory beside it.
pub Tally is state_machine.InRows {
  Row = Row

  fn each_row(self, save: fn(take Row)) {
    for serial, part in @parts { save(:part(serial, part)) }
  }

  fn restore(edit self, row: Row) {
    match row {
      :part(serial, part) => @parts[serial] = part
    }
  }
}

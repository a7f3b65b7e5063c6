// When tickets are chosen, no team can be credited until the log has ended, as any later event may
// change a ticket's priority or its route. So the time of each handoff is kept until then. The
// route says which teams it was between. Those times also tell how long a ticket was with
// suppliers.

// The ticket at a position was handed off when it had been worked on for this long.
pub data Note { position: u32, worked: u32 }

// The kth ticket's handoffs are in `worked` from `starts[k]` up to `starts[k + 1]`. If no ticket
// has any, both lists are empty.
pub type Timesheet { starts: List<u32> = [], worked: List<u32> = [] }

// Sorts the notes by ticket, and keeps each ticket's in order.
pub fn Timesheet.new(notes: [Note], tickets: Size) -> Timesheet {
  if notes.is_empty() { return Timesheet {} }

  var starts = List.filled(tickets + 1, u32(0)), worked = List.filled(notes.size, u32(0))
  for note in notes { starts[note.position] += 1 }
  for k in 0..tickets { starts[k + 1] += starts[k] }
  for note in reverse notes {
    starts[note.position] -= 1
    worked[starts[note.position]] = note.worked
  }

  Timesheet { starts, worked }
}

// Returns how long a ticket had been worked on at each of its handoffs.
pub inline fn Timesheet.handoffs(self, position: Size) -> [u32] {
  if @starts.is_empty() { @worked } else { @worked[@starts[position]..@starts[position + 1]] }
}

test "each ticket's handoffs read back in order, and no other's" (drawn: List<(u8, u32)>) {
  notes = drawn.map(((pick, worked)) => Note { position: pick % 5, worked })
  timesheet = Timesheet(notes, 5)
  for position in 0..5 {
    expect timesheet.handoffs(position)
      == notes.filter(note => note.position == position).map(note => note.worked)
  }
}

// The time of each of a ticket's handoffs, on its clock of minutes worked. With its route, which
// says between which teams they were, that gives the length of every stay. It's kept for two jobs
// that have to wait until the log has ended:
// - Crediting just the chosen tickets' stays, as any later event may change which those are.
// - Taking the suppliers' stays off a ticket's time, just before it's judged.

// The ticket at a position was handed off when it had been worked on for this long.
pub data Note { position: u32, worked: u32 }

// The kth ticket's times are in `worked` from `starts[k]` up to `starts[k + 1]`. If no ticket
// has any, both lists are empty.
pub type Timesheet { starts: List<u32> = [], worked: List<u32> = [] }

// Sorts the notes by ticket, and keeps each ticket's in order.
pub fn Timesheet.new(notes: [Note], tickets: Size) -> Timesheet {
  if notes.is_empty() { return Timesheet {} }

  var starts = List.filled(tickets + 1, u32(0)), worked = List.filled(notes.size, u32(0))
  for note in notes { starts[note.position] += 1 }
  for k in 0..tickets { starts[k + 1] += starts[k] }
  for note in reverse notes {
    starts[note.position] -= 1
    worked[starts[note.position]] = note.worked
  }

  Timesheet { starts, worked }
}

// Returns how long a ticket had been worked on at each of its handoffs.
pub inline fn Timesheet.handoff_times(self, position: Size) -> [u32] {
  if @starts.is_empty() { @worked } else { @worked[@starts[position]..@starts[position + 1]] }
}

test "each ticket's handoff times read back in order, and no other's" (drawn: List<(u8, u32)>) {
  notes = drawn.map(((pick, worked)) => Note { position: pick % 5, worked })
  timesheet = Timesheet(notes, 5)
  for position in 0..5 {
    expect timesheet.handoff_times(position)
      == notes.filter(note => note.position == position).map(note => note.worked)
  }
}

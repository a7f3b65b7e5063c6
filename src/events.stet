// The log's events once they're parsed, a column for each field.
import ./clock { Kind, Minute }
import ./lines { Priority }
import ./teams { Team }

// An action whose team has been numbered. It's `no_team` if the action names none.
pub data Change { team: Team, kind: Kind, priority: Priority? }

// The most events that are passed on at once. They and their text fit in the nearest cache.
pub const batch_size = 256

pub data Events { tickets: [Int], minutes: [Minute], changes: [Change] }
  where minutes.size == tickets.size and changes.size == tickets.size

pub inline fn Events.slice(self, from: Size, to: Size) -> Events {
  Events { tickets: @tickets[from..to], minutes: @minutes[from..to], changes: @changes[from..to] }
}

// The log's events once they're parsed, a column for each field.
import ./clock { Kind, Minute }
import ./lines { Priority }
import ./teams { Team, no_team }

// For each kind of event, there's one effect that sets each priority and one that sets none.
const effects_per_kind = Priority.all.size + 1
pub const effect_count = Kind.all.size * effects_per_kind

// A kind and a priority as one number, for looking them up together.
pub type Effect = u16 where it < effect_count

pub inline fn kind_of(effect: Effect) -> Kind { Kind.all[Int(effect) / effects_per_kind] }

pub inline fn priority_of(effect: Effect) -> Priority? {
  Priority.all.get(Int(effect) % effects_per_kind)
}

// An action whose team has been numbered. It's `no_team` if the action names none. Its
// event is in the period unless there's one to choose tickets by, and its date is outside that.
pub data Change { team: Team, effect: Effect, is_in_period: Bool = true }
  where (team != no_team) == (kind_of(effect) is :open | :assign),
    (priority_of(effect) is not none) == (kind_of(effect) is :open | :priority)

pub fn Change.new(kind: Kind, team: Team, priority: Priority?) -> Change {
  claim result.team == team
    and kind_of(result.effect) == kind
    and priority_of(result.effect) == priority

  place = if priority is some(given) { Int(given) } else { Priority.all.size }
  Change { team, effect: Effect(Int(kind) * effects_per_kind + place) }
}

pub inline fn Change.is_open(self) -> Bool {
  claim result == (kind_of(@effect) == :open)

  @effect < effects_per_kind
}

pub inline fn Change.kind(self) -> Kind { kind_of(@effect) }
pub inline fn Change.priority(self) -> Priority? { priority_of(@effect) }

pub type TicketNumber = Int where it >= 0

pub data Event { ticket: TicketNumber, at: Minute, change: Change }

// The most events that are passed on at once. They and their text fit in the nearest cache.
pub const batch_size = 1024

pub data Events { tickets: [TicketNumber], minutes: [Minute], changes: [Change] }
  where minutes.size == tickets.size and changes.size == tickets.size

pub spec fn Events.list(self) -> [Event] {
  claim result.size == @tickets.size
  claim every k, event in result {
    event == Event { ticket: @tickets[k], at: @minutes[k], change: @changes[k] }
  }

  range_list(0, @tickets.size)
    .map(k => Event { ticket: @tickets[k], at: @minutes[k], change: @changes[k] })
}

pub inline fn Events.slice(self, from: Size, to: Size) -> Events {
  Events { tickets: @tickets[from..to], minutes: @minutes[from..to], changes: @changes[from..to] }
}

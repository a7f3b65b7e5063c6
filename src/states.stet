// A ticket's status and priority as one small number, so that one lookup says all that an event
// does.
import ./clock { Status }
import ./events { Effect, effect_count }
import ./lines { Priority }

// The state of a ticket whose team is known, and whose `open` is about to be applied.
pub const unopened = Status.all.size * Priority.all.size

// The states from this one on are closed.
pub const first_closed = Int(Status.closed) * Priority.all.size

// A state fits in four bits, with a few values to spare.
pub type State = u8 where it < 16

pub inline fn state_of(status: Status, priority: Priority) -> State {
  claim result != unopened and status_in(result) == status and priority_in(result) == priority

  State(Int(status) * Priority.all.size + Int(priority))
}

pub inline fn status_in(state: State) -> Status {
  Status.all.get(Int(state) / Priority.all.size) else :closed
}

pub inline fn priority_in(state: State) -> Priority { Priority.all[Int(state) % Priority.all.size] }

// `step` is for the ticket's meter. `working` has every bit set if the ticket is being worked on
// afterward, and otherwise none. `assigns` says that it may be going to another team.
pub data Transition { step: u64, working: u32, state: State, assigns: Bool }

pub inline fn transition(state: State, effect: Effect) -> read Transition {
  claim if state <= unopened { result == work_out(state, effect) }

  transitions[effect][state]
}

// A row is padded to a power of two.
const transitions: [[Transition; 16]; effect_count] = tabulate_transitions()

fn tabulate_transitions() -> [[Transition; 16]; effect_count] {
  var rows = [[Transition { step: 0, working: 0, state: 0, assigns: false }; 16]; effect_count]
  for effect in 0..effect_count {
    for state in 0..=unopened { rows[effect][state] = work_out(State(state), Effect(effect)) }
  }

  rows
}

pub fn work_out(state: State, effect: Effect) -> Transition {
  (from, kind) = (status_in(state), events.kind_of(effect))
  to = clock.next_status(from, kind)
  Transition {
    step: clock.meter_step(from, to),
    working: clock.working_mask(to),
    state: state_of(to, events.priority_of(effect) else priority_in(state)),
    assigns: state != unopened and kind is :open | :assign,
  }
}

// A ticket's deadline doesn't run while an outside supplier has it. Until the log ends, a supplier
// is a team like any other, and so it keeps its stays and their minutes. Those are taken off a
// ticket's worked time just before it's judged.
import ./choice
import ./clock { Clock }
import ./routes { Route, Routes }

// Says whether each team is a supplier.
pub data Suppliers { teams: List<Bool> }

// A Team is a position in `names`.
pub fn Suppliers.named(given: [Text], names: [Text]) -> Suppliers {
  Suppliers { teams: choice.mark_teams(given, names) }
}

// Moves the suppliers' stays from a clock's worked time to its waited time. Each of the `handoffs`
// is when a stay ended, in worked time, so none of a stay's minutes is the customer's as well.
pub fn Suppliers.pause(self, clock: Clock, route: Route, book: Routes, handoffs: [u32]) -> Clock {
  require book.length(route) == handoffs.size + 1

  var paused: u32 = 0, began: u32 = 0
  for k in 0..handoffs.size + 1 {
    ended = handoffs.get(k) else clock.worked
    minutes = ended - began
    if @teams[book.team(route, k)] { paused += minutes }
    began = ended
  }

  Clock { ..clock, worked: clock.worked - paused, waited: clock.waited + paused }
}

test "a supplier's stays are paused, whether first, last or between others" {
  suppliers = Suppliers.named(["Acme"], ["", "Desk", "Acme"])
  var book = Routes(), route = routes.no_route
  for team in [2, 1, 2, 1, 2] { route = book.extend(route, u32(team)) }
  clock = Clock { status: :working, now: 100, worked: 31, waited: 40 }
  expect suppliers.pause(clock, route, book, [1, 3, 7, 15])
    == Clock { ..clock, worked: 2 + 8, waited: 40 + 1 + 4 + 16 }
}

// What a run is asked, and what follows from that. The readers and the census both go by one
// request, so what's kept of the log is always what's needed at its end.
import zone { Zone }
import ./calendar { Calendar }
import ./census { Question }
import ./choice { Choice }
import ./deadlines { Limits }
import ./period { Period }
import ./suppliers { Suppliers }

// Every setting that can change an answer. `zone` is the calendar's. Teams are given by name, since
// they have no numbers until the log has been read.
pub data Request {
  calendar: Calendar,
  zone: Zone,
  limits: Limits,
  late_count: Size,
  wants_tables: Bool,
  choice: Choice? = none,
  suppliers: List<Text> = [],
}

// What's kept while the log is read, besides each ticket's clock, priority and route. Each of these
// costs time or memory, so it's only kept if it's needed.
pub data Keeping {
  // Each stay's minutes are added to the totals as it ends.
  credits_teams: Bool,
  // The time of each handoff is kept until the log ends.
  keeps_timesheet: Bool,
  // If there's one, each ticket remembers whether it was opened in it.
  period: Period?,
}

pub fn Request.keeping(self) -> Keeping {
  // The tables need every stay's minutes. With a choice, it isn't known until the log ends which
  // tickets count, so their stays are credited then, from the timesheet.
  credits_teams = @wants_tables and @choice is none
  credits_at_the_end = @wants_tables and @choice is not none

  // Suppliers' stays are found in the timesheet too, even for the late list alone.
  keeps_timesheet = credits_at_the_end or not @suppliers.is_empty()
  Keeping { credits_teams, keeps_timesheet, period: @choice?.period(@zone) }
}

spec fn Keeping.is_enough_for(self, question: Question) -> Bool {
  has_stays = if question.sieve is none { @credits_teams } else { @keeps_timesheet }
  (has_stays or not question.wants_tables) and (@keeps_timesheet or question.suppliers is none)
}

// Looks up its teams among the log's `names`, and fails if one isn't there.
pub fn Request.question(self, names: [Text]) -> Question {
  claim if succeeds { @keeping().is_enough_for(result) }

  // The sieve is made first, so that an unknown `--team` is named ahead of an unknown supplier.
  sieve = if @choice is some(choice) { choice.sieve(names) } else { none }
  suppliers = if @suppliers.is_empty() { none } else { Suppliers.named(@suppliers, names) }
  Question {
    limits: @limits,
    late_count: @late_count,
    wants_tables: @wants_tables,
    sieve,
    suppliers,
  }
}

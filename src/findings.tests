import random
import ./clock { Kind }
import ./helpers { summary_of }
import ./ledger { Ledger }
import ./made_up
import /test/model { Entry, Few, Step }
import ./summary { Earlier, Sizes }

fn analyze(chunks: [Text], top: Size, follows: Bool) -> Findings {
  request = made_up.request_for(model.friday_night(), top)
  var ledger = Ledger(request)
  sizes = Sizes { window: 128, warm_up: 0, round: 100 }
  for batch in chunks.chunks(3) {
    // Each chunk guesses which tickets are new, and one that may be wrong is summarized again.
    earlier: Earlier = if follows { :at_least(ledger.highest) } else { :unordered }
    joined = ledger.join(batch.map(chunk => summary_of(chunk, request, earlier, sizes)))
    for chunk in batch[joined..] {
      expect ledger.join([summary_of(chunk, request, :highest(ledger.highest), sizes)]) == 1
    }
  }

  Findings.of(ledger.finish(), top)
}

// Bit k of `cuts` cuts the log before every 64th line from line k on.
fn cut(entries: [Entry], cuts: u64) -> List<Text> {
  var chunks: List<Text> = [""]
  for k, entry in entries {
    if (cuts >> (k % 64)) & 1 == 1 { chunks.push("") }
    chunks[chunks.size - 1].add(entry.line(model.friday_night()))
  }

  chunks
}

test "any history, cut anywhere, gives the model's findings" (
  steps: List<Step>,
  cuts: u64,
  top: Few,
  follows: Bool,
) {
  entries = model.entries_of(steps)
  found = analyze(cut(entries, cuts), 2 * top, follows)
  expect found == model.analyze(entries, model.friday_night(), 2 * top)
  expect found.teams.sum(team => team.minutes) == found.counts.unpaused
}

// Generated lists are too short for tickets to share a shard, or for the tables to grow. With
// 400 teams, some have numbers that are too large for a short route.
test "a busy log that crosses a weekend gives the model's findings" {
  team_count = each(5, 400)
  var rng = random.new(1), entries = List<Entry>()
  for k in 0..6000 {
    kind = if k < 1500 and rng.below(8) > 0 { Kind.open } else { Kind.all[rng.below(7)] }
    entries.push(Entry {
      minute: k / 200 + (if k < 4000 { 0 } else { 2 * 24 * 60 }),
      ticket: rng.below(800),
      kind,
      team: "Team {rng.below(team_count)}",
      priority: rng.below(4),
    })
  }

  expected = model.analyze(entries, model.friday_night(), 1000)
  for cuts in [u64(0), 1] {
    expect analyze(cut(entries, cuts), 1000, follows: true) == expected
  }
}

// Most events here are a young ticket's, and the rest reach back past the window.
test "a log whose numbers rise gives the model's findings" {
  (team_count, gap) = each((5, 1), (400, 1000))
  var rng = random.new(2), entries = List<Entry>(), opened = 0
  for k in 0..5000 {
    is_new = k == 0 or rng.below(8) == 0
    opened += Int(is_new)
    age = if is_new {
      0
    } else {
      rng.below(min(opened, if rng.below(10) == 0 { opened } else { 4 }))
    }

    entries.push(Entry {
      minute: k / 200 + (if k < 4000 { 0 } else { 2 * 24 * 60 }),
      ticket: (opened - age) * gap,
      kind: if is_new {
        :open
      } else if rng.below(2) == 0 {
        :assign
      } else {
        Kind.all[rng.below(7)]
      },
      team: "Team {rng.below(team_count)}",
      priority: rng.below(4),
    })
  }

  expected = model.analyze(entries, model.friday_night(), 1000)
  for size in [100, 1700, 5000] {
    chunks = entries.chunks(size)
      .map(chunk => chunk.map(entry => entry.line(model.friday_night())).join(""))
    expect analyze(chunks, 1000, follows: true) == expected
  }
}

test "an empty log has no findings" {
  expect analyze([""], 10, follows: true) == model.analyze([], model.friday_night(), 10)
}

test "a loop is a team that comes twice" (path: List<Few>) {
  teams = path.map(team => Team(team))
  var survey = Survey(4, 1), returns = 0
  for _ in 0..2 {
    survey.add(teams, Tally { tickets: 1 }, ["A", "B", "C", "D"])
  }

  survey.returns.for_each((_, _, count) => { returns += count })
  expect returns == 2 * (teams.size - Set.of(teams).size)
  expect survey.looped == if returns > 0 { 2 } else { 0 }
}

// Only a log with millions of tickets has enough bins for a second survey.
test "two surveys add up to one of all their routes" (
  paths: List<(List<Few>, u8, Bool)>,
  top: Few,
) {
  names: List<Text> = ["", "A", "B", "C", "D"]
  var whole = Survey(5, top), halves = [Survey(5, top), Survey(5, top)]
  for k, (path, tickets, half) in paths {
    teams = path.map(team => Team(team + 1))
    tally = Tally { tickets: 1 + Int(tickets), unpaused: k, late: tickets }
    whole.add(teams, tally, names)
    halves[Int(half)].add(teams, tally, names)
  }

  var joined = copy halves[0]
  joined.absorb(halves[1])
  expect (joined.all, joined.looped) == (whole.all, whole.looped)
  expect joined.stays == whole.stays and joined.returns == whole.returns
  expect joined.routes.into_sorted(is_commoner) == whole.routes.into_sorted(is_commoner)
  expect joined.loops.into_sorted(is_commoner) == whole.loops.into_sorted(is_commoner)
}

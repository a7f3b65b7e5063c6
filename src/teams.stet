// Gives each team a number that all threads share, so that what one thread says about a team needs
// no translating for another. The numbers can differ from run to run, so no ranking may use them.

pub type Team = u32

pub const no_team: Team = 0

// The team that a ticket came from, or `no_team` if it's new, and the one that it went to.
pub type Handoff = (Team, Team)

// A team's number is the position of its name. No team has the empty name that comes first.
pub type Roster { numbers: Map<Text, Team> = Map.of_pairs([("", no_team)]) }

pub fn Roster.number(edit self, name: Str) -> Team {
  @numbers.get_or_insert(name, Team(@numbers.size))
}

pub fn Roster.names(self) -> List<Text> { @numbers.keys() }

// A name that was given as an option, and that no line of the log has.
pub data UnknownTeam { name: Text }

// Says whether each of the log's `names` is among those given. The empty name stands for no team.
pub fn mark_teams(given: [Text], names: [Text]) -> List<Bool> {
  if given.first_where(name => name.is_empty() or not names.has(name)) is some(name) {
    fail UnknownTeam { name }
  }

  names.map(name => given.has(name))
}

// How a name is printed: in quotes if it could pass for a handoff, a spreadsheet's formula or one
// of the report's labels. No name has a quote of its own. Rankings go by the name itself, so this
// is the last thing done to it.
pub fn printed(name: Str) -> Text {
  if name.has('>') or name.get(0) is some('=' | '+' | '-' | '@' | '(') {
    quoted(name)
  } else {
    name
  }
}

// How a name is printed in a list that's joined by "or".
pub fn printed_as_alternative(name: Str) -> Text {
  if name.split(' ').has("or") { quoted(name) } else { printed(name) }
}

fn quoted(name: Str) -> Text { "\"{name}\"" }

pub locked port Teams = Roster { number, names }

default Teams = Roster {}

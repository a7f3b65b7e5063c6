test "a line has a time, a ticket and an action" {
  expected = Line { at: 86_461, ticket: 42, action: "wait,,".bytes }
  expect parse_line("1970-01-02T00:01:01Z,42,wait,,") == expected
  expect parse_line("1970-01-02T00:01:01Z,0042,wait,,\r") == expected
  expect parse_line("9999-12-31T23:59:59Z,9223372036854775807,wait,,")?.at == 253_402_300_799
}

test "blank lines and headers are skipped" {
  expect parse_line(each("", "\r", header, "\u{feff}time,ticket,event,team,priority\r")) is none
}

test "a time has to exist, and be in the one form" {
  text = each(
    "1969-12-31T23:59:59Z",
    "2023-02-29T09:00:00Z",
    "2024-03-04T24:00:00Z",
    "2024-03-04T09:60:00Z",
    "2024-03-04T09:00:60Z",
    "2024-03-04T+9:00:00Z",
    "2024-03-04 09:00:00Z",
    "2024-03-04T09:00:00",
    "2024-03-04T09:00:00+01:00",
    "",
  )
  expect parse_line("{text},1,wait,,") fails :time
}

test "a ticket is a number" {
  ticket = each("", "-1", "+1", "INC1", "1 ", "9223372036854775808")
  expect parse_line("2024-03-04T09:00:00Z,{ticket},wait,,") fails :ticket
}

test "each event takes its own columns" {
  expect parse_action("open,Réseau Nord,P2")
    == Action { kind: :open, team: "Réseau Nord", priority: :p2 }
  expect parse_action("assign,Desk,") == Action { kind: :assign, team: "Desk", priority: none }
  expect parse_action("priority,,P4") == Action { kind: :priority, team: none, priority: :p4 }
  expect parse_action("reopen,,") == Action { kind: :reopen, team: none, priority: none }
  expect parse_action("open,,P1") fails :team
  expect parse_action("open,Desk,") fails :priority
  expect parse_action("priority,,P5") fails :priority
  expect parse_action("close,Desk,") fails :unexpected_team
  expect parse_action("assign,Desk,P1") fails :unexpected_priority
  expect parse_action("escalate,,") fails :event
}

test "a line that's cut short or has too many columns is refused" {
  expect parse_line("2024-03-04T09:00:00Z,12") fails :columns
  expect parse_action(each("assign,Netw", "assign,Desk,North,")) fails :columns
}

test "a team's name has to be safe to print" {
  expect parse_action("assign,{each(" Desk", "Desk ", `"Desk"`, "De\u{1b}sk")},") fails :team
  expect parse_action(concat(["assign,", [0xff], ","])) fails :team
}

test "a team's name can't be padded with any kind of space, but may have one inside it" {
  space = each("\u{a0}", "\u{2003}", "\u{202f}", "\u{3000}")
  expect parse_action("assign,{each("Desk{space}", "{space}Desk", "{space}")},") fails :team
  expect parse_action("assign,Help{space}Desk,").team == "Help{space}Desk"
}

// These two are README.md's lists.
fn is_never_in_a_name(code: u32) -> Bool {
  code is 0x22 | 0x2c | 0..=0x1f | 0x7f..=0x9f | 0x2028 | 0x2029 | 0x202a..=0x202e | 0x2066..=0x2069
    | 0x10_fe80..=0x10_feff
}

fn is_a_space(code: u32) -> Bool {
  code is 0x20 | 0xa0 | 0x1680 | 0x2000..=0x200a | 0x202f | 0x205f | 0x3000
}

fn is_taken_whole(name: Str) -> Bool {
  action = parse_action("assign,{name},") catch _ { return false }
  expect action.team == name
  true
}

test "every character is taken in a name, byte for byte, unless README.md rules it out there" {
  var wrong = List<Text>()
  for code in u32(0)..=0x10_ffff {
    c = Char.of(code) else continue
    inside = not is_never_in_a_name(code)
    at_an_end = inside and not is_a_space(code)
    found = (is_taken_whole("{c}A"), is_taken_whole("A{c}B"), is_taken_whole("B{c}"))
    if found != (at_an_end, inside, at_an_end) { wrong.push(code.hex(4)) }
  }

  expect wrong == []
}

test "every time reads back as it's written" (at: Second) {
  expect parse_time(format_time(at)) == at
}

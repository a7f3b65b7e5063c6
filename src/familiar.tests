import ./helpers { always_open }

fn assign_to(team: Int) -> Change { Change(:assign, u32(team + 1), none) }

// Returns the line's event if it's recognized.
fn Familiar.recognize(edit self, line: [u8]) -> (Int, Minute, Change)? {
  text = concat([line, "\n", " ".repeat(reach)])
  var batch = Batch()
  if @read(text, 0, batch.find_lines(text), edit batch) == 0 { return none }
  (batch.tickets[0], batch.minutes[0], batch.changes[0])
}

test "a line like one that was learned is recognized" {
  var familiar = Familiar()
  familiar.learn("1970-01-01T00:01:05Z,7,assign,Desk,", 65, assign_to(3), always_open())
  line = "1970-01-01T00:02:59Z,12345,assign,Desk,"
  expect familiar.recognize(line) == (12_345, 2, assign_to(3))
  expect familiar.last_time() == 179
  expect familiar.recognize(line.replace("Desk", "Apps")) is none
  expect familiar.recognize(line.replace("T00", "T01")) is none
  expect familiar.recognize(line.replace(":59", ":58")) is none
}

test "actions that want the same slot are told apart" {
  calendar = always_open()
  lines = List.filled_by(2000, k => "1970-01-01T00:00:00Z,7,assign,Team {k * k},")
  var familiar = Familiar()
  for k, line in lines { familiar.learn(line, 0, assign_to(k), calendar) }
  expect familiar.keys[1..].any(key => familiar.keys[familiar.slots[slot_of(key)]] != key)
  for k, line in lines { expect familiar.recognize(line) == (7, 0, assign_to(k)) }
}

test "a ticket is read as the library reads it, whatever byte is in it" (
  number: u64,
  at: u8,
  byte: u8?,
) {
  var digits = copy "{number}".bytes
  if byte is some(other) { digits[Int(at) % digits.size] = other }
  var familiar = Familiar()
  familiar.learn("1970-01-01T00:00:00Z,7,assign,Desk,", 0, assign_to(1), always_open())
  found = familiar.recognize(concat(["1970-01-01T00:00:00Z,", digits, ",assign,Desk,"]))
  expect found.map(event => event.0) == digits.parse_digits(10)
}

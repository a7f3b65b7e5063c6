import ./helpers { plain_request, summary_of }

fn log_for(plan: Plan) -> List<u8> {
  var log = List<u8>()
  write(plan, piece => log.extend(piece))
  log
}

test "a sample is a valid log that opens every ticket" (tickets: u8, seed: Int) {
  log = log_for(Plan { tickets, years: 1, seed })
  expect summary_of(log, plain_request()).outline.bad_line is none
  expect log.find_all_bytes(",open,").size == tickets
}

test "the seed decides the log" {
  expect log_for(Plan { tickets: 20 }) == log_for(Plan { tickets: 20 })
  expect log_for(Plan { tickets: 20 }) != log_for(Plan { tickets: 20, seed: 2 })
}

test "work stops for the weekend" {
  expect after_working(first_monday + 4 * day + 16 * hour, 2 * hour)
    == first_monday + 7 * day + 10 * hour
}

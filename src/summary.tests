import ./helpers { log_of, plain_request, summary_of }
import ./teams { Teams }

fn only_part(events: [Str]) -> Part {
  summary = summary_of(log_of(events), plain_request())
  [part] = summary.rounds.flatten().filter(part => not part.pieces.is_empty())
    else panic("expected one shard")
  part
}

test "a piece from the middle of a history has an answer for each status" {
  part = only_part([
    "00:10,7,priority,,P1", "00:13,7,resume,,", "00:20,7,assign,Network,", "00:21,7,wait,,",
  ])
  span = Span {
    first: 10,
    last: 21,
    status: [:waiting, :waiting, :closed],
    worked: [11, 8, 0],
    waited: [0, 3, 0],
  }

  expect part.pieces
    == [Piece { ticket: 7, span, priority: :p1, starts_with_open: false, starts_in_period: true }]
  expect part.assignments
    == [Assignment { piece: 0, team: Teams.number("Network"), worked: [10, 7, 0] }]
}

test "a piece keeps its last priority" {
  part = only_part(["00:10,7,open,Desk,P3", "00:11,7,priority,,P2", "00:12,7,close,,"])
  expect part.pieces is [Piece { priority: some(:p2), starts_with_open: true, .. }]
}

test "tickets with regular numbers are spread over the shards" {
  stride = each(1, 64, 1000, 1 << 32)
  var sizes = [0; shard_count]
  for n in 0..100 * shard_count { sizes[shard_of(n * stride)] += 1 }
  expect sizes.all(size => 50 <= size <= 150)
}

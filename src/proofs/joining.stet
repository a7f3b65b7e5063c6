// What a part's assignments do to a shard's tickets, one at a time.
part of shard

// The stays of the kth piece's ticket after some assignments.
spec fn Shard.stays_after(
  self,
  part: Part,
  positions: [u32],
  k: Int,
  assignments: [Assignment],
) -> Stays {
  if not (@are_positions(positions, part.pieces)
      and 0 <= k < positions.size
      and @tickets[positions[k]].is_whole) {
    return Stays {}
  }

  life = @life(positions[k])
  assigned(life.stays, life.at(part.pieces[k].span.first).clock, k, assignments)
}

// The minutes of one handoff's stays that those assignments end.
spec fn Shard.ended_minutes(
  self,
  part: Part,
  positions: [u32],
  assignments: [Assignment],
  pair: Handoff,
) -> Int {
  range_list(0, positions.size)
    .sum(k => @stays_after(part, positions, k, assignments).ended_minutes(pair))
}

proof fn one_more_assignment(shard: Shard, part: Part, positions: [u32], done: Int) {
  require shard.are_positions(positions, part.pieces), 0 <= done < part.assignments.size

  spec (before, after) = (part.assignments[..done], part.assignments[..done + 1])
  spec piece = part.assignments[done].piece
  claim every k in 0..positions.size {
    k == piece
      or shard.stays_after(part, positions, k, after)
        == shard.stays_after(part, positions, k, before)
  }

  claim every pair: Handoff {
    shard.ended_minutes(part, positions, after, pair)
        - shard.ended_minutes(part, positions, before, pair)
      == shard.stays_after(part, positions, piece, after).ended_minutes(pair)
        - shard.stays_after(part, positions, piece, before).ended_minutes(pair)
  } by {
    sum_differs_at(
      range_list(0, positions.size),
      piece,
      k => shard.stays_after(part, positions, k, after).ended_minutes(pair),
      k => shard.stays_after(part, positions, k, before).ended_minutes(pair),
    )
  }
}

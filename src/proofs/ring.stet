// Where the window's tickets are in its ring.
part of window

// Says that the tickets go round the ring in rising order, and that every other place is vacant.
spec fn is_laid_out(ring: [Live], shelved: Int, opened: Int, highest: Int) -> Bool {
  ring.size.is_power_of_two()
    and 0 <= shelved <= opened <= shelved + ring.size
    and every position, live in ring {
      if shelved + turn_of(position, shelved, ring.size) >= opened {
        live.number < 0
      } else {
        0 <= live.number <= highest and every other in 0..ring.size {
          turn_of(other, shelved, ring.size) >= turn_of(position, shelved, ring.size)
            or ring[other].number < live.number
        }
      }
    }
}

// How many places a position comes after the oldest ticket's.
spec fn turn_of(position: Int, shelved: Int, size: Int) -> Int {
  oldest = position_of(shelved, size)
  if position >= oldest { position - oldest } else { position + size - oldest }
}

spec fn position_of(nth: Int, size: Int) -> Int {
  claim size <= 0 or 0 <= result < size

  if size > 0 and nth >= 0 { nth % size } else { 0 }
}

proof fn positions_go_round(shelved: Int, nth: Int, size: Int) {
  require size.is_power_of_two(), 0 <= shelved <= nth <= shelved + size, nth <= Int.max_value()

  spec unwrapped = position_of(shelved, size) + nth - shelved
  claim nth & (size - 1) == position_of(nth, size)
  claim position_of(nth, size) == if unwrapped < size { unwrapped } else { unwrapped - size }
}

spec fn only_clocks_differ(ring: [Live], before: [Live]) -> Bool {
  ring.size == before.size and every position, live in ring {
    live == Live { ..before[position], meter: live.meter, state: live.state }
  }
}

spec fn only_stays_differ(ring: [Live], before: [Live]) -> Bool {
  ring.size == before.size and every position, live in ring {
    live == Live { ..before[position], route: live.route, credited: live.credited }
  }
}

spec fn is_vacated(before: [Live], after: [Live], from: Int, to: Int) -> Bool {
  after.size == before.size and every position, live in after {
    if from <= position < to { live.number < 0 } else { live == before[position] }
  }
}

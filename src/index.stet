// A hash table that finds items in a list which its caller keeps. It differs from a Map in that a
// slot can be prefetched, and that one hash picks both a shard and a slot.

const empty: u64 = 0

// 2^64 divided by the golden ratio, as in Fibonacci hashing. Multiplying by it spreads keys that
// differ by a regular step evenly over the product's high bits. It's odd, so no two products are
// equal.
pub const golden_factor: u64 = 0x9e37_79b9_7f4a_7c15

// A slot has 32 bits of a hash above the item's position plus one. So the table grows without
// reading any item, and a search rarely reads one that it isn't looking for. For the
// proofs, `hashes` has each item's hash.
pub type Index { slots: List<u64>, size: u32, pub readonly hashes: ProofOnly<List<u64>> }
  where slots.size > 0
  claim @hashes.size == @size and are_reachable(@slots)
  claim every position, each in @hashes { @slots.has(slot_for(tag_of(each), u32(position + 1))) }
  claim every slot in @slots { slot == empty or 0 < u32.wrap(slot) <= @size }

inline fn slot_for(tag: u64, count: u32) -> u64 { (tag <<% 32) | u64(count) }

// Says that a search gets to each item before it meets an empty slot.
spec fn are_reachable(slots: [u64]) -> Bool {
  slots.size.is_power_of_two() and every at, slot in slots {
    slot == empty or is_full(slots, home_of(slot >> 32, slots.size), at)
  }
}

// The slots go round in a circle.
spec fn is_full(slots: [u64], from: Int, to: Int) -> Bool {
  every at, slot in slots {
    slot != empty or not (if from <= to { from <= at < to } else { from <= at or at < to })
  }
}

// It grows as needed. Starting with spare slots makes collisions, and so mispredicted branches,
// rare.
pub fn Index.new(min_slots: Size = 16) -> Index {
  claim result.hashes.is_empty()

  var slot_count = 16
  while slot_count < min_slots { slot_count *= 2 }

  Index { slots: List.filled(slot_count, empty), size: 0, hashes: proof_only([]) }
}

// Mixes a key so that each of its bits affects both ends of the result.
pub inline fn hash(key: u64) -> u64 {
  mixed = (key *% golden_factor) ^ key.mul_high(golden_factor)
  (mixed ^ (mixed >> 32)) *% golden_factor
}

// Returns the position of the item with this hash that `is_match` accepts. If there's none it
// returns the next unused position, and the caller has to push the item onto its list.
pub inline fn Index.find_or_add(edit self, hash: u64, is_match: fn(u32) -> Bool) -> u32 {
  claim if result < old @hashes.size {
    is_match(result) and @hashes == old @hashes
  } else {
    result == old @hashes.size
      and @hashes == old @hashes + [hash]
      and every position in 0..result { @hashes[position] != hash or not is_match(u32(position)) }
  }

  tag = tag_of(hash)
  at = @search(tag, is_match)
  if @slots[at] != empty { return position_in(@slots[at]) }

  @size += 1
  @slots[at] = slot_for(tag, @size)
  @hashes = proof_only(@hashes + [hash])
  if @size > @slots.size / 2 { @grow() }
  @size - 1
}

pub inline fn Index.prefetch(self, hash: u64) {
  @slots.prefetch(home_of(tag_of(hash), @slots.size))
}

// Returns the position in a hash's first slot, which is usually its item's if it has one, or -1.
pub inline fn Index.guess(self, hash: u64) -> Int {
  Int(u32.wrap(@slots[home_of(tag_of(hash), @slots.size)])) - 1
}

// Returns the slot that has the item, or else the empty one where it belongs.
inline fn Index.search(self, tag: u64, is_match: fn(u32) -> Bool) -> Int {
  claim 0 <= result < @slots.size and is_full(@slots, home_of(tag, @slots.size), result)
  claim if @slots[result] != empty {
    is_match(position_in(@slots[result]))
  } else {
    every slot in @slots {
      slot == empty or slot >> 32 != tag or not is_match(position_in(slot))
    }
  }

  var at = home_of(tag, @slots.size)
  spec home = at
  loop {
    invariant 0 <= at < @slots.size and is_full(@slots, home, at)
    invariant every k, slot in @slots {
      not (if home <= at { home <= k < at } else { home <= k or k < at })
        or slot >> 32 != tag
        or not is_match(position_in(slot))
    }

    slot = @slots[at]
    if slot == empty or (slot >> 32 == tag and is_match(position_in(slot))) { return at }
    at = (at + 1) & (@slots.size - 1)
  }
}

fn Index.grow(edit self) {
  claim @hashes == old @hashes

  var larger = List.filled(2 * @slots.size, empty)
  for done, slot in @slots {
    invariant are_reachable(larger)
    invariant every k in 0..done { @slots[k] == empty or larger.has(@slots[k]) }
    invariant every moved in larger { moved == empty or 0 < u32.wrap(moved) <= @size }

    if slot == empty { continue }
    var at = home_of(slot >> 32, larger.size)
    while larger[at] != empty {
      invariant 0 <= at < larger.size and is_full(larger, home_of(slot >> 32, larger.size), at)

      at = (at + 1) & (larger.size - 1)
    }

    larger[at] = slot
  }

  @slots = larger
}

inline fn position_in(slot: u64) -> u32 { u32.wrap(slot) - 1 }

// It leaves out the top bits, which are the same throughout a shard.
inline fn tag_of(hash: u64) -> u64 { (hash >> 24) & 0xffff_ffff }

inline fn home_of(tag: u64, slot_count: Size) -> Int { Int(tag) & (slot_count - 1) }

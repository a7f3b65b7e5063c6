// Picks the best few of many items without keeping or sorting the rest.

// Items pile up in `kept`, which is now and then sorted and cut back to `size`. Every call has to
// pass the same `is_better`.
pub type Best<T> { size: Size, kept: List<T> = [], has_been_cut: Bool = false }

pub fn Best.new<T>(size: Size) -> Best<T> { Best { size } }

// Returns an item that another has to beat to be worth offering.
pub inline fn Best.bar<T>(self) -> read T? {
  if @has_been_cut { @kept.get(@size - 1) } else { none }
}

pub inline fn Best.offer<T>(edit self, take item: T, is_better: fn(T, T) -> Bool) {
  @kept.push(item)
  if @kept.size > 2 * @size {
    @kept.sort_with(is_better)
    @kept.truncate(@size)
    @has_been_cut = true
  }
}

// Returns the best items, with the best first.
pub fn Best.into_sorted<T>(take self, is_better: fn(T, T) -> Bool) -> List<T> {
  @into_sorted_by((edit items) => items.sort_with(is_better))
}

// The same, for a caller that has a quicker way to sort them.
pub fn Best.into_sorted_by<T>(take self, sort: fn(edit [T])) -> List<T> {
  sort(edit @kept)
  @kept.truncate(@size)
  take @kept
}

test "it keeps what sorting would put first" (items: List<u8>, size: u8) {
  var best = Best<u8>(size)
  for item in items { best.offer(item, (a, b) => a < b) }
  expect best.into_sorted((a, b) => a < b) == items.sorted().first_items(size)
}

test "nothing is lost by skipping the items that don't beat the bar" (items: List<u8>, size: u8) {
  var best = Best<u8>(size % 4)
  for item in items {
    if best.bar() is some(bar) and item >= bar { continue }
    best.offer(item, (a, b) => a < b)
  }

  expect best.into_sorted((a, b) => a < b) == items.sorted().first_items(size % 4)
}

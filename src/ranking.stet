// Picks the best few of many items without keeping or sorting the rest.

// The heap's first item is the worst that's been kept. Every call has to pass the same `is_better`.
pub type Best<T: Plain> { size: Size, kept: Heap<T> }

pub fn Best.new<T: Plain>(size: Size) -> Best<T> { Best { size, kept: Heap<T>() } }

pub fn Best.offer<T: Plain>(edit self, take item: T, is_better: fn(T, T) -> Bool) {
  if @kept.size < @size {
    @kept.push(item, (a, b) => is_better(b, a))
  } else if @kept.peek() is some(worst) and is_better(item, worst) {
    @kept.replace_first(item, (a, b) => is_better(b, a))
  }
}

// Returns the items that were kept, with the best first.
pub fn Best.into_sorted<T: Plain>(take self, is_better: fn(T, T) -> Bool) -> List<T> {
  var items = @kept.into_list()
  items.sort_with(is_better)
  items
}

test "it keeps what sorting would put first" (items: List<u8>, size: u8) {
  var best = Best<u8>(size)
  for item in items { best.offer(item, (a, b) => a < b) }
  expect best.into_sorted((a, b) => a < b) == items.sorted().first_items(size)
}

fn position_of(edit index: Index, edit keys: List<u64>, key: u64, key_hash: u64) -> Int {
  position = index.find_or_add(key_hash, at => keys[at] == key)
  if position == keys.size { keys.push(key) }
  position
}

test "keys are numbered in the order that they first come" (given: List<u8>) {
  var index = Index(), keys = List<u64>(), model = List<u8>()
  for key in given + given {
    model.push_unique(key)
    expect position_of(edit index, edit keys, key, hash(key)) == model.find(key)
  }
}

test "keys with one hash are told apart, past the last slot and as the table grows" {
  shared_hash = each(u64(0), u64.max_value())
  var index = Index(), keys = List<u64>()
  for step in 0..200 {
    expect position_of(edit index, edit keys, u64(step % 100), shared_hash) == step % 100
  }
}

test "guessing adds nothing" {
  var index = Index(100)
  expect index.guess(hash(1)) == -1
  expect index.find_or_add(hash(1), _ => true) == 0
  expect index.guess(hash(1)) == 0
}

fn expect_counts_agree(keys: [Int], targets: [Int]) {
  directory = Directory.new(keys)
  for target in targets + keys + keys.map(key => key.saturating_add(1)) {
    expect directory.count_below(target, keys, key => key) == keys.count(key => key < target)
  }
}

test "it counts the keys below a target, however they're spread" (keys: List<Int>, target: Int) {
  expect_counts_agree(keys.sorted(), [target])
}

test "it counts keys that are close together or repeated" (keys: List<u8>, target: i16) {
  expect_counts_agree(keys.map(key => Int(key)).sorted(), [target])
}

test "the keys can span every Int" {
  expect_counts_agree([Int.min_value(), Int.max_value()], [-1, 0, 1])
}

test "its size depends on how many keys there are, and not on how large they are" {
  expect Directory.new(List.filled_by(1000, i => i << 50)).size_in_bytes() <= 8 * 501
}

test "a loop gives each word that the set has, in rising order" (changed: Changed) {
  expect changed.list() == List.filled_by(66, i => i - 1).filter(word => changed.has(word))
  expect changed.is_empty() == (changed.count() == 0)
}

test "a union names a shared word once" {
  expect Changed { bits: 0b101 }.union(Changed { bits: (u64(1) << 63) | 0b100 }).list()
    == [0, 2, 63]
}

test "keys are in the order of a stable sort, whether or not they fit in one number" (
  drawn: List<(u64, u64)>,
  major_shift: u8,
  minor_shift: u8,
) {
  keys = drawn.map(((major, minor)) => (major >> (major_shift % 64), minor >> (minor_shift % 64)))
  expect places_in_order(keys) == keys.sorted_indexes((a, b) => a < b)
}

test "keys are in order on both sides of the widest that fit in one number" {
  large = (u64(1) << each(27..34)) - 1
  keys: List<(u64, u64)> = [(large, large), (large, 0), (0, large), (large, large), (0, 0)]
  expect places_in_order(keys) == [4, 2, 1, 0, 3]
}

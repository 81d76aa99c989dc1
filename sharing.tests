import ./model

fn largest(links: [(u64, u64)], tree_size: u64, index: u64) -> u64 {
  largest_sizes(links.map(((old_size, new_size)) => Link { old_size, new_size }), [
    Entry { tree_size, index },
  ])[0]
}

test "a chain may go down as well as up, but only through sizes above the index" {
  links: List<(u64, u64)> = [(9, 20), (5, 8), (5, 9), (8, 8)]
  expect largest(links, 8, 4) == 20
  expect largest(links, 8, 5) == 8
  expect largest(links, 9, 8) == 20
  expect largest(links, 7, 0) == 7
}

test "the largest sizes of all can be linked" {
  top = u64.max_value()
  expect largest([(top - 1, top), (1, top - 1)], top - 1, top - 2) == top
}

test "any links give the sizes that a search finds" (
  pairs: List<(u8, u8)>,
  picks: List<(u8, u8)>,
  is_high: Bool,
) {
  base = if is_high { u64.max_value() - 16 } else { 0 }
  sizes = pairs.map(((a, b)) => (base + 1 + min(a % 16, b % 16), base + 1 + max(a % 16, b % 16)))
  links = sizes.map(((old_size, new_size)) => Link { old_size, new_size })
  entries = picks.map(((size, index)) => Entry {
    tree_size: base + 1 + size % 16,
    index: base + index % (1 + size % 16),
  })

  expect largest_sizes(links, entries)
    == entries.filter_map(entry => model.sharers(sizes, entry.tree_size, entry.index).max())
}

part of sharing

// The size that the way from this one ends at.
spec fn top(larger: Map<u64, u64>, size: u64) -> u64 {
  claim result >= size and not (larger.get(result) is some(next) and next > result)
  decreases u64.max_value() - size

  if larger.get(size) is some(next) and next > size { top(larger, next) } else { size }
}

proof fn top_after_skipping(before: Map<u64, u64>, after: Map<u64, u64>, skipper: u64, size: u64) {
  require every lower, upper in before { lower < upper }
  require before.get(skipper) is some(next)
    and before.has(next)
    and after.get(skipper) == before.get(next)
  require every other: u64 { other == skipper or after.get(other) == before.get(other) }
  claim top(after, size) == top(before, size)
  decreases u64.max_value() - size

  if after.get(size) is some(next) { top_after_skipping(before, after, skipper, next) }
}

proof fn top_after_merging(
  before: Map<u64, u64>,
  after: Map<u64, u64>,
  low: u64,
  high: u64,
  size: u64,
) {
  require every lower, upper in before { lower < upper }
  require low < high and not before.has(low) and not before.has(high) and after.get(low) == high
  require every other: u64 { other == low or after.get(other) == before.get(other) }
  claim top(after, size) == if top(before, size) == low { high } else { top(before, size) }
  decreases u64.max_value() - size

  if after.get(size) is some(next) { top_after_merging(before, after, low, high, next) }
}

// Whether these are the groups from before, with those of the link's two sizes made one.
spec fn Groups.is_merged(self, before: Groups, link: Link) -> Bool {
  a = top(before.larger, link.old_size)
  b = top(before.larger, link.new_size)
  every size: u64 {
    top(@larger, size)
      == if top(before.larger, size) == min(a, b) { max(a, b) } else { top(before.larger, size) }
  }
}

spec fn are_sorted(sorted: [Link], links: [Link]) -> Bool {
  (every link in sorted { links.has(link) })
    and (every link in links { sorted.has(link) })
    and every j in 0..sorted.size {
      every i in 0..j { sorted[i].old_size <= sorted[j].old_size }
    }
}

// Whether the groups are just those that the links from `waiting` on make.
spec fn Groups.are_joined_by(self, links: [Link], sorted: [Link], waiting: Size) -> Bool {
  opaque
  waiting <= sorted.size
    and (every k in waiting..sorted.size {
      top(@larger, sorted[k].old_size) == top(@larger, sorted[k].new_size)
    })
    and every size: u64 {
      every index: u64 {
        if index < size and (waiting == sorted.size or index < sorted[waiting].old_size) {
          share(links, size, top(@larger, size), index)
        }
      }
    }
}

proof fn Groups.start_apart(self, links: [Link], sorted: [Link]) {
  require @larger.is_empty() and sorted.size == links.size and links.size <= limits.largest_place
  claim @are_joined_by(links, sorted, links.size)

  prove every size: u64 {
    every index: u64 {
      if index < size { share(links, size, top(@larger, size), index) }
    }
  } by {
    chains.shares_with_itself(links, size, index)
  }
}

proof fn Groups.stay_joined(self, before: Groups, links: [Link], sorted: [Link], waiting: Size) {
  require before.are_joined_by(links, sorted, waiting)
  require every size: u64 { top(@larger, size) == top(before.larger, size) }
  claim @are_joined_by(links, sorted, waiting)
}

proof fn Groups.one_more_link(self, before: Groups, links: [Link], sorted: [Link], waiting: Size) {
  require waiting < sorted.size <= limits.largest_place and are_sorted(sorted, links)
  require before.are_joined_by(links, sorted, waiting + 1) and @is_merged(before, sorted[waiting])
  claim @are_joined_by(links, sorted, waiting)

  link = sorted[waiting]
  prove every size: u64 {
    every index: u64 {
      if index < size and index < link.old_size { share(links, size, top(@larger, size), index) }
    }
  } by {
    a = top(before.larger, link.old_size)
    b = top(before.larger, link.new_size)
    tops_share(links, link, a, b, index)
    if top(before.larger, size) == min(a, b) {
      chains.shares_on(links, size, min(a, b), max(a, b), index)
    }
  }
}

proof fn tops_share(links: [Link], link: Link, a: u64, b: u64, index: u64) {
  require links.has(link) and index < link.old_size
  require share(links, link.old_size, a, index) and share(links, link.new_size, b, index)
  claim share(links, a, b, index) and share(links, b, a, index)

  chains.link_shares(links, link, index)
  chains.shares_on(links, link.old_size, link.new_size, b, index)
  chains.shares_back(links, link.old_size, a, index)
}

// Once just the links above an entry's index have been joined, no chain leaves its tree's group.
proof fn Groups.top_is_largest(self, entry: Entry, links: [Link], sorted: [Link], waiting: Size) {
  require waiting <= sorted.size
    and are_sorted(sorted, links)
    and @are_joined_by(links, sorted, waiting)
  require waiting == 0 or sorted[waiting - 1].old_size <= entry.index
  require waiting == sorted.size or entry.index < sorted[waiting].old_size
  claim entry.has_largest(top(@larger, entry.tree_size), links)

  Entry { tree_size, index } = entry

  prove every other: u64 {
    every chain: Chain {
      if chain.joins(links, tree_size, other, index) { other <= top(@larger, tree_size) }
    }
  } by {
    chain_stays_in_group(@larger, chain, links, tree_size, other, index, chain.sizes.size - 1)
  }
}

proof fn chain_stays_in_group(
  larger: Map<u64, u64>,
  chain: Chain,
  links: [Link],
  a: u64,
  b: u64,
  index: u64,
  k: Int,
) {
  require chain.joins(links, a, b, index) and 0 <= k < chain.sizes.size
  require every link in links {
    link.old_size <= index or top(larger, link.old_size) == top(larger, link.new_size)
  }

  claim top(larger, chain.sizes[k]) == top(larger, a)
  decreases k

  if k > 0 {
    chain_stays_in_group(larger, chain, links, a, b, index, k - 1)
  }
}

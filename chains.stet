// What it means for two trees to share an entry.

// The sizes of a consistent proof.
pub data Link { old_size: u64, new_size: u64 } where old_size <= new_size

pub spec data Chain { sizes: List<u64> }

pub spec fn are_linked(links: [Link], a: u64, b: u64) -> Bool {
  opaque
  any link in links {
    (link.old_size == a and link.new_size == b) or (link.old_size == b and link.new_size == a)
  }
}

// Whether the chain joins two sizes by links in either direction, and stays above the index.
pub spec fn Chain.joins(self, links: [Link], a: u64, b: u64, index: u64) -> Bool {
  @sizes.size > 0
    and @sizes[0] == a
    and @sizes[@sizes.size - 1] == b
    and (every size in @sizes { size > index })
    and every k in 1..@sizes.size { are_linked(links, @sizes[k - 1], @sizes[k]) }
}

// Whether the trees of two sizes share the entry at an index.
pub spec fn share(links: [Link], a: u64, b: u64, index: u64) -> Bool {
  opaque
  any chain: Chain { chain.joins(links, a, b, index) }
}

pub spec fn is_largest(largest: u64, links: [Link], tree_size: u64, index: u64) -> Bool {
  opaque
  share(links, tree_size, largest, index) and every other: u64 {
    if share(links, tree_size, other, index) { other <= largest }
  }
}

proof fn chain_shares(chain: Chain, links: [Link], a: u64, b: u64, index: u64) {
  require chain.joins(links, a, b, index)
  claim share(links, a, b, index)
}

pub proof fn shares_with_itself(links: [Link], size: u64, index: u64) {
  require index < size
  claim share(links, size, size, index)

  chain_shares(Chain { sizes: [size] }, links, size, size, index)
}

pub proof fn link_shares(links: [Link], link: Link, index: u64) {
  require links.has(link) and index < link.old_size
  claim share(links, link.old_size, link.new_size, index)

  chain = Chain { sizes: [link.old_size, link.new_size] }
  chain_shares(chain, links, link.old_size, link.new_size, index)
}

pub proof fn shares_back(links: [Link], a: u64, b: u64, index: u64) {
  require share(links, a, b, index)
  claim share(links, b, a, index) and index < a and index < b

  prove every chain: Chain {
    if chain.joins(links, a, b, index) { share(links, b, a, index) }
  } by {
    back = chain.sizes.reversed()
    prove every k in 1..back.size { are_linked(links, back[k - 1], back[k]) } by {
      prove are_linked(links, chain.sizes[back.size - k - 1], chain.sizes[back.size - k])
    }

    chain_shares(Chain { sizes: back }, links, b, a, index)
  }
}

pub proof fn shares_on(links: [Link], a: u64, b: u64, c: u64, index: u64) {
  require share(links, a, b, index) and share(links, b, c, index)
  claim share(links, a, c, index)

  prove every first: Chain {
    every second: Chain {
      if first.joins(links, a, b, index) and second.joins(links, b, c, index) {
        share(links, a, c, index)
      }
    }
  } by {
    chain_shares(Chain { sizes: first.sizes + second.sizes[1..] }, links, a, c, index)
  }
}

// So the largest size tells whether two trees share an entry.
pub proof fn same_largest_when_shared(
  links: [Link],
  a: u64,
  a_largest: u64,
  b: u64,
  b_largest: u64,
  index: u64,
) {
  require is_largest(a_largest, links, a, index) and is_largest(b_largest, links, b, index)
  claim (a_largest == b_largest) == share(links, a, b, index)

  // The two trees are joined through their one largest size.
  if a_largest == b_largest {
    shares_back(links, b, b_largest, index)
    shares_on(links, a, a_largest, b, index)
  }

  // Each reaches the other's largest size, so neither of those is larger.
  if share(links, a, b, index) {
    shares_back(links, a, b, index)
    shares_on(links, a, b, b_largest, index)
    shares_on(links, b, a, a_largest, index)
  }
}

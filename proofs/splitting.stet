// Why the parts of a split have each leaf once, and are each under a node of their own.

part of splitting

pub spec fn are_under_one_node(leaves: [Leaf], level: Int) -> Bool {
  every leaf in leaves {
    position(leaf.index, level) == position(leaves[0].index, level)
  }
}

proof fn widest_difference(bits: u64, a: u64, b: u64) {
  claim (bits | (a ^ b)).bit_width() == max(bits.bit_width(), parting_level(a, b) + 1)

  prove (bits | (a ^ b)).bit_width() == max(bits.bit_width(), (a ^ b).bit_width()) by bits
}

pub spec fn digit_of(index: u64, level: Level, bits: Int) -> u64 {
  opaque
  if 0 < bits <= 64 { (index >> level) & (u64.max_value() >> (64 - bits)) } else { 0 }
}

// Under one node, digits are in the same order as positions.
pub proof fn compare_digits(a: u64, b: u64, level: Level, bits: Int) {
  require 0 <= bits
    and level + bits <= 64
    and position(a, level + bits) == position(b, level + bits)
  claim (digit_of(a, level, bits) < digit_of(b, level, bits))
    == (position(a, level) < position(b, level))
  claim (digit_of(a, level, bits) == digit_of(b, level, bits))
    == (position(a, level) == position(b, level))

  if bits > 0 {
    shift_twice(a, level, bits)
    compare_low_bits(a >> level, b >> level, bits)
  }
}

proof fn shift_twice(index: u64, level: Level, bits: Int) {
  require 0 < bits and level + bits <= 64
  claim position(index >> level, bits) == position(index, level + bits)
}

proof fn compare_low_bits(a: u64, b: u64, bits: Int) {
  require 0 < bits <= 64 and position(a, bits) == position(b, bits)

  spec mask = u64.max_value() >> (64 - bits)
  claim ((a & mask) < (b & mask)) == (a < b) and ((a & mask) == (b & mask)) == (a == b)

  if bits < 64 { prove a >> bits == b >> bits }
}

spec fn with_digit(leaves: [Leaf], number: Int, level: Level, bits: Int) -> [Leaf] {
  leaves.filter(leaf => digit_of(leaf.index, level, bits) == number)
}

// The position of the node that a part is under.
pub spec fn node_over(part: [Leaf], level: Level) -> Int {
  if part.size == 0 { -1 } else { position(part[0].index, level) }
}

// Whether the part has just the leaves that are under one node of this level.
pub spec fn is_part(part: [Leaf], leaves: [Leaf], level: Level) -> Bool {
  opaque
  part.size > 0
    and are_in_batch_order(part)
    and (every leaf in part {
      leaves.has(leaf) and position(leaf.index, level) == node_over(part, level)
    })
    and every leaf in leaves {
      if position(leaf.index, level) == node_over(part, level) { part.has(leaf) }
    }
}

pub spec fn are_parts(parts: [List<Leaf>], leaves: [Leaf], level: Level) -> Bool {
  opaque
  (every part in parts { is_part(part, leaves, level) })
    and parts.all_distinct(part => node_over(part, level))
    and every leaf in leaves {
      any part in parts { part.has(leaf) }
    }
}

proof fn digit_makes_part(leaves: [Leaf], number: Int, level: Level, bits: Int) {
  require 0 <= bits
    and level + bits <= 64
    and are_under_one_node(leaves, level + bits)
    and are_in_batch_order(leaves)

  spec part = with_digit(leaves, number, level, bits)
  claim if part.size > 0 {
    is_part(part, leaves, level)
      and leaves.has(part[0])
      and digit_of(part[0].index, level, bits) == number
  }

  if part.size > 0 {
    prove are_in_batch_order(part)

    prove every leaf in leaves {
      (position(leaf.index, level) == node_over(part, level))
        == (digit_of(leaf.index, level, bits) == number)
    } by {
      compare_digits(leaf.index, part[0].index, level, bits)
    }
  }
}

proof fn digits_make_parts(parts: [List<Leaf>], leaves: [Leaf], level: Level, bits: Int) {
  require 0 <= bits
    and level + bits <= 64
    and are_under_one_node(leaves, level + bits)
    and are_in_batch_order(leaves)
  require every leaf in leaves { digit_of(leaf.index, level, bits) < parts.size }
  require every number in 0..parts.size { parts[number] == with_digit(leaves, number, level, bits) }
  claim are_parts(parts.filter(part => part.size > 0), leaves, level)

  prove every number in 0..parts.size {
    if parts[number].size > 0 {
      is_part(parts[number], leaves, level)
        and leaves.has(parts[number][0])
        and digit_of(parts[number][0].index, level, bits) == number
    }
  } by {
    digit_makes_part(leaves, number, level, bits)
  }

  prove every leaf in leaves { parts[digit_of(leaf.index, level, bits)].has(leaf) }
}

proof fn parts_can_climb(leaves: [Leaf], parts: [List<Leaf>], level: Level) {
  require are_parts(parts, leaves, level)
  claim every part in parts { are_in_batch_order(part) and are_under_one_node(part, level) }
}

pub spec fn cuts_of(subtrees: [Subtree]) -> [Cut] { subtrees.map(subtree => subtree.cut) }

pub spec fn Cut.has_parts(self, parts: [Cut]) -> Bool {
  opaque
  not @is_whole()
    and parts.size <= 1 << most_bits
    and are_parts(parts.map(part => part.leaves), @leaves, @level())
    and every part in parts { part.top == @level() }
}

pub spec fn Parts.are_of(self, cut: Cut) -> Bool {
  cut.has_parts(cuts_of(@wholes) + cuts_of(@splits))
    and every part in @splits { not part.cut.is_whole() }
}

pub spec fn Cut.is_under(self, parent: Cut) -> Bool {
  @top < parent.top and every leaf in @leaves { parent.leaves.has(leaf) }
}

pub proof fn Cut.parts_are_under(self, parts: [Cut]) {
  require @has_parts(parts)
  claim every part in parts { part.is_under(self) }
}

spec fn Parts.are_sorted_from(self, all: [Subtree]) -> Bool {
  identical(@wholes[..], all.filter(part => part.cut.is_whole())[..])
    and identical(@splits[..], all.filter(part => not part.cut.is_whole())[..])
    and @wholes.size + @splits.size == all.size
}

proof fn Parts.are_still_parts(self, all: [Subtree], cut: Cut) {
  require cut.has_parts(cuts_of(all)) and @are_sorted_from(all)
  claim @are_of(cut)

  unfold cut.has_parts(cuts_of(all))
  (level, sorted) = (cut.level(), @wholes + @splits)
  before = cuts_of(all).map(part => part.leaves)
  after = (cuts_of(@wholes) + cuts_of(@splits)).map(part => part.leaves)
  prove every k, part in all { before[k] == part.leaves and part.cut.top == level }
  prove every k, part in sorted { after[k] == part.leaves }
  prove every part in all { is_part(part.leaves, cut.leaves, level) }
  prove every part in sorted {
    is_part(part.leaves, cut.leaves, level) and part.cut.top == level
  }

  prove all.all_distinct(part => node_over(part.leaves, level))
  prove sorted.all_distinct(part => node_over(part.leaves, level))
  prove every leaf in cut.leaves {
    any part in all { part.leaves.has(leaf) }
  }

  prove every leaf in cut.leaves {
    any part in sorted { part.leaves.has(leaf) }
  }

  prove are_parts(after, cut.leaves, level)
}

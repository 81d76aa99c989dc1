// Finds which trees share an entry.
//
// A consistent proof shows that its two trees share every entry of the older one. So the lower an
// index is, the more proofs apply to it. The entries are taken from the highest index down, and
// trees are joined into groups as each proof comes to apply.

part proofs/sharing

import ./chains { Chain, Link, is_largest, share }
import ./ordering { places_in_order }
import ./proofs/limits

// The entry that one tree has at an index.
pub data Entry { tree_size: u64, index: u64 }

pub spec fn Entry.has_largest(self, largest: u64, links: [Link]) -> Bool {
  @index >= @tree_size or is_largest(largest, links, @tree_size, @index)
}

// Returns the largest size whose tree shares each entry. Two trees share an entry just when they
// have the same answer for its index.
pub fn largest_sizes(links: [Link], entries: [Entry]) -> List<u64> {
  claim result.size == entries.size
  claim every at, entry in entries { entry.has_largest(result[at], links) }

  sorted = links.sorted_by(link => link.old_size)
  order = in_order_of_index(entries)
  var groups = Groups { larger: Map() }, waiting: Size = links.size
  var largest = List.filled(entries.size, u64(0))
  proof groups.start_apart(links, sorted)
  for done, at in reverse order {
    invariant waiting <= sorted.size and largest.size == entries.size
    invariant groups.are_joined_by(links, sorted, waiting)
    invariant waiting == sorted.size
      or every k in 0..done { entries[order[k]].index < sorted[waiting].old_size }
    invariant every k in done..order.size {
      entries[order[k]].has_largest(largest[order[k]], links)
    }

    entry = entries[at]
    while waiting > 0 and sorted[waiting - 1].old_size > entry.index {
      invariant waiting <= sorted.size and groups.are_joined_by(links, sorted, waiting)
      invariant waiting == sorted.size or entry.index < sorted[waiting].old_size
      decreases waiting

      waiting -= 1
      spec before = groups
      groups.join(sorted[waiting])
      proof groups.one_more_link(before, links, sorted, waiting)
    }

    proof groups.top_is_largest(entry, links, sorted, waiting)
    spec before = groups
    largest[at] = groups.find_largest(entry.tree_size)
    proof groups.stay_joined(before, links, sorted, waiting)
  }

  largest
}

fn in_order_of_index(entries: [Entry]) -> List<Size> {
  claim result.size == entries.size and every at in result { at < entries.size }
  claim every at in 0..entries.size { result.has(at) }
  claim every j in 0..result.size {
    every i in 0..j { entries[result[i]].index <= entries[result[j]].index }
  }

  places_in_order(entries.map(entry => (entry.index, u64(0))))
}

// Each size points to a larger one of its group, unless it's the largest.
type Groups { larger: Map<u64, u64> }
  claim every size, next in @larger { size < next }

fn Groups.join(edit self, link: Link) {
  claim @is_merged(old self, link)

  a = @find_largest(link.old_size)
  b = @find_largest(link.new_size)
  spec before = @larger
  if a != b {
    @larger[min(a, b)] = max(a, b)
    prove every size: u64 {
      top(@larger, size)
        == if top(before, size) == min(a, b) { max(a, b) } else { top(before, size) }
    } by {
      top_after_merging(before, @larger, min(a, b), max(a, b), size)
    }
  }
}

// This halves the way as it goes, so that no order of links can keep it long.
fn Groups.find_largest(edit self, start: u64) -> u64 {
  claim result == top(old @larger, start) and not @larger.has(result)
  claim every size: u64 { top(@larger, size) == top(old @larger, size) }

  var size = start
  while @larger.get(size) is some(next) {
    invariant every lower, upper in @larger { lower < upper }
    invariant top(@larger, size) == top(old @larger, start)
    invariant every other: u64 { top(@larger, other) == top(old @larger, other) }
    decreases u64.max_value() - size

    beyond = @larger.get(next) else return next

    // The type's claim proves this, but a program that adds the package needs a test to see that
    // the loop ends.
    if beyond <= size { never }
    spec before = @larger
    @larger[size] = beyond
    prove every other: u64 { top(@larger, other) == top(before, other) } by {
      top_after_skipping(before, @larger, size, other)
    }

    size = beyond
  }

  size
}

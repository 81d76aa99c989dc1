// Finds which trees share an entry.
//
// A consistent proof shows that its two trees share every entry of the older one. So the lower an
// index is, the more proofs apply to it. The entries are taken from the highest index down, and
// trees are joined into groups as each proof comes to apply.

import ./ordering { places_in_order }

// The sizes of a consistent proof.
pub data Link { old_size: u64, new_size: u64 }

// The entry that one tree has at an index.
pub data Entry { tree_size: u64, index: u64 }

// Returns the largest size whose tree shares each entry. Two trees share an entry just when they
// have the same answer for its index.
pub fn largest_sizes(links: [Link], entries: [Entry]) -> List<u64> {
  claim result.size == entries.size

  link_order = places_in_order(links.map(link => (link.old_size, u64(0))))
  entry_order = places_in_order(entries.map(entry => (entry.index, u64(0))))
  var groups = Groups { larger: Map() }, waiting = links.size
  var largest = List.filled(entries.size, u64(0))
  for at in reverse entry_order {
    while waiting > 0 and links[link_order[waiting - 1]].old_size > entries[at].index {
      waiting -= 1
      groups.join(links[link_order[waiting]])
    }

    largest[at] = groups.find_largest(entries[at].tree_size)
  }

  largest
}

// Each size points to a larger one of its group, unless it's the largest.
type Groups { larger: Map<u64, u64> }

fn Groups.join(edit self, link: Link) {
  a = @find_largest(link.old_size)
  b = @find_largest(link.new_size)
  if a != b { @larger[min(a, b)] = max(a, b) }
}

// This halves the way as it goes, so that no order of links can keep it long.
fn Groups.find_largest(edit self, start: u64) -> u64 {
  var size = start
  while @larger.get(size) is some(next) {
    beyond = @larger.get(next) else return next
    @larger[size] = beyond
    size = beyond
  }

  size
}

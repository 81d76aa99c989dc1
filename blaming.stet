// Pins an audit's failed proofs to siblings that its accepted proofs contradict, in any tree that
// shares every entry under the sibling.

import ./chains { Link }
import ./hashing { Hash }
import ./levels { Level, has_sibling, height }
import ./nodes { Nodes }
import ./paths { Proof }
import ./sharing { Entry, largest_sizes }
import ./siblings { WrongSibling }
import ./spans { Span, ancestor_span, sibling_span }
import ./verdicts { Verdict }

// The hash that the proof `at` has for a node.
data Sighting { at: Size, level: Level, span: Span, hash: Hash }

// A node's span, and the largest tree that shares its last entry, and so all of them. One sighting
// can confirm another just when they have the same place.
data Place { span: Span, largest_size: u64 }

// Returns the lowest contradicted sibling of each root mismatch. `nodes` is what the verdicts were
// found with, so nothing more is hashed.
pub fn wrong_siblings(
  proofs: [Proof],
  verdicts: [Verdict],
  links: [Link],
  edit nodes: Nodes,
) -> List<WrongSibling?> {
  claim result.size == proofs.size

  var blamed = List<WrongSibling?>.filled(proofs.size, none)
  suspects = failed_siblings(proofs, verdicts)
  if suspects.is_empty() { return blamed }

  witnesses = accepted_nodes(proofs, verdicts, Set.of(suspects.map(each => each.span)), edit nodes)
  var confirmed = Map<Place, Size>()
  for number, place in places_of(witnesses, proofs, links) { confirmed[place] = number }

  for number, place in places_of(suspects, proofs, links) {
    witness = witnesses[confirmed.get(place) else continue]
    Sighting { at, level, hash, .. } = suspects[number]
    if hash != witness.hash and blamed[at] is none {
      Proof { index, tree_size, path, .. } = proofs[at]
      position = path.size - levels.siblings_from(index, tree_size, level)
      blamed[at] = WrongSibling {
        position,
        level,
        expected: witness.hash,
        confirmed_by: witness.at,
      }
    }
  }

  blamed
}

fn failed_siblings(proofs: [Proof], verdicts: [Verdict]) -> List<Sighting> {
  var found = List<Sighting>()
  for at, proof in proofs {
    if verdicts[at] is :root_mismatch(_) { found.append(siblings_of(proof, at)) }
  }

  found
}

fn accepted_nodes(
  proofs: [Proof],
  verdicts: [Verdict],
  wanted: Set<Span>,
  edit nodes: Nodes,
) -> List<Sighting> {
  var found = List<Sighting>()
  for at, proof in proofs {
    if verdicts[at] is :included {
      all = siblings_of(proof, at) + ancestors_of(proof, at, edit nodes)
      found.append(all.filter(each => wanted.has(each.span)))
    }
  }

  found
}

// These are in the path's order, from the lowest up.
fn siblings_of(proof: Proof, at: Size) -> List<Sighting> {
  var found = List<Sighting>()
  for level in 0..height(proof.tree_size) {
    if has_sibling(proof.index, proof.tree_size, level) {
      span = sibling_span(proof.index, proof.tree_size, level)
      found.push(Sighting { at, level, span, hash: proof.path[found.size] })
    }
  }

  found
}

// A root at level 64 is left out, since no tree is large enough to have it as a sibling.
fn ancestors_of(proof: Proof, at: Size, edit nodes: Nodes) -> List<Sighting> {
  hashes = nodes.ancestors(proof)
  List.filled_by(min(hashes.size, 64), level => Sighting {
    at,
    level,
    span: ancestor_span(proof.index, proof.tree_size, level),
    hash: hashes[level],
  })
}

fn places_of(sightings: [Sighting], proofs: [Proof], links: [Link]) -> List<Place> {
  entries =
    sightings.map(each => Entry { tree_size: proofs[each.at].tree_size, index: each.span.last })
  largest = largest_sizes(links, entries)
  List.filled_by(sightings.size, k => Place { span: sightings[k].span, largest_size: largest[k] })
}

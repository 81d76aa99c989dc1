// Pins an audit's failed proofs to siblings that its accepted proofs contradict, in any tree that
// shares every entry under the sibling.

part proofs/audit_blame

import ./chains { Link, is_largest, share }
import ./hashing { Hash }
import ./levels { Level, has_sibling, height, parting_level }
import ./paths { Proof }
import ./proofs/limits
import ./sharing { Entry, largest_sizes }
import ./siblings { WrongSibling }
import ./spans { KnownNode, Span, has_node, is_sibling, sibling_span }
import ./verdicts { Verdict }
import ./witnesses { Witness, are_accepted }

// Whether the witness has this hash for the suspect's sibling at a level, in a tree that shares the
// last entry under it, and so all of them.
pub spec fn confirms(
  witness: Proof,
  suspect: Proof,
  level: Level,
  hash: Hash,
  links: [Link],
) -> Bool {
  opaque
  if not (suspect.is_well_formed() and has_sibling(suspect.index, suspect.tree_size, level)) {
    return false
  }

  span = sibling_span(suspect.index, suspect.tree_size, level)
  has_node(witness, span, hash) and share(links, suspect.tree_size, witness.tree_size, span.last)
}

// Whether the sibling that's blamed is in a failed proof, and is contradicted by an accepted one.
pub spec fn is_fair(
  blamed: WrongSibling?,
  at: Size,
  proofs: [Proof],
  verdicts: [Verdict],
  links: [Link],
) -> Bool {
  opaque
  wrong = blamed else return true
  at < proofs.size == verdicts.size
    and verdicts[at] is :root_mismatch(_)
    and wrong.confirmed_by < proofs.size
    and verdicts[wrong.confirmed_by] is :included
    and confirms(proofs[wrong.confirmed_by], proofs[at], wrong.level, wrong.expected, links)
    and proofs[at].is_well_formed()
    and wrong.position == proofs[at].siblings_below(wrong.level)
    and proofs[at].path.get(wrong.position) is some(given)
    and given != wrong.expected
}

// Whether each sibling of a failed proof that an accepted proof has any hash for is blamed, or a
// lower one is, unless an accepted proof confirms the very hash that it was given.
pub spec fn is_lowest(
  blamed: WrongSibling?,
  at: Size,
  proofs: [Proof],
  verdicts: [Verdict],
  links: [Link],
) -> Bool {
  opaque
  at < proofs.size == verdicts.size and every level in 0..64 {
    every hash: Hash {
      if verdicts[at] is :root_mismatch(_)
          and is_confirmed(proofs[at], level, hash, proofs, verdicts, links) {
        (blamed is some(wrong) and wrong.level <= level)
          or (proofs[at].is_well_formed()
            and proofs[at].path.get(proofs[at].siblings_below(level)) is some(given)
            and is_confirmed(proofs[at], level, given, proofs, verdicts, links))
      }
    }
  }
}

pub spec fn is_confirmed(
  suspect: Proof,
  level: Level,
  hash: Hash,
  proofs: [Proof],
  verdicts: [Verdict],
  links: [Link],
) -> Bool {
  opaque
  proofs.size == verdicts.size and any at in 0..proofs.size {
    verdicts[at] is :included and confirms(proofs[at], suspect, level, hash, links)
  }
}

// Whether each proof that was hashed is well formed.
pub spec fn can_examine(proofs: [Proof], verdicts: [Verdict]) -> Bool {
  proofs.size == verdicts.size and every at, proof in proofs {
    if verdicts[at] is :included | :root_mismatch(_) { proof.is_well_formed() }
  }
}

// A node of the inclusion proof `at`. It's a suspect if it's a sibling in a root mismatch, and a
// confirmation if that proof was accepted.
data Sighting { at: Size, node: KnownNode }

// A node's span, and the largest tree that shares its last entry. One sighting can confirm another
// just when they have the same place.
data Place { span: Span, largest_size: u64 }

// Returns the lowest contradicted sibling of each root mismatch.
pub fn wrong_siblings(
  proofs: [Proof],
  verdicts: [Verdict],
  links: [Link],
  accepted: [Witness],
) -> List<WrongSibling?> {
  proved require can_examine(proofs, verdicts) and are_accepted(accepted, proofs, verdicts)
  claim result.size == proofs.size
  claim every at, blamed in result { is_fair(blamed, at, proofs, verdicts, links) }
  claim every at, blamed in result { is_lowest(blamed, at, proofs, verdicts, links) }

  suspects = failed_siblings(proofs, verdicts)
  wanted = Set.of(suspects.map(suspect => suspect.node.span))
  confirmations = if wanted.is_empty() { [] } else { accepted_nodes(accepted, wanted) }

  proof wanted_nodes_are_confirmations(confirmations, accepted, proofs, verdicts, wanted)
  prove every suspect in suspects { wanted.has(suspect.node.span) }
  matches = match_up(suspects, confirmations, proofs, links)

  var blamed = List<WrongSibling?>.filled(proofs.size, none)
  for number, suspect in suspects {
    invariant blamed.size == proofs.size
    invariant every at, wrong in blamed { is_fair(wrong, at, proofs, verdicts, links) }
    invariant every k in 0..number {
      is_settled(suspects[k], matches[k], confirmations, blamed, proofs)
    }

    confirmation = confirmations[matches[number] else continue]
    if suspect.node.hash == confirmation.node.hash { continue }

    // A sibling's level is the one where its entries part from the proof's own.
    at = suspect.at
    Proof { index, tree_size, path, .. } = proofs[at]
    level = levels.find_parting(index, suspect.node.span.first) else never
    if level < (blamed[at]?.level else 64) {
      proof levels.siblings_add_up(index, tree_size, level)
      position = path.size - levels.siblings_from(index, tree_size, level)
      wrong = WrongSibling {
        position,
        level,
        expected: confirmation.node.hash,
        confirmed_by: confirmation.at,
      }

      proof blame_is_fair(wrong, suspect, confirmation, proofs, verdicts, links)
      blamed[at] = wrong
    }
  }

  prove every at, wrong in blamed { is_lowest(wrong, at, proofs, verdicts, links) } by {
    blame_is_lowest(at, blamed, suspects, confirmations, matches, wanted, proofs, verdicts, links)
  }

  blamed
}

fn failed_siblings(proofs: [Proof], verdicts: [Verdict]) -> List<Sighting> {
  proved require can_examine(proofs, verdicts)
  claim are_suspects(result, proofs, verdicts)

  var found = List<Sighting>()
  for at, proof in proofs {
    if verdicts[at] is :root_mismatch(_) { found.append(siblings_of(proof, at)) }
  }

  found
}

fn siblings_of(proof: Proof, at: Size) -> List<Sighting> {
  proved require proof.is_well_formed()
  claim every each in result { each.at == at and each.is_sibling_in(proof) }
  claim every each: Sighting {
    if each.at == at and each.is_sibling_in(proof) { result.has(each) }
  }

  var found = List<Sighting>()
  for level in 0..height(proof.tree_size) {
    invariant found.size == proof.siblings_below(level)
    invariant every each: Sighting {
      if each.at == at and each.level_in(proof) < level and each.is_sibling_in(proof) {
        found.has(each)
      }
    }

    proof proof.climbing_step(level)
    proof spans.sibling_is_at_parting(proof.index, proof.tree_size, level)
    if has_sibling(proof.index, proof.tree_size, level) {
      span = sibling_span(proof.index, proof.tree_size, level)
      found.push(Sighting { at, node: KnownNode { span, hash: proof.path[found.size] } })
    }
  }

  prove every level in height(proof.tree_size)..64 {
    not has_sibling(proof.index, proof.tree_size, level)
  } by {
    levels.no_sibling_above_root(proof.index, proof.tree_size, level)
  }

  found
}

fn accepted_nodes(accepted: [Witness], wanted: Set<Span>) -> List<Sighting> {
  claim are_wanted_nodes(result, accepted, wanted)

  var found = List<Sighting>()
  for witness in accepted {
    :inclusion_proof(at) = witness.source else continue
    for node in witness.nodes {
      if wanted.has(node.span) { found.push(Sighting { at, node }) }
    }
  }

  found
}

// Returns the number of a confirmation that has the place of each suspect, where there is one.
fn match_up(
  suspects: [Sighting],
  confirmations: [Sighting],
  proofs: [Proof],
  links: [Link],
) -> List<Size?> {
  proved require every suspect in suspects { is_within(suspect, proofs) }
  proved require every confirmation in confirmations { is_within(confirmation, proofs) }
  claim are_matches(result, suspects, confirmations, proofs, links)

  known = places_of(confirmations, proofs, links)
  var numbers = Map<Place, Size>()
  for number, place in known {
    invariant every key, value in numbers { value < number and known[value] == key }
    invariant every k in 0..number { numbers.has(known[k]) }

    numbers[place] = number
  }

  asked = places_of(suspects, proofs, links)
  prove every k in 0..asked.size {
    every n in 0..known.size {
      (asked[k] == known[n]) == can_confirm(confirmations[n], suspects[k], proofs, links)
    }
  } by {
    same_place(suspects[k], asked[k], confirmations[n], known[n], proofs, links)
  }

  asked.map(place => numbers.get(place))
}

fn places_of(sightings: [Sighting], proofs: [Proof], links: [Link]) -> List<Place> {
  proved require every each in sightings { is_within(each, proofs) }
  claim result.size == sightings.size
  claim every k, each in sightings { has_place(each, result[k], proofs, links) }

  entries = sightings.map(each => Entry {
    tree_size: proofs[each.at].tree_size,
    index: each.node.span.last,
  })

  largest = largest_sizes(links, entries)
  List.filled_by(sightings.size, k => Place {
    span: sightings[k].node.span,
    largest_size: largest[k],
  })
}

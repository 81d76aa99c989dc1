// Lists the nodes that a proof has a hash for, each named by the entries that it covers.

import ./hashing { Hash }
import ./levels { NodeLevel, has_sibling, height }
import ./paths { Proof }
import ./spans { Span, ancestor_span, is_ancestor, is_sibling, sibling_span }
import ./verdicts { Verdict }

// The hash that the proof `at` has for a node.
pub data Sighting { at: Size, level: NodeLevel, span: Span, hash: Hash }

pub spec fn Sighting.is_sibling_in(self, proof: Proof) -> Bool {
  @level < 64 and is_sibling(proof, @level, @span, @hash)
}

pub spec fn Sighting.is_ancestor_in(self, proof: Proof) -> Bool {
  is_ancestor(proof, @level, @span, @hash)
}

pub spec fn Sighting.is_witness(self, proofs: [Proof], verdicts: [Verdict]) -> Bool {
  @at < proofs.size == verdicts.size
    and verdicts[@at] is :included
    and (@is_sibling_in(proofs[@at]) or @is_ancestor_in(proofs[@at]))
}

// Whether each proof that was hashed is well formed.
pub spec fn can_examine(proofs: [Proof], verdicts: [Verdict]) -> Bool {
  proofs.size == verdicts.size and every at, proof in proofs {
    if verdicts[at] is :included | :root_mismatch(_) { proof.is_well_formed() }
  }
}

// The hashes that a proof climbs through, by level, from its leaf up to its root.
pub type Trail = List<Hash>

pub spec fn is_trail_of(trail: [Hash], proof: Proof) -> Bool {
  proof.is_well_formed()
    and trail.size == height(proof.tree_size) + 1
    and every level, node in trail { node == proof.ancestor(level) }
}

// Whether each accepted proof has its trail.
pub spec fn are_trails(trails: [Trail], proofs: [Proof], verdicts: [Verdict]) -> Bool {
  trails.size == proofs.size == verdicts.size and every at, proof in proofs {
    if verdicts[at] is :included { is_trail_of(trails[at], proof) }
  }
}

// Returns a proof's siblings, its leaf and every node that it climbs through.
pub fn nodes_of(proof: Proof, at: Size, trail: [Hash]) -> List<Sighting> {
  proved require is_trail_of(trail, proof)

  siblings_of(proof, at) + ancestors_of(proof, at, trail)
}

pub fn siblings_of(proof: Proof, at: Size) -> List<Sighting> {
  proved require proof.is_well_formed()
  claim every each in result { each.at == at and each.is_sibling_in(proof) }
  claim every each: Sighting {
    if each.at == at and each.is_sibling_in(proof) { result.has(each) }
  }

  var found = List<Sighting>()
  for level in 0..height(proof.tree_size) {
    invariant found.size == proof.siblings_below(level)
    invariant every each: Sighting {
      if each.at == at and each.level < level and each.is_sibling_in(proof) { found.has(each) }
    }

    proof proof.climbing_step(level)
    if has_sibling(proof.index, proof.tree_size, level) {
      span = sibling_span(proof.index, proof.tree_size, level)
      found.push(Sighting { at, level, span, hash: proof.path[found.size] })
    }
  }

  prove every level in height(proof.tree_size)..64 {
    not has_sibling(proof.index, proof.tree_size, level)
  } by {
    levels.no_sibling_above_root(proof.index, proof.tree_size, level)
  }

  found
}

fn ancestors_of(proof: Proof, at: Size, trail: [Hash]) -> List<Sighting> {
  proved require is_trail_of(trail, proof)
  claim every each in result { each.at == at and each.is_ancestor_in(proof) }
  claim every each: Sighting {
    if each.at == at and each.is_ancestor_in(proof) { result.has(each) }
  }

  found = List.filled_by(trail.size, level => Sighting {
    at,
    level,
    span: ancestor_span(proof.index, proof.tree_size, level),
    hash: trail[level],
  })

  found
}

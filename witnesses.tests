import ./fixtures { honest_growth }
import ./generators { Audit, Batch, any_audit, any_batch }
import ./lookups { look_up }
import ./model { Entries }

fn nodes_of(witnesses: [Witness]) -> Map<Entries, Hash> {
  nodes = witnesses.flat_map(witness => witness.nodes)
  Map.of(nodes, node => (Entries { start: node.span.first, end: node.span.last + 1 }, node.hash))
}

// The nodes that checking a proof gives.
fn known_nodes(proof: ConsistencyProof, heads: Map<u64, Hash>) -> Map<Entries, Hash> {
  roots = look_up([], [proof], size => heads.get(size))
  nodes_of(check_consistency_proofs([proof], roots).witnesses)
}

test "a consistent proof has its path and what it climbs through, but not its old root" {
  tree = model.leaves(13)
  heads = Map.of([u64(6), 13], size => (size, model.root(tree[..Int(size)])))
  ranges = [(4, 6), (6, 8), (4, 8), (0, 4), (0, 8), (8, 13), (0, 13)]
  expect known_nodes(honest_growth(6, 13), heads) == Map.of(
    ranges,
    ((start, end)) => (Entries { start: u64(start), end: u64(end) }, model.root(tree[start..end])),
  )
}

test "a proof gives the plain version's nodes if it's consistent, and otherwise none" (seed: u64) {
  Audit { consistency_proofs, heads, .. } = any_audit(seed, 0)
  for proof in consistency_proofs {
    expect known_nodes(proof, heads)
      == if model.consistency_verdict(proof, size => heads.get(size)) == :consistent {
        model.new_tree_nodes(proof, heads[proof.old_size])
      } else {
        Map()
      }
  }
}

test "an inclusion proof gives the plain version's nodes only if it's accepted" (seed: u64) {
  Batch { proofs, heads } = any_batch(seed, 4)
  roots = look_up(proofs, [], size => heads.get(size))
  for proof in proofs {
    is_accepted = model.verdict(proof, heads.get(proof.tree_size)) == :included
    expect nodes_of(check_inclusion_proofs([proof], roots).witnesses)
      == if is_accepted { model.nodes(proof) } else { Map() }
  }
}

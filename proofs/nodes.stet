// Why each climb lists just the nodes that its proof has.

part of nodes

spec fn is_node_up_to(node: KnownNode, proof: Proof, top: NodeLevel) -> Bool {
  opaque
  (any level in 0..top { is_sibling(proof, level, node.span, node.hash) })
    or any level in 0..=top { is_ancestor(proof, level, node.span, node.hash) }
}

spec fn are_nodes_up_to(nodes: [KnownNode], proof: Proof, top: NodeLevel) -> Bool {
  opaque
  every node: KnownNode { nodes.has(node) == is_node_up_to(node, proof, top) }
}

proof fn one_more_level(
  below: [KnownNode],
  nodes: [KnownNode],
  reached: Hash,
  proof: Proof,
  level: Level,
) {
  require proof.is_well_formed() and are_nodes_up_to(below, proof, level)
  require level < height(proof.tree_size) and reached == proof.ancestor(level + 1)

  spec parent = KnownNode {
    span: ancestor_span(proof.index, proof.tree_size, level + 1),
    hash: reached,
  }

  spec span = sibling_span(proof.index, proof.tree_size, level)

  require if has_sibling(proof.index, proof.tree_size, level) {
    proof.path.get(proof.siblings_below(level)) is some(hash)
      and nodes == below + [KnownNode { span, hash }] + [parent]
  } else {
    nodes == below
  }

  claim are_nodes_up_to(nodes, proof, level + 1)

  // A node that's carried up is in the list already.
  if not has_sibling(proof.index, proof.tree_size, level) {
    proof.climbing_step(level)
    spans.only_child_is_the_parent(proof.index, proof.tree_size, level)
    prove is_ancestor(proof, level, parent.span, reached)
    prove is_node_up_to(parent, proof, level)
  }

  prove every node: KnownNode {
    is_node_up_to(node, proof, level + 1)
      == (is_node_up_to(node, proof, level)
        or is_sibling(proof, level, node.span, node.hash)
        or node == parent)
  }
}

proof fn root_is_the_last(nodes: [KnownNode], proof: Proof) {
  require proof.is_well_formed() and are_nodes_up_to(nodes, proof, height(proof.tree_size))
  claim are_nodes_of(nodes, proof) and proof.ancestor(height(proof.tree_size)) == proof.root()

  levels.top_is_whole_tree(proof.index, proof.tree_size)
  prove every level in height(proof.tree_size)..64 {
    not has_sibling(proof.index, proof.tree_size, level)
  } by {
    levels.no_sibling_above_root(proof.index, proof.tree_size, level)
  }
}

proof fn one_more_step(
  below: [KnownNode],
  step: Step,
  reached: Hashes,
  old_root: Hash,
  path: [Hash],
) {
  require path.last() == step.sibling and step.parent.has_hashes(reached, old_root, path)
  require are_nodes_under(below, step.parent.turn().child, old_root, path[..path.size - 1])

  spec sibling = KnownNode { span: step.parent.turn().sibling, hash: step.sibling }
  spec parent = KnownNode { span: step.parent.span(), hash: reached.newer }
  claim are_nodes_under(below + [sibling] + [parent], step.parent, old_root, path)
}

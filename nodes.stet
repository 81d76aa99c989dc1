// Remembers the interior nodes that have been hashed, so that none is hashed twice.
//
// A node is found by the hashes of both its children, and never by its place. So remembering one
// only ever gives what hashing would, and a forged sibling can't leak into another proof.

part proofs/nodes

import ./consistency { ConsistencyProof }
import ./descents { Descent, Hashes, Overlap, Step }
import ./hashing { Hash, hash_children, node_hash }
import ./levels { Level, NodeLevel, has_sibling, height, is_right_child }
import ./paths { Proof }
import ./spans {
  KnownNode, ancestor_span, are_nodes_of, is_ancestor, is_on_path, is_sibling, sibling_span,
}

pub type Nodes { parents: Map<(Hash, Hash), Hash> }
  claim every children, parent in @parents { parent == node_hash(children.0, children.1) }

pub fn Nodes.new() -> Nodes { Nodes { parents: Map() } }

pub fn Nodes.parent(edit self, left: Hash, right: Hash) -> Hash {
  claim result == node_hash(left, right)

  @parents.get_or_insert_by((left, right), () => hash_children(left, right))
}

// Where a path leads, and the nodes that it starts from, has as siblings and climbs through.
pub data Trail<Root> { reached: Root, nodes: List<KnownNode> }

pub fn Nodes.climb_inclusion(edit self, proof: Proof) -> Trail<Hash> {
  proved require proof.is_well_formed()
  claim result.reached == proof.root() and are_nodes_of(result.nodes, proof)

  Proof { index, tree_size, leaf_hash, path } = proof
  var reached = leaf_hash, used = 0, nodes = List<KnownNode>()
  nodes.reserve_exact(2 * path.size + 1)
  nodes.push(KnownNode { span: ancestor_span(index, tree_size, 0), hash: leaf_hash })
  for level in 0..height(tree_size) {
    invariant used == proof.siblings_below(level) and reached == proof.ancestor(level)
    invariant are_nodes_up_to(nodes, proof, level)

    proof proof.climbing_step(level)
    spec below = nodes
    if has_sibling(index, tree_size, level) {
      sibling = path[used]
      used += 1
      reached = if is_right_child(index, level) {
        @parent(sibling, reached)
      } else {
        @parent(reached, sibling)
      }

      nodes.push(KnownNode { span: sibling_span(index, tree_size, level), hash: sibling })
      nodes.push(KnownNode { span: ancestor_span(index, tree_size, level + 1), hash: reached })
    }

    proof one_more_level(below, nodes, reached, proof, level)
  }

  proof root_is_the_last(nodes, proof)
  Trail { reached, nodes }
}

// The nodes are those of the new tree.
pub fn Nodes.climb_consistency(
  edit self,
  proof: ConsistencyProof,
  old_root: Hash,
) -> Trail<Hashes> {
  proved require proof.is_well_formed()
  claim proof.top().has_hashes(result.reached, old_root, proof.path)
  claim are_nodes_under(result.nodes, proof.top(), old_root, proof.path)

  path = proof.path
  descent = Descent.new(proof.top(), old_root, path)
  var reached = descent.start(), nodes = List<KnownNode>()
  nodes.reserve_exact(2 * descent.steps.size + 1)
  nodes.push(KnownNode { span: descent.bottom.span(), hash: descent.bottom_hash })
  for depth, step in reverse descent.steps {
    invariant descent.node(depth).has_hashes(reached, old_root, path[..path.size - depth])
    invariant are_nodes_under(nodes, descent.node(depth), old_root, path[..path.size - depth])

    reached = step.climb(reached, (left, right) => @parent(left, right))
    proof one_more_step(nodes, step, reached, old_root, path[..path.size - depth])
    nodes.push(KnownNode { span: step.parent.turn().sibling, hash: step.sibling })
    nodes.push(KnownNode { span: step.parent.span(), hash: reached.newer })
  }

  Trail { reached, nodes }
}

// Whether these are just the nodes that a consistency path has, from `top` down.
pub spec fn are_nodes_under(
  nodes: [KnownNode],
  top: Overlap,
  old_root: Hash,
  path: [Hash],
) -> Bool {
  opaque
  every node: KnownNode {
    nodes.has(node) == is_on_path(node, top.first, top.old_size, top.size, old_root, path)
  }
}

// Remembers the interior nodes that have been hashed, so that none is hashed twice.
//
// A node is found by the hashes of both its children, and never by its place. So remembering one
// only ever gives what hashing would, and a forged sibling can't leak into another proof.

import ./consistency { ConsistencyProof }
import ./descents { Descent, Hashes, Overlap }
import ./hashing { Hash, hash_children, node_hash }
import ./levels { has_sibling, height, is_right_child }
import ./paths { Proof }
import ./spans { KnownNode, is_on_path }

pub type Nodes { parents: Map<(Hash, Hash), Hash> }
  claim every children, parent in @parents { parent == node_hash(children.0, children.1) }

pub fn Nodes.new() -> Nodes { Nodes { parents: Map() } }

pub fn Nodes.parent(edit self, left: Hash, right: Hash) -> Hash {
  claim result == node_hash(left, right)

  @parents.get_or_insert_by((left, right), () => hash_children(left, right))
}

// Returns the hash that a proof gives its leaf's ancestor at each level, up to the root.
pub fn Nodes.ancestors(edit self, proof: Proof) -> List<Hash> {
  proved require proof.is_well_formed()
  claim result.size == height(proof.tree_size) + 1 and result[result.size - 1] == proof.root()
  claim every level, node in result { node == proof.ancestor(level) }

  var ancestors: List<Hash> = [proof.leaf_hash], used = 0
  for level in 0..height(proof.tree_size) {
    invariant used == proof.siblings_below(level) and ancestors.size == level + 1
    invariant every below, node in ancestors { node == proof.ancestor(below) }

    proof proof.climbing_step(level)
    var node = ancestors[level]
    if has_sibling(proof.index, proof.tree_size, level) {
      sibling = proof.path[used]
      used += 1
      node = if is_right_child(proof.index, level) {
        @parent(sibling, node)
      } else {
        @parent(node, sibling)
      }
    }

    ancestors.push(node)
  }

  proof levels.top_is_whole_tree(proof.index, proof.tree_size)
  ancestors
}

// The two roots that a consistency path leads to, and the nodes that it has in the new tree.
pub data Growth { reached: Hashes, nodes: List<KnownNode> }

pub fn Nodes.climb_consistency(edit self, proof: ConsistencyProof, old_root: Hash) -> Growth {
  proved require proof.is_well_formed()
  claim result.is_of(proof.top(), old_root, proof.path)

  descent = Descent.new(proof.top(), old_root, proof.path)
  var growth = Growth { reached: descent.start(), nodes: [] }
  growth.nodes.reserve_exact(2 * descent.steps.size + 1)
  growth.nodes.push(KnownNode { span: descent.bottom.span(), hash: descent.bottom_hash })
  for depth, step in reverse descent.steps {
    invariant growth.is_of(descent.node(depth), old_root, proof.path[..proof.path.size - depth])

    growth.reached = step.climb(growth.reached, (left, right) => @parent(left, right))
    growth.nodes.push(KnownNode { span: step.turn.sibling, hash: step.sibling })
    growth.nodes.push(KnownNode { span: step.parent.span(), hash: growth.reached.newer })
  }

  growth
}

pub spec fn Growth.is_of(self, top: Overlap, old_root: Hash, path: [Hash]) -> Bool {
  top.has_hashes(@reached, old_root, path) and every node: KnownNode {
    @nodes.has(node) == is_on_path(node, top.first, top.old_size, top.size, old_root, path)
  }
}

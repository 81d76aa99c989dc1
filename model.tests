// A slow, plain log and verifier, written from RFC 9162. They call none of the package's code.

import sha256
import ./inclusion {
  ConsistencyProof, ConsistencyVerdict, Hash, Outcome, Proof, Verdict, WrongSibling,
}

pub fn leaf(number: Int) -> Hash { sha256.sha256(concat([[u8(0)], "entry {number}"])) }

pub fn leaves(count: Size) -> List<Hash> { List.filled_by(count, leaf) }

// A second log, which differs from that one only in one entry.
pub fn forked_leaves(count: Size, changed: Int) -> List<Hash> {
  List.filled_by(count, at => leaf(if at == changed { -100 - at } else { at }))
}

pub fn parent(left: Hash, right: Hash) -> Hash { sha256.sha256(concat([[u8(1)], left, right])) }

pub fn split(size: u64) -> u64 {
  var left = u64(1)
  while left < size - left { left *= 2 }
  left
}

// Section 2.1.1.
pub fn root(tree: [Hash]) -> Hash {
  if tree.size == 1 { return tree[0] }
  left = Int(split(u64(tree.size)))
  parent(root(tree[..left]), root(tree[left..]))
}

// Section 2.1.3.1.
fn path(index: Int, tree: [Hash]) -> List<Hash> {
  if tree.size == 1 { return [] }
  left = Int(split(u64(tree.size)))
  if index < left {
    path(index, tree[..left]) + [root(tree[left..])]
  } else {
    path(index - left, tree[left..]) + [root(tree[..left])]
  }
}

pub fn honest_proof(index: Int, tree: [Hash]) -> Proof {
  Proof {
    index: u64(index),
    tree_size: u64(tree.size),
    leaf_hash: tree[index],
    path: path(index, tree),
  }
}

pub fn length(index: u64, size: u64) -> Size {
  if size == 1 { return 0 }
  left = split(size)
  1 + if index < left { length(index, left) } else { length(index - left, size - left) }
}

// Section 2.1.3.2.
pub fn verdict(proof: Proof, known_root: Hash?) -> Verdict {
  if proof.index >= proof.tree_size { return :index_out_of_range }
  var index = proof.index, last = proof.tree_size - 1, node = proof.leaf_hash
  for sibling in proof.path {
    if last == 0 {
      return :wrong_path_length(length(proof.index, proof.tree_size))
    }

    if index % 2 == 1 or index == last {
      node = parent(sibling, node)
      while index % 2 == 0 and index != 0 { (index, last) = (index / 2, last / 2) }
    } else {
      node = parent(node, sibling)
    }

    (index, last) = (index / 2, last / 2)
  }

  if last != 0 {
    return :wrong_path_length(length(proof.index, proof.tree_size))
  }

  known = known_root else return :missing_root
  if node == known { :included } else { :root_mismatch(node) }
}

// The entries under a node, from `start` up to but not including `end`.
pub data Entries { start: u64, end: u64 }

// Section 2.1.4.1. This lists the nodes of the proof, for valid sizes.
pub fn consistency_nodes(old_size: u64, new_size: u64) -> List<Entries> {
  subproof(old_size, Entries { start: 0, end: new_size })
}

fn subproof(old_size: u64, node: Entries) -> List<Entries> {
  if node.end == old_size {
    return if node.start == 0 { [] } else { [node] }
  }

  middle = node.start + split(node.end - node.start)
  (left, right) = (Entries { ..node, end: middle }, Entries { ..node, start: middle })
  if old_size <= middle {
    subproof(old_size, left) + [right]
  } else {
    subproof(old_size, right) + [left]
  }
}

pub fn honest_consistency(old_size: Int, tree: [Hash]) -> ConsistencyProof {
  nodes = consistency_nodes(u64(old_size), u64(tree.size))
  ConsistencyProof {
    old_size: u64(old_size),
    new_size: u64(tree.size),
    path: nodes.map(node => root(tree[Int(node.start)..Int(node.end)])),
  }
}

// Section 2.1.4.2.
pub fn consistency_verdict(
  proof: ConsistencyProof,
  root_of: fn(u64) -> Hash?,
) -> ConsistencyVerdict {
  ConsistencyProof { old_size, new_size, .. } = proof
  if old_size == 0 or old_size > new_size { return :invalid_sizes }
  right_length = consistency_nodes(old_size, new_size).size
  if proof.path.size != right_length { return :wrong_path_length(right_length) }
  old_root = root_of(old_size) else return :missing_root(old_size)
  new_root = root_of(new_size) else return :missing_root(new_size)
  if old_size == new_size { return :consistent }

  var nodes = copy proof.path, index = old_size - 1, last = new_size - 1
  if old_size.is_power_of_two() { nodes.insert(0, old_root) }
  while index % 2 == 1 { (index, last) = (index / 2, last / 2) }
  var older = nodes[0], newer = nodes[0]
  for sibling in nodes[1..] {
    if index % 2 == 1 or index == last {
      (older, newer) = (parent(sibling, older), parent(sibling, newer))
      while index % 2 == 0 and index != 0 { (index, last) = (index / 2, last / 2) }
    } else {
      newer = parent(newer, sibling)
    }

    (index, last) = (index / 2, last / 2)
  }

  if newer != new_root { return :root_mismatch(newer) }
  if older != old_root { :fork(older) } else { :consistent }
}

// An interior node as one proof sees it. It covers the leaves from `start`, and its right child
// those from `middle`.
pub data InteriorNode { start: u64, middle: u64, left: Hash, right: Hash }

// Lists the interior nodes above a well-formed proof's leaf, one for each sibling in its path.
pub fn interior_nodes(proof: Proof) -> List<InteriorNode> {
  var spans = List<(u64, u64)>(), start = u64(0), end = proof.tree_size
  while end - start > 1 {
    middle = start + split(end - start)
    spans.insert(0, (start, middle))
    if proof.index < middle { end = middle } else { start = middle }
  }

  var found = List<InteriorNode>(), node = proof.leaf_hash
  for at, (first, middle) in spans {
    (left, right) = if proof.index < middle {
      (node, proof.path[at])
    } else {
      (proof.path[at], node)
    }

    found.push(InteriorNode { start: first, middle, left, right })
    node = parent(left, right)
  }

  found
}

// The hash that `witness` has for the sibling at a position in the suspect's path, if it has one.
pub fn confirmed(witness: Proof, suspect: Proof, position: Int) -> Hash? {
  if witness.tree_size != suspect.tree_size { return none }
  wanted = interior_nodes(suspect)[position]
  node = try interior_nodes(witness).first_where(each => each.middle == wanted.middle)
  if suspect.index < node.middle { node.right } else { node.left }
}

// What a whole batch shows. A failed proof is compared with the accepted proof of its tree that's
// just before it in order of index, and then with the one just after.
pub fn outcomes(proofs: [Proof], root_of: fn(u64) -> Hash?) -> List<Outcome> {
  var found = proofs.map(proof => Outcome {
    verdict: verdict(proof, root_of(proof.tree_size)),
    wrong_sibling: none,
  })

  order = List.filled_by(proofs.size, at => at).sorted_by(at => proofs[at].index)
  for rank, at in order {
    if found[at].verdict is not :root_mismatch(_) { continue }
    alike = order.map(
      other => found[other].verdict is :included and proofs[other].tree_size == proofs[at].tree_size
    )

    nearest = [alike[..rank].find_last(true), alike[rank..].find(true).map(gap => rank + gap)]
    wrongs = nearest.filter_map(witness => wrong_sibling(proofs, at, order[try witness]))
    found[at].wrong_sibling = wrongs.min_by(wrong => wrong.position)
  }

  found
}

fn wrong_sibling(proofs: [Proof], suspect: Int, witness: Int) -> WrongSibling? {
  for position, node in interior_nodes(proofs[suspect]) {
    expected = confirmed(proofs[witness], proofs[suspect], position) else continue
    if expected != proofs[suspect].path[position] {
      level = (node.middle - node.start).trailing_zeros()
      return WrongSibling { position, level, expected, confirmed_by: witness }
    }
  }

  none
}

// The sizes whose trees share an entry with one tree, given the sizes of the consistent proofs.
pub fn sharers(links: [(u64, u64)], tree_size: u64, index: u64) -> List<u64> {
  var found: List<u64> = [tree_size]
  for _ in links {
    for (a, b) in links {
      if a > index and b > index and (found.has(a) or found.has(b)) {
        found.push_unique(a)
        found.push_unique(b)
      }
    }
  }

  found
}

// The sizes of the proofs that are consistent.
pub fn links(proofs: [ConsistencyProof], root_of: fn(u64) -> Hash?) -> List<(u64, u64)> {
  consistent = proofs.filter(proof => consistency_verdict(proof, root_of) == :consistent)
  consistent.map(proof => (proof.old_size, proof.new_size))
}

// The entries under each sibling of a leaf, from the lowest up.
pub fn sibling_entries(index: u64, tree_size: u64) -> List<Entries> {
  var found = List<Entries>(), start = u64(0), end = tree_size
  while end - start > 1 {
    middle = start + split(end - start)
    found.insert(
      0,
      if index < middle { Entries { start: middle, end } } else { Entries { start, end: middle } },
    )
    if index < middle { end = middle } else { start = middle }
  }

  found
}

// Every node that a well-formed proof has a hash for: its leaf, its siblings and all that it climbs
// through.
pub fn nodes(proof: Proof) -> Map<Entries, Hash> {
  var own = Entries { start: proof.index, end: proof.index + 1 }
  var found = Map.of_pairs([(own, proof.leaf_hash)])
  for position, sibling in sibling_entries(proof.index, proof.tree_size) {
    found[sibling] = proof.path[position]
    (left, right) = if sibling.start < own.start { (sibling, own) } else { (own, sibling) }
    own = Entries { start: left.start, end: right.end }
    hash = parent(found[left], found[right])
    found[own] = hash
  }

  found
}

// Every node that a well-formed consistency proof has a hash for in its new tree: those in its
// path, the old root if it starts from that, and all that it climbs through.
pub fn new_tree_nodes(proof: ConsistencyProof, old_root: Hash) -> Map<Entries, Hash> {
  var listed = consistency_nodes(proof.old_size, proof.new_size), hashes = copy proof.path
  if proof.old_size.is_power_of_two() or proof.old_size == proof.new_size {
    listed.insert(0, Entries { start: 0, end: proof.old_size })
    hashes.insert(0, old_root)
  }

  var own = listed[0], found = Map.of_pairs([(listed[0], hashes[0])])
  for position in 1..listed.size {
    sibling = listed[position]
    found[sibling] = hashes[position]
    (left, right) = if sibling.start < own.start { (sibling, own) } else { (own, sibling) }
    own = Entries { start: left.start, end: right.end }
    hash = parent(found[left], found[right])
    found[own] = hash
  }

  found
}

// Every way in which an audit's accepted proofs contradict one of its proofs, the lowest first.
pub fn contradictions(
  suspect: Proof,
  proofs: [Proof],
  consistent: [(u64, u64)],
  root_of: fn(u64) -> Hash?,
) -> List<WrongSibling> {
  if verdict(suspect, root_of(suspect.tree_size)) is not :root_mismatch(_) { return [] }
  known = proofs.map(proof => if verdict(proof, root_of(proof.tree_size)) == :included {
    nodes(proof)
  } else {
    Map()
  })

  var found = List<WrongSibling>()
  above = interior_nodes(suspect)
  for position, sibling in sibling_entries(suspect.index, suspect.tree_size) {
    level = (above[position].middle - above[position].start).trailing_zeros()

    // Trees that share an entry share all of those before it, by the same chain.
    trees = sharers(consistent, suspect.tree_size, sibling.end - 1)
    for confirmed_by, witness in proofs {
      expected = known[confirmed_by].get(sibling) else continue
      if trees.has(witness.tree_size) and expected != suspect.path[position] {
        found.push(WrongSibling { position, level, expected, confirmed_by })
      }
    }
  }

  found
}

// The sizes that an audit asks about, which are those of its well-formed proofs.
pub fn asked_sizes(proofs: [Proof], consistency_proofs: [ConsistencyProof]) -> Set<u64> {
  var found = Set<u64>()
  for proof in proofs {
    if verdict(proof, none) == :missing_root { found.add(proof.tree_size) }
  }

  for proof in consistency_proofs {
    if consistency_verdict(proof, _ => none) is :missing_root(_) {
      found.extend([proof.old_size, proof.new_size])
    }
  }

  found
}

// The nodes of each accepted proof, each consistent proof and each root that's asked about.
pub fn shown_nodes(
  proofs: [Proof],
  consistency_proofs: [ConsistencyProof],
  root_of: fn(u64) -> Hash?,
) -> List<Map<Entries, Hash>> {
  var found =
    proofs.filter(proof => verdict(proof, root_of(proof.tree_size)) == :included).map(nodes)
  for proof in consistency_proofs {
    if consistency_verdict(proof, root_of) == :consistent
        and root_of(proof.old_size) is some(hash) {
      found.push(new_tree_nodes(proof, hash))
    }
  }

  for size in asked_sizes(proofs, consistency_proofs) {
    if root_of(size) is some(hash) {
      found.push(Map.of_pairs([(Entries { start: 0, end: size }, hash)]))
    }
  }

  found
}

// The nodes that two of these have different hashes for, the one to report first.
pub fn disputed_nodes(known: [Map<Entries, Hash>]) -> List<Entries> {
  var found = List<Entries>()
  for one in known {
    for other in known {
      for node, hash in one {
        if other.get(node) is some(theirs) and theirs != hash { found.push_unique(node) }
      }
    }
  }

  found.sorted_by(node => (node.end, node.end - node.start))
}

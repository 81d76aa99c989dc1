// A slow, plain log and verifier, written from RFC 9162. They call none of the package's code.

import random
import sha256
import ./inclusion {
  ConsistencyProof, ConsistencyVerdict, Hash, Outcome, Proof, Verdict, WrongSibling,
}

pub fn leaf(number: Int) -> Hash { sha256.sha256(concat([[u8(0)], "entry {number}"])) }

pub fn leaves(count: Size) -> List<Hash> { List.filled_by(count, leaf) }

// A second log, which differs from that one only in one entry.
pub fn forked_leaves(count: Size, changed: Int) -> List<Hash> {
  List.filled_by(count, at => leaf(if at == changed { -100 - at } else { at }))
}

fn parent(left: Hash, right: Hash) -> Hash { sha256.sha256(concat([[u8(1)], left, right])) }

fn split(size: u64) -> u64 {
  var left = u64(1)
  while left < size - left { left *= 2 }
  left
}

// Section 2.1.1.
pub fn root(tree: [Hash]) -> Hash {
  if tree.size == 1 { return tree[0] }
  left = Int(split(u64(tree.size)))
  parent(root(tree[..left]), root(tree[left..]))
}

// Section 2.1.3.1.
fn path(index: Int, tree: [Hash]) -> List<Hash> {
  if tree.size == 1 { return [] }
  left = Int(split(u64(tree.size)))
  if index < left {
    path(index, tree[..left]) + [root(tree[left..])]
  } else {
    path(index - left, tree[left..]) + [root(tree[..left])]
  }
}

pub fn honest_proof(index: Int, tree: [Hash]) -> Proof {
  Proof {
    index: u64(index),
    tree_size: u64(tree.size),
    leaf_hash: tree[index],
    path: path(index, tree),
  }
}

pub fn length(index: u64, size: u64) -> Size {
  if size == 1 { return 0 }
  left = split(size)
  1 + if index < left { length(index, left) } else { length(index - left, size - left) }
}

// Section 2.1.3.2.
pub fn verdict(proof: Proof, known_root: Hash?) -> Verdict {
  if proof.index >= proof.tree_size { return :index_out_of_range }
  var index = proof.index, last = proof.tree_size - 1, node = proof.leaf_hash
  for sibling in proof.path {
    if last == 0 {
      return :wrong_path_length(length(proof.index, proof.tree_size))
    }

    if index % 2 == 1 or index == last {
      node = parent(sibling, node)
      while index % 2 == 0 and index != 0 { (index, last) = (index / 2, last / 2) }
    } else {
      node = parent(node, sibling)
    }

    (index, last) = (index / 2, last / 2)
  }

  if last != 0 {
    return :wrong_path_length(length(proof.index, proof.tree_size))
  }

  known = known_root else return :missing_root
  if node == known { :included } else { :root_mismatch(node) }
}

// The entries under a node, from `start` up to but not including `end`.
pub data Entries { start: u64, end: u64 }

// Section 2.1.4.1. This lists the nodes of the proof, for valid sizes.
pub fn consistency_nodes(old_size: u64, new_size: u64) -> List<Entries> {
  subproof(old_size, Entries { start: 0, end: new_size })
}

fn subproof(old_size: u64, node: Entries) -> List<Entries> {
  if node.end == old_size {
    return if node.start == 0 { [] } else { [node] }
  }

  middle = node.start + split(node.end - node.start)
  (left, right) = (Entries { ..node, end: middle }, Entries { ..node, start: middle })
  if old_size <= middle {
    subproof(old_size, left) + [right]
  } else {
    subproof(old_size, right) + [left]
  }
}

pub fn honest_consistency(old_size: Int, tree: [Hash]) -> ConsistencyProof {
  nodes = consistency_nodes(u64(old_size), u64(tree.size))
  ConsistencyProof {
    old_size: u64(old_size),
    new_size: u64(tree.size),
    path: nodes.map(node => root(tree[Int(node.start)..Int(node.end)])),
  }
}

// Section 2.1.4.2.
pub fn consistency_verdict(
  proof: ConsistencyProof,
  root_of: fn(u64) -> Hash?,
) -> ConsistencyVerdict {
  ConsistencyProof { old_size, new_size, .. } = proof
  if old_size == 0 or old_size > new_size { return :invalid_sizes }
  right_length = consistency_nodes(old_size, new_size).size
  if proof.path.size != right_length { return :wrong_path_length(right_length) }
  old_root = root_of(old_size) else return :missing_root(old_size)
  new_root = root_of(new_size) else return :missing_root(new_size)
  if old_size == new_size { return :consistent }

  var nodes = copy proof.path, index = old_size - 1, last = new_size - 1
  if old_size.is_power_of_two() { nodes.insert(0, old_root) }
  while index % 2 == 1 { (index, last) = (index / 2, last / 2) }
  var older = nodes[0], newer = nodes[0]
  for sibling in nodes[1..] {
    if index % 2 == 1 or index == last {
      (older, newer) = (parent(sibling, older), parent(sibling, newer))
      while index % 2 == 0 and index != 0 { (index, last) = (index / 2, last / 2) }
    } else {
      newer = parent(newer, sibling)
    }

    (index, last) = (index / 2, last / 2)
  }

  if newer != new_root { return :root_mismatch(newer) }
  if older != old_root { :fork(older) } else { :consistent }
}

// An interior node as one proof sees it. It covers the leaves from `start`, and its right child
// those from `middle`.
pub data Fork { start: u64, middle: u64, left: Hash, right: Hash }

// Lists the interior nodes above a well-formed proof's leaf, one for each sibling in its path.
pub fn forks(proof: Proof) -> List<Fork> {
  var spans = List<(u64, u64)>(), start = u64(0), end = proof.tree_size
  while end - start > 1 {
    middle = start + split(end - start)
    spans.insert(0, (start, middle))
    if proof.index < middle { end = middle } else { start = middle }
  }

  var found = List<Fork>(), node = proof.leaf_hash
  for at, (first, middle) in spans {
    (left, right) = if proof.index < middle {
      (node, proof.path[at])
    } else {
      (proof.path[at], node)
    }

    found.push(Fork { start: first, middle, left, right })
    node = parent(left, right)
  }

  found
}

// The hash that `witness` has for the sibling at a position in the suspect's path, if it has one.
pub fn confirmed(witness: Proof, suspect: Proof, position: Int) -> Hash? {
  if witness.tree_size != suspect.tree_size { return none }
  wanted = forks(suspect)[position]
  fork = try forks(witness).first_where(each => each.middle == wanted.middle)
  if suspect.index < fork.middle { fork.right } else { fork.left }
}

// What a whole batch shows. A failed proof is compared with the accepted proof of its tree that's
// just before it in order of index, and then with the one just after.
pub fn outcomes(proofs: [Proof], root_of: fn(u64) -> Hash?) -> List<Outcome> {
  var found = proofs.map(proof => Outcome {
    verdict: verdict(proof, root_of(proof.tree_size)),
    wrong_sibling: none,
  })

  order = List.filled_by(proofs.size, at => at).sorted_by(at => proofs[at].index)
  for rank, at in order {
    if found[at].verdict is not :root_mismatch(_) { continue }
    alike = order.map(
      other => found[other].verdict is :included and proofs[other].tree_size == proofs[at].tree_size
    )

    nearest = [alike[..rank].find_last(true), alike[rank..].find(true).map(gap => rank + gap)]
    wrongs = nearest.filter_map(witness => wrong_sibling(proofs, at, order[try witness]))
    found[at].wrong_sibling = wrongs.min_by(wrong => wrong.position)
  }

  found
}

fn wrong_sibling(proofs: [Proof], suspect: Int, witness: Int) -> WrongSibling? {
  for position, fork in forks(proofs[suspect]) {
    expected = confirmed(proofs[witness], proofs[suspect], position) else continue
    if expected != proofs[suspect].path[position] {
      level = (fork.middle - fork.start).trailing_zeros()
      return WrongSibling { position, level, expected, confirmed_by: witness }
    }
  }

  none
}

// The sizes whose trees share an entry with one tree, given the sizes of the consistent proofs.
pub fn sharers(links: [(u64, u64)], tree_size: u64, index: u64) -> List<u64> {
  var found: List<u64> = [tree_size]
  for _ in links {
    for (a, b) in links {
      if a > index and b > index and (found.has(a) or found.has(b)) {
        found.push_unique(a)
        found.push_unique(b)
      }
    }
  }

  found
}

// The sizes of the proofs that are consistent.
pub fn links(proofs: [ConsistencyProof], root_of: fn(u64) -> Hash?) -> List<(u64, u64)> {
  consistent = proofs.filter(proof => consistency_verdict(proof, root_of) == :consistent)
  consistent.map(proof => (proof.old_size, proof.new_size))
}

// The entries under each sibling of a leaf, from the lowest up.
pub fn sibling_entries(index: u64, tree_size: u64) -> List<Entries> {
  var found = List<Entries>(), start = u64(0), end = tree_size
  while end - start > 1 {
    middle = start + split(end - start)
    found.insert(
      0,
      if index < middle { Entries { start: middle, end } } else { Entries { start, end: middle } },
    )
    if index < middle { end = middle } else { start = middle }
  }

  found
}

// Every node that a well-formed proof has a hash for: its leaf, its siblings and all that it climbs
// through.
pub fn nodes(proof: Proof) -> Map<Entries, Hash> {
  var own = Entries { start: proof.index, end: proof.index + 1 }
  var found = Map.of_pairs([(own, proof.leaf_hash)])
  for position, sibling in sibling_entries(proof.index, proof.tree_size) {
    found[sibling] = proof.path[position]
    (left, right) = if sibling.start < own.start { (sibling, own) } else { (own, sibling) }
    own = Entries { start: left.start, end: right.end }
    hash = parent(found[left], found[right])
    found[own] = hash
  }

  found
}

// Every node that a well-formed consistency proof has a hash for in its new tree: those in its
// path, the old root if it starts from that, and all that it climbs through.
pub fn new_tree_nodes(proof: ConsistencyProof, old_root: Hash) -> Map<Entries, Hash> {
  var listed = consistency_nodes(proof.old_size, proof.new_size), hashes = copy proof.path
  if proof.old_size.is_power_of_two() or proof.old_size == proof.new_size {
    listed.insert(0, Entries { start: 0, end: proof.old_size })
    hashes.insert(0, old_root)
  }

  var own = listed[0], found = Map.of_pairs([(listed[0], hashes[0])])
  for position in 1..listed.size {
    sibling = listed[position]
    found[sibling] = hashes[position]
    (left, right) = if sibling.start < own.start { (sibling, own) } else { (own, sibling) }
    own = Entries { start: left.start, end: right.end }
    hash = parent(found[left], found[right])
    found[own] = hash
  }

  found
}

// Every way in which an audit's accepted proofs contradict one of its proofs, the lowest first.
pub fn contradictions(
  suspect: Proof,
  proofs: [Proof],
  consistent: [(u64, u64)],
  root_of: fn(u64) -> Hash?,
) -> List<WrongSibling> {
  if verdict(suspect, root_of(suspect.tree_size)) is not :root_mismatch(_) { return [] }
  known = proofs.map(proof => if verdict(proof, root_of(proof.tree_size)) == :included {
    nodes(proof)
  } else {
    Map()
  })

  var found = List<WrongSibling>()
  suspect_forks = forks(suspect)
  for position, sibling in sibling_entries(suspect.index, suspect.tree_size) {
    level = (suspect_forks[position].middle - suspect_forks[position].start).trailing_zeros()

    // Trees that share an entry share all of those before it, by the same chain.
    trees = sharers(consistent, suspect.tree_size, sibling.end - 1)
    for confirmed_by, witness in proofs {
      expected = known[confirmed_by].get(sibling) else continue
      if trees.has(witness.tree_size) and expected != suspect.path[position] {
        found.push(WrongSibling { position, level, expected, confirmed_by })
      }
    }
  }

  found
}

// The sizes that an audit asks about, which are those of its well-formed proofs.
pub fn asked_sizes(proofs: [Proof], consistency_proofs: [ConsistencyProof]) -> Set<u64> {
  var found = Set<u64>()
  for proof in proofs {
    if verdict(proof, none) == :missing_root { found.add(proof.tree_size) }
  }

  for proof in consistency_proofs {
    if consistency_verdict(proof, _ => none) is :missing_root(_) {
      found.extend([proof.old_size, proof.new_size])
    }
  }

  found
}

// The nodes of each accepted proof, each consistent proof and each root that's asked about.
pub fn shown_nodes(
  proofs: [Proof],
  consistency_proofs: [ConsistencyProof],
  root_of: fn(u64) -> Hash?,
) -> List<Map<Entries, Hash>> {
  var found =
    proofs.filter(proof => verdict(proof, root_of(proof.tree_size)) == :included).map(nodes)
  for proof in consistency_proofs {
    if consistency_verdict(proof, root_of) == :consistent
        and root_of(proof.old_size) is some(hash) {
      found.push(new_tree_nodes(proof, hash))
    }
  }

  for size in asked_sizes(proofs, consistency_proofs) {
    if root_of(size) is some(hash) {
      found.push(Map.of_pairs([(Entries { start: 0, end: size }, hash)]))
    }
  }

  found
}

// The nodes that two of these have different hashes for, the one to report first.
pub fn disputed_nodes(known: [Map<Entries, Hash>]) -> List<Entries> {
  var found = List<Entries>()
  for one in known {
    for other in known {
      for node, hash in one {
        if other.get(node) is some(theirs) and theirs != hash { found.push_unique(node) }
      }
    }
  }

  found.sorted_by(node => (node.end, node.end - node.start))
}

// Generated batches draw on only a few trees and forgeries, so that their proofs overlap.
pub table Tree | size: Size {
  single       | 1
  seven        | 7
  eight        | 8
  thirteen     | 13
  unknown      | 9
  forked       | 6
}

pub type Damage = intact | sibling(u8, Bool) | entry(Bool) | index(u8) | shorter | longer
pub data Recipe { tree: Tree, index: u8, damage: Damage, more_damage: Damage? }

// The history has no root for the unknown tree, and another log's for the forked one.
pub fn stored_root(tree_size: u64) -> Hash? {
  if tree_size == Tree.unknown.size { return none }
  if tree_size == Tree.forked.size { return leaf(-1) }
  root(leaves(Int(tree_size)))
}

pub fn cook(recipe: Recipe) -> Proof {
  var proof = honest_proof(Int(recipe.index) % recipe.tree.size, leaves(recipe.tree.size))
  damage(edit proof, recipe.damage)
  if recipe.more_damage is some(more) { damage(edit proof, more) }
  proof
}

fn damage(edit proof: Proof, how: Damage) {
  match how {
    :intact => {}
    :sibling(pick, which) => if proof.path.size > 0 {
      proof.path[Int(pick) % proof.path.size] = leaf(-2 - Int(which))
    }
    :entry(which) => proof.leaf_hash = leaf(-2 - Int(which))
    :index(index) => proof.index = index % 16
    :shorter => _ = proof.path.pop()
    :longer => proof.path.push(leaf(-2))
  }
}

// A log that can be of any size, since it repeats one leaf. These are its complete subtrees' roots.
// The same hashes turn up at every position, which only their places can tell apart.
const repeated: List<Hash> = repeated_subtrees()

fn repeated_subtrees() -> List<Hash> {
  var roots: List<Hash> = [leaf(0)]
  for level in 0..63 { roots.push(parent(roots[level], roots[level])) }
  roots
}

fn repeated_root(size: u64) -> Hash {
  if size.is_power_of_two() { return repeated[size.trailing_zeros()] }
  parent(repeated_root(split(size)), repeated_root(size - split(size)))
}

fn repeated_path(index: u64, size: u64) -> List<Hash> {
  if size == 1 { return [] }
  left = split(size)
  if index < left {
    repeated_path(index, left) + [repeated_root(size - left)]
  } else {
    repeated_path(index - left, size - left) + [repeated_root(left)]
  }
}

// The consistency proof between any two valid sizes of that log.
pub fn repeated_consistency(old_size: u64, new_size: u64) -> ConsistencyProof {
  path = consistency_nodes(old_size, new_size).map(node => repeated_root(node.end - node.start))
  ConsistencyProof { old_size, new_size, path }
}

pub data Batch { proofs: List<Proof>, heads: Map<u64, Hash> }

// Draws a batch from a few nearby sizes of that log, of any magnitude. Its indexes come in clusters
// of any width, some of its proofs come twice, and some of its roots are missing or wrong.
pub fn any_batch(seed: u64, count: Size) -> Batch {
  var rng = random.new(seed), proofs = List<Proof>(), heads = Map<u64, Hash>()
  largest = any_number(edit rng) | 1
  sizes = List.filled_by(1 + rng.below(4), _ => largest - any_number(edit rng) % largest)
  for size in sizes {
    match rng.below(8) {
      0 => {}
      1 => heads[size] = leaf(-1)
      else => heads[size] = repeated_root(size)
    }
  }

  centers = [0, largest - 1, any_number(edit rng)]
  while proofs.size < count {
    tree_size = sizes[rng.below(sizes.size)]
    index = (centers[rng.below(3)] ^ (any_number(edit rng) >> rng.below(64))) % tree_size
    var proof = Proof {
      index,
      tree_size,
      leaf_hash: leaf(0),
      path: repeated_path(index, tree_size),
    }

    for _ in 0..2 { damage(edit proof, any_damage(edit rng)) }
    if rng.below(8) == 0 { proofs.push(proof) }
    proofs.push(proof)
  }

  rng.shuffle(edit proofs)
  Batch { proofs, heads }
}

// Each width is as likely as any other, except that the full 64 bits are favored.
fn any_number(edit rng: random.Rng) -> u64 {
  bits = (u64(rng.below(1 << 32)) << 32) | u64(rng.below(1 << 32))
  if rng.below(8) == 0 { bits } else { bits >> rng.below(64) }
}

fn any_damage(edit rng: random.Rng) -> Damage {
  match rng.below(24) {
    0..=2 => :sibling(u8(rng.below(256)), rng.below(2) == 0)
    3 => :entry(rng.below(2) == 0)
    4 => :index(u8(rng.below(256)))
    5 => if rng.below(2) == 0 { :shorter } else { :longer }
    else => :intact
  }
}

pub data Audit {
  proofs: List<Proof>,
  consistency_proofs: List<ConsistencyProof>,
  heads: Map<u64, Hash>,
  logs: Map<u64, List<Hash>>,  // The leaves that each size's root is of.
}

// Draws an audit of a few small trees. Each is from one of three logs that have forked, and some of
// their roots are missing. The proofs are from the log that has the newer or only root, and some
// are damaged.
pub fn any_audit(seed: u64, count: Size) -> Audit {
  var rng = random.new(seed), logs = Map<u64, List<Hash>>(), heads = Map<u64, Hash>()
  largest = 2 + rng.below(22)
  forks = [-1, -1, rng.below(largest), rng.below(largest)]
  for _ in 0..2 + rng.below(6) {
    size = 1 + rng.below(largest)
    logs[u64(size)] = forked_leaves(size, forks[rng.below(forks.size)])
  }

  for size, tree in logs {
    if rng.below(12) > 0 { heads[size] = root(tree) }
  }

  trees = logs.values()
  proofs = List.filled_by(count, _ => {
    tree = trees[rng.below(trees.size)]
    var proof = honest_proof(rng.below(tree.size), tree)
    for _ in 0..3 { damage(edit proof, any_damage(edit rng)) }
    proof
  })

  consistency_proofs = List.filled_by(rng.below(2 * trees.size), _ => {
    pair = List.filled_by(2, _ => trees[rng.below(trees.size)]).sorted_by(tree => tree.size)
    var proof = honest_consistency(pair[0].size, pair[1])
    damage_consistency(edit proof, any_damage(edit rng))
    proof
  })

  Audit { proofs, consistency_proofs, heads, logs }
}

fn damage_consistency(edit proof: ConsistencyProof, how: Damage) {
  match how {
    :intact => {}
    :sibling(pick, which) => if proof.path.size > 0 {
      proof.path[Int(pick) % proof.path.size] = leaf(-2 - Int(which))
    }
    :entry(_) => (proof.old_size, proof.new_size) = (proof.new_size, proof.old_size)
    :index(size) => proof.old_size = size % 16
    :shorter => _ = proof.path.pop()
    :longer => proof.path.push(leaf(-2))
  }
}

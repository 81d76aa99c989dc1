import ./fixtures { forge, honest }
import ./model

// Forges these siblings of leaf 4 in a tree of 13, and compares that proof with an honest one.
fn compare(forged: [Int], witness_index: Int) -> WrongSibling? {
  tree = model.leaves(13)
  (suspect, witness) = (forge(4, 13, forged), honest(witness_index, 13))
  level = levels.find_parting(4, u64(witness_index)) else 0
  start = witness_index.round_down(1 << level)
  first_wrong_sibling(suspect, witness, model.root(tree[start..min(start + (1 << level), 13)]), 7)
}

test "a sibling is checked against the node that the witness climbs through" {
  expected = model.root(model.leaves(13)[6..8])
  expect compare([1], 7) == WrongSibling { position: 1, level: 1, expected, confirmed_by: 7 }
}

test "a sibling is checked against the witness's own, once their paths have met" {
  expect compare([2], 7)?.expected == model.root(model.leaves(4))
}

test "a witness says nothing about the nodes below where the paths meet" {
  expect compare([0], 7) is none
  expect compare([0, 1, 2], 12) is none
  expect compare([0, 1, 2, 3], 12)?.position == 3
}

test "the lowest wrong sibling is the one reported" { expect compare([1, 3], 5)?.position == 1 }

test "honest proofs never contradict each other" { expect compare([], each(0..13)) is none }

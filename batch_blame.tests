import ./fixtures { forge, honest }
import ./generators { Recipe, Tree, cook, stored_root }
import ./inclusion { Outcome, verify_batch }
import ./model

fn outcomes(proofs: [Proof]) -> List<Outcome> { verify_batch(proofs, stored_root) }

test "a forged sibling is pinned on its own proof, whichever comes first" {
  expect outcomes([forge(4, 13, [1]), honest(6, 13)]).map(outcome => "{outcome}")
    == ["sibling 1 disagrees with a node that proof 1 confirmed", "included"]
  expect outcomes([honest(4, 13), forge(6, 13, [1])]).map(outcome => "{outcome}")
    == ["included", "sibling 1 disagrees with a node that proof 0 confirmed"]
}

test "a hundred proofs that agree on a forgery don't outvote one honest proof" {
  found = outcomes(List.filled(100, forge(4, 13, [2])) + [honest(5, 13)])
  expect found[100] == Outcome { verdict: :included, wrong_sibling: none }
  expect found[..100].all(outcome => outcome.wrong_sibling?.confirmed_by == 100)
}

test "the nearer neighbor shows the lower sibling, on either side" {
  expect outcomes([honest(0, 13), forge(4, 13, [0, 2]), honest(5, 13)])[1].wrong_sibling?.position
    == 0
  expect outcomes([honest(4, 13), forge(5, 13, [0, 3]), honest(12, 13)])[1].wrong_sibling?.position
    == 0
}

test "a sibling's position and level differ where the path skips a level" {
  expected = model.root(model.leaves(13)[8..12])
  expect outcomes([forge(12, 13, [0]), honest(9, 13)])[0].wrong_sibling
    == WrongSibling { position: 0, level: 2, expected, confirmed_by: 1 }
}

test "no sibling is blamed without an accepted proof of the same tree that shows it's wrong" {
  proofs = each(
    [forge(4, 13, [0]), forge(5, 13, [1])],
    [forge(4, 13, [0]), honest(0, 13)],
    [forge(4, 13, [0]), honest(5, 8)],
    [Proof { ..honest(4, 13), leaf_hash: model.leaf(-1) }, honest(5, 13)],
  )

  expect outcomes(proofs)[0] is Outcome { verdict: :root_mismatch(_), wrong_sibling: none }
}

test "if the stored root is another log's, every proof shows the root that it leads to" {
  size = Tree.forked.size
  expected = Outcome {
    verdict: :root_mismatch(model.root(model.leaves(size))),
    wrong_sibling: none,
  }

  expect outcomes(List.filled_by(size, index => honest(index, size))) == List.filled(size, expected)
}

// Compares every failed proof with every accepted one.
fn check_against_model(proofs: [Proof]) {
  expected = proofs.map(proof => model.verdict(proof, stored_root(proof.tree_size)))
  accepted = List.filled_by(proofs.size, at => at).filter(at => expected[at] == :included)
  for at, outcome in outcomes(proofs) {
    suspect = proofs[at]
    positions =
      List.filled_by(if expected[at] is :root_mismatch(_) { suspect.path.size } else { 0 }, n => n)
    lowest = positions.find_where(
      position => accepted.any(
        witness => model.confirmed(proofs[witness], suspect, position) is some(hash)
          and hash != suspect.path[position]
      )
    )

    expect outcome.verdict == expected[at]
    expect outcome.wrong_sibling?.position == lowest
    if outcome.wrong_sibling is some(wrong) {
      expect accepted.has(wrong.confirmed_by)
      expect model.confirmed(proofs[wrong.confirmed_by], suspect, wrong.position) == wrong.expected
      expect wrong.expected
        == honest(Int(suspect.index), Int(suspect.tree_size)).path[wrong.position]
    }
  }
}

test "a batch blames the lowest sibling that any accepted proof contradicts" (
  recipes: List<Recipe>,
) {
  check_against_model(recipes.map(cook))
}

test "a wholly forged path has its lowest contradicted sibling blamed, wherever two witnesses are" {
  witnesses = List.filled_by(7, index => honest(index, 7))
  for proof in witnesses {
    suspect = Proof { ..proof, path: proof.path.map(_ => model.leaf(-1)) }
    for first in witnesses {
      for second in witnesses { check_against_model([first, suspect, second]) }
    }
  }
}

import ./hashing { hash_children }
import ./model

test "a node is the same one from either child, but not in another place" {
  (left, right) = (model.leaf(0), model.leaf(1))
  var parents = Parents.new(4)
  parents.start_level(4)
  expect parents.add(6, left, right) == 0
  expect parents.add(7, right, left) == 0
  expect parents.add(7, left, right) == 1
  expect parents.add(8, left, right) == 2
}

test "forgeries that aim at one slot are still told apart, and each is still shared" {
  forgeries = List.filled_by(3 * most_probes, number => {
    var hash = model.leaf(0)
    hash[31 - number] ^= 1
    hash
  })

  var parents = Parents.new(forgeries.size)
  for sibling in [model.leaf(1), model.leaf(2)] {
    parents.start_level(forgeries.size)
    for number, forgery in forgeries { expect parents.add(0, forgery, sibling) == number }
    for number, forgery in forgeries { expect parents.add(1, sibling, forgery) == number }
    expect parents.crowded.size == forgeries.size - most_probes
    parents.hash_all()
    expect parents.hashes == forgeries.map(forgery => hash_children(forgery, sibling))
  }
}

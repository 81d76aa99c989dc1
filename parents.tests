import ./hashing { hash_children }
import ./model

test "a parent is the same one from either child, but not in another place" {
  (left, right) = (model.leaf(0), model.leaf(1))
  var parents = Parents.new([left, right, left, left])
  parents.pair(0, 6, right)
  parents.pair(1, 7, left)
  parents.pair(2, 7, right)
  parents.pair(3, 8, right)
  expect parents.climb() == 3
  expect [1, 2, 3].map(other => parents.is_shared(0, other)) == [true, false, false]
  expect parents.node(1) == hash_children(left, right)
  expect parents.node(2) == hash_children(right, left)
}

test "a node that's carried up stays as it was, when the climber that hashed it moves on" {
  (left, right) = (model.leaf(0), model.leaf(1))
  var parents = Parents.new([left, left])
  for climber in 0..2 { parents.pair(climber, 4, right) }
  expect parents.climb() == 1

  carried = each(0, 1)
  parents.carry(carried)
  parents.pair(1 - carried, 2, right)
  expect parents.climb() == 1
  expect parents.node(carried) == hash_children(left, right)
  expect parents.node(1 - carried) == hash_children(hash_children(left, right), right)
}

test "forgeries that aim at one slot are still told apart, and each is still shared" {
  forgeries = List.filled_by(3 * most_rounds, number => {
    var hash = model.leaf(0)
    hash[31 - number] ^= 1
    hash
  })

  nodes = forgeries + forgeries
  var parents = Parents.new(nodes)
  for climber in 0..nodes.size { parents.pair(climber, 0, model.leaf(1)) }
  expect parents.climb() == forgeries.size
  for climber, node in nodes {
    expect parents.node(climber) == hash_children(node, model.leaf(1))
  }
}

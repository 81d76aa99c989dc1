import ./hashing { hash_children }
import ./model

fn route(index: u64, tree_size: u64, path: [Hash]) -> Route {
  Route { index, last_index: tree_size - 1, path }
}

test "a parent is the same one from either child, but not in another place" {
  nodes = model.leaves(2)
  (left, right) = (nodes[0], nodes[1])
  var parents = Parents.new([left, right, left, left])
  var routes = [
    route(6, 10, nodes[1..]),
    route(7, 10, nodes[..1]),
    route(7, 10, nodes[1..]),
    route(8, 10, nodes[1..]),
  ]

  expect parents.climb([0, 1, 2, 3], edit routes, 0) == 3
  expect [1, 2, 3].map(other => parents.is_shared(0, other)) == [true, false, false]
  expect parents.node(1) == hash_children(left, right)
  expect parents.node(2) == hash_children(right, left)
}

test "a node that's carried up stays as it was, when the climber that hashed it moves on" {
  path = model.leaves(2)
  shared = hash_children(model.leaf(-1), path[0])
  carried = each(0, 1)
  var parents = Parents.new([model.leaf(-1), model.leaf(-1)])
  var routes = List.filled_by(2, climber => route(4, if climber == carried { 6 } else { 8 }, path))
  expect parents.climb([0, 1], edit routes, 0) == 1
  expect parents.climb([0, 1], edit routes, 1) == 1
  expect parents.node(carried) == shared
  expect parents.node(1 - carried) == hash_children(shared, path[1])
}

test "forgeries that aim at one slot are still told apart, and each is still shared" {
  forgeries = List.filled_by(3 * most_rounds, number => {
    var hash = model.leaf(0)
    hash[31 - number] ^= 1
    hash
  })

  nodes = forgeries + forgeries
  path = model.leaves(1)
  var parents = Parents.new(nodes), routes = nodes.map(_ => route(0, 2, path))
  expect parents.climb(List.filled_by(nodes.size, at => at), edit routes, 0) == forgeries.size
  for climber, node in nodes { expect parents.node(climber) == hash_children(node, path[0]) }
}

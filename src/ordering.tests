import ./samples { sketch }

test "a wait that other waits imply isn't essential" {
  order = Ordering(sketch("a b<a c<a d<a,b,c"))
  expect order.essential == [[], [0], [0], [1, 2]]
  expect order.later[0].list() == [1, 2, 3]
  expect order.is_before(0, 3) and not order.is_before(3, 0) and not order.is_before(1, 2)
}

test "orderings differ by a lost or invented wait, but not by a redundant one" {
  expect is_same_ordering([[], [0], [1]], [[], [0], [0, 1]])
  expect not is_same_ordering([[], [0], [1]], [[], [0], [0]])
  expect not is_same_ordering([[], [0], [0]], [[], [0], [1]])
  expect not is_same_ordering([[], [0]], [[1], [0]])
}

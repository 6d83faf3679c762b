test "blocks are given out once each, in the order that was foretold" {
  var space = Space.new(BitSet.of([200, 5, 70]))
  expect space.next() == 5 and space.next_but_one() == 70
  expect [space.use_next(), space.use_next(), space.use_next()] == [5, 70, 200]
  expect space.free_count == 0
}

test "a retired block is given out again only once it's reclaimed" {
  var space = Space.new(BitSet.of([5, 70]))
  space.retire([space.use_next()])
  expect space.free_count == 1

  space.reclaim()
  expect space.free_count == 2 and space.next() == 70 and space.next_but_one() == 5
}

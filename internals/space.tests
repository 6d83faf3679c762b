test "blocks are given out once each, in the order that was foretold" {
  var space = Space.new(BitSet.of([200, 5, 70]))
  expect space.next() == 5 and space.next_but_one() == 70
  expect [space.use_next(), space.use_next(), space.use_next()] == [5, 70, 200]
  expect space.free_count == 0
}

test "the best file changes as releases do" {
  var ranking = Ranking.new()
  expect ranking.best() is none

  ranking.adjust(7, 3)
  ranking.adjust(8, 2)
  ranking.adjust(9, 0)
  expect ranking.best() == 7

  ranking.adjust(7, -2)
  expect ranking.best() == 8

  ranking.remove(7)
  ranking.remove(8)
  expect ranking.best() == 9
}

test "each of the files that tie is sometimes chosen" {
  var ranking = Ranking.new()
  for slot, release in [2, 1, 2, 2] { ranking.adjust(slot, release) }
  expect Set.of(List.filled_by(50, _ => ranking.best() else -1)) == Set.of([0, 2, 3])
}

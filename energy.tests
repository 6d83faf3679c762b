const costs = Costs { startup: 500, block_write: 100 }

test "the startup is paid once, and only if there's something to flush" {
  expect costs.price(0) == 0
  expect costs.price(1) == 600
  expect costs.price(10) == 1500
}

test "a reserve pays only for whole blocks" {
  expect costs.blocks_within(0) == 0
  expect costs.blocks_within(599) == 0
  expect costs.blocks_within(600) == 1
  expect costs.blocks_within(1599) == 10
}

test stored {
  1_000_000, 5000, 3000  => 8_000_000
  4700, 5000, 3300       => 33_158
  4700, 3300, 3300       => 0
  4700, 1000, 3300       => 0
  0xffff_ffff, 0xffff, 0 => 9_223_090_561_878
}

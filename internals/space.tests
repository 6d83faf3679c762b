const use = Use { slot: 0, is_pointer: false, index: 0 }

fn space_of(free: [u32]) -> Space {
  var space = Space.new(2, 300)
  for block in 2..300 {
    if not free.has(u32(block)) { expect space.use_block(u32(block), proof_only(use)) }
  }

  space
}

fn Space.take_next(edit self) -> u32 { @use_next(proof_only(use)) }

test "a block that's outside the space or already taken is refused" {
  var space = space_of([5, 70])
  expect not space.use_block(each(0, 1, 6, 300), proof_only(use))
  expect space.free_count == 2
}

import ./device { Geometry }
import ./simulator { Simulator }
import ./tests/support/rig { costs, noise }

// The simulator is a device that meets the conditions of `read_after_cut`'s claims.
test "the bytes after a cut are the acknowledged ones, whatever the size of a block" {
  block_size = each(256, 512, 4096, 1 << 20)
  reserve = costs.price(min_reserve_blocks)
  with Device = Simulator.new(Geometry { block_size, block_count: 12 }, costs, reserve) {
    format(max_files: 2)
    var files = mount(costs, reserve), expected = noise(2 * block_size + 10)
    file = files.open("a")
    files.append(file, expected)
    files.sync()

    // The proof doesn't follow the bytes around these, since they're from an earlier mount.
    files = mount(costs, reserve)
    files.write(file, block_size - 2, "over")
    expected[block_size - 2..block_size + 2].copy_from("over")
    files.append(file, "more")
    expect read_after_cut(edit files, file) == expected + "more".bytes
  }
}

test "the name after a cut is the last one that was acknowledged" {
  reserve = costs.price(min_reserve_blocks)
  with Device = Simulator.new(Geometry { block_size: 256, block_count: 12 }, costs, reserve) {
    format(max_files: 2)
    var files = mount(costs, reserve)
    file = files.open("a")
    for name in ["b", "c"] { files.rename(file, name) }
    name = each("a", "b", "c")
    expect find_after_cut(edit files, name) == if name == "c" { file } else { none }
  }
}

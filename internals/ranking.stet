// Finds the file whose saving would release the most blocks, without looking at every file.

must only panic explicitly

import random

// A file's position in the directory.
pub type Slot = Size

pub type Ranking {
  pub readonly releases: Map<Slot, Size> = Map(),
  // The files that have each release. These are Maps because a Set can't be read by position.
  levels: List<Map<Slot, ()>> = [Map()],
  // No file is above this level.
  top: Size = 0,
  tie_breaker: random.Rng = random.new(0),
}
  claim @top < @levels.size
  claim every slot, release in @releases { release <= @top and @levels[release].has(slot) }
  claim every release, level in @levels {
    every slot, _ in level { @releases.get(slot) == release }
  }

pub fn Ranking.new() -> Ranking { Ranking {} }

// Changes a file's release. A file that isn't ranked yet starts from 0.
pub fn Ranking.adjust(edit self, slot: Slot, change: Int) {
  require 0 <= (@releases.get(slot) else 0) + change < 1 << 56
  claim @releases.get(slot) == ((old @releases).get(slot) else 0) + change
  claim every other: Slot {
    other == slot or @releases.get(other) == (old @releases).get(other)
  }

  before = @releases.get(slot) else 0
  after: Size = before + change
  @levels[before].swap_remove(slot)
  @levels.grow_to(after + 1, Map())
  @levels[after][slot] = ()
  @releases[slot] = after
  @top = max(@top, after)
}

pub fn Ranking.remove(edit self, slot: Slot) {
  claim not @releases.has(slot)
  claim every other: Slot {
    other == slot or @releases.get(other) == (old @releases).get(other)
  }

  if @releases.swap_remove(slot) is some(release) { @levels[release].swap_remove(slot) }
}

// Ties are broken by chance. When sensors take turns and don't all fit, saving the oldest would
// always save the one that's needed next, and saving the newest would keep idle files forever.
pub fn Ranking.best(edit self) -> Slot? {
  claim identical(@releases, old @releases)
  claim match result {
    some(slot) => @releases.has(slot) and every _, other in @releases { other <= @releases[slot] }
    none => every slot: Slot { not @releases.has(slot) }
  }

  while @top > 0 and @levels[@top].is_empty() { @top -= 1 }
  tied = @levels[@top].size
  if tied == 0 { return none }
  @levels[@top].key_at(@tie_breaker.below(tied))
}

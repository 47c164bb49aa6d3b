// Picks some of a long series of cases, from all over it, and the same ones each time.

import random

// Returns the positions of the wanted number of things, in order. The things come in groups of
// these sizes, and each group gets its share to within one.
pub fn spread(wanted: Size, groups: [Size]) -> List<Size> {
  require wanted <= groups.sum()

  if wanted == 0 { return [] }

  total = groups.sum()
  var picks = List<Size>(), start = 0, rng = random.new(0)
  for size in groups {
    share = (wanted * (start + size) + total / 2) / total - picks.size

    // The group is cut into even stretches, with one pick somewhere in each. Cases come from nested
    // loops, so a fixed step could fall in with one, and only ever meet one kind.
    for turn in 0..share {
      (from, to) = (turn * size / share, (turn + 1) * size / share)
      picks.push(start + from + rng.below(to - from))
    }

    start += size
  }

  picks
}

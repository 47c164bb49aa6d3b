// Which two sides may make a case.

import ./edits { Edit, Step }
import ./numbering { Numbering }

internal fn is_allowed(size: Size, ours: Edit, theirs: Edit, is_ordered: Bool) -> Bool {
  ids = numbering_for(ours, theirs)
  ours.fits(size, ids)
    and theirs.fits(size, ids)
    // With one edit a side, there are only ids for two new items.
    and (ours is :two(_, _) or theirs is :two(_, _) or not ids.skips_any_from(size + 2))
    and if is_ordered {
      ids.is_plain(size) and can_pair(ours, theirs)
    } else {
      not ours.reorders() and not theirs.reorders()
    }
}

internal fn numbering_for(ours: Edit, theirs: Edit) -> Numbering {
  ((a, b), (c, d)) = (ours.new_ids(), theirs.new_ids())
  Numbering {}.skipping(a).skipping(b).skipping(c).skipping(d)
}

// Whether two sides may make a case that has an order. They may not if it would matter which of two
// swapped items had moved, or on which side of an old item its replacement was put, since a merge
// would be graded on something that it can't know. The two exceptions below are so common that they
// have a set reading instead.
internal fn can_pair(one: Edit, other: Edit) -> Bool {
  stays_clear_of(one, other) and stays_clear_of(other, one)
}

fn stays_clear_of(side: Edit, other: Edit) -> Bool {
  if other.replaced() is some(id) {
    // A lone insertion beside the old item counts as being at the replacement's place.
    return side.kind() == :insert or side.replaced() == id or not puts_within(side, id, id + 1)
  }

  // If one of two swapped items is deleted, the other is taken to have moved.
  if (side, other) is (:delete(_), :swap(_)) { return true }

  first = swapped_by(other) else return true
  (a, b) = side.steps()
  not puts_within(side, first, first + 2)
    and leaves_swap_alone(a, first)
    and leaves_swap_alone(b, first)
}

fn swapped_by(side: Edit) -> Size? {
  match side.steps() {
    (:swap(id), _) | (_, :swap(id)) => id
    else => none
  }
}

// Whether a side inserts or moves an item to any gap from low to high.
fn puts_within(side: Edit, low: Int, high: Int) -> Bool {
  if side.replaced() is some(id) { return low <= id + 1 and id <= high }
  (first, second) = side.steps()
  (first is :insert(_, gap, _) | :move(_, gap) and low <= gap <= high)
    or (second is :insert(_, other, _) | :move(_, other) and low <= other <= high)
}

fn leaves_swap_alone(made: Step, first: Size) -> Bool {
  match made {
    :keep | :change(_, _) | :insert(_, _, _) => true
    :delete(id) | :move(id, _) => not (first <= id <= first + 1)
    :swap(id) => id == first or (id - first).abs() > 2
  }
}

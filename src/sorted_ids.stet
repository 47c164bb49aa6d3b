// A map may keep its entries sorted, and would then only ever see new items at its end. So where
// order doesn't matter, a case is also tried with new ids that sort just where they're put.

import ./cases { Case }
import ./edits { Edit, Step }
import ./numbering { Numbering }

// Takes sides whose new ids count up from the size, and numbers all the items again so that each
// new one sorts where it's put, and they keep their order among themselves. This is none if no ids
// can do both, or if the given ones already do.
internal fn with_sorted_ids(size: Size, ours: Edit, theirs: Edit) -> Case? {
  if not inserts_before_end(size, ours) and not inserts_before_end(size, theirs) { return none }
  if has_unsorted_block(ours) or has_unsorted_block(theirs) { return none }

  ((a, b), (c, d)) = (ours.steps(), theirs.steps())
  steps = [a, b, c, d]
  var ids = Numbering {}
  for made in steps {
    :insert(id, gap, _) = made else continue

    // Ids can't both keep their order and follow the gaps, if a lower one is in a later gap.
    if steps.any(other => other is :insert(later, its_gap, _) and id <= later and gap > its_gap) {
      return none
    }

    ids = ids.skipping(sorted_id(size, id, gap))
  }

  Case {
    size,
    ours: Edit.of(renumbered(size, ids, a), renumbered(size, ids, b)),
    theirs: Edit.of(renumbered(size, ids, c), renumbered(size, ids, d)),
    is_ordered: false,
  }
}

fn inserts_before_end(size: Size, side: Edit) -> Bool {
  (first, second) = side.steps()
  (first is :insert(_, gap, _) and gap < size) or (second is :insert(_, other, _) and other < size)
}

fn has_unsorted_block(side: Edit) -> Bool {
  side.block() is some((first, second)) and first > second
}

// Before a new item come the base's items up to its gap, and the new items that have lower ids.
fn sorted_id(size: Size, id: Size, gap: Size) -> Size { gap + id - size }

fn renumbered(size: Size, ids: Numbering, made: Step) -> Step {
  match made {
    :keep => :keep
    :insert(id, gap, version) => :insert(sorted_id(size, id, gap), gap, version)
    :delete(position) => :delete(ids.id_at(position))
    :change(position, version) => :change(ids.id_at(position), version)
    :move(_, _) | :swap(_) => panic("nothing moves where order doesn't matter")
  }
}

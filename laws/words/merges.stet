// The laws' words for what's right or wrong with a merged document.

part of proved

// The merge holds each wanted item once and nothing else, and keeps both sides' orders, places and
// blocks.
spec fn combines(case: Case, base: [Item], ours: [Item], theirs: [Item], merged: [Item]) -> Bool {
  (every item: Item { merged.has(item) == is_wanted(base, ours, theirs, item) })
    and merged.all_distinct(item => item)
    and (not case.is_ordered
      or (keeps_order(merged, ours, case.ours, case.theirs)
        and keeps_order(merged, theirs, case.theirs, case.ours)
        and keeps_places(case, merged)
        and has_whole_blocks(case, merged)))
}

// Any two of a side's items are in that side's order, unless only the other side moved one of them,
// or swapped the two.
spec fn keeps_order(merged: [Item], side: [Item], own: Edit, other: Edit) -> Bool {
  every at, later in merged {
    every i in 0..at {
      if not is_reordered_by(other, own, later.id, merged[i].id) {
        not is_before(side, later.id, merged[i].id)
      }
    }
  }
}

// Items that are put at different places are in the order of those places. With one edit a side,
// there's no need to ask that, since an item is always left between them.
spec fn keeps_places(case: Case, merged: [Item]) -> Bool {
  every at, later in merged {
    every i in 0..at {
      if case.ours is :two(_, _) or case.theirs is :two(_, _) {
        not is_put_earlier(case, later.id, merged[i].id)
      }
    }
  }
}

// Nothing is inside a block, unless the other side inserts one of its items too.
spec fn has_whole_blocks(case: Case, merged: [Item]) -> Bool {
  every at, later in merged {
    every i in 0..at {
      if is_one_sides_block(case, merged[i].id, later.id) { i + 1 == at }
    }
  }
}

// The merge shows this edit.
spec fn has_survived(case: Case, made: SingleEdit, merged: [Item]) -> Bool {
  match made {
    :keep => true
    :delete(id) => every item in merged { item.id != id }
    :change(id, version) => merged.has(Item { id, version })
    :insert(id, gap) | :move(id, gap) => merged.has(Item { id, version: kept_version(case, id) })
      and (not case.is_ordered or is_at_gap(case, id, gap, merged))
    // If one of the two is deleted, `a_deletion_settles_a_swap` gives the whole result.
    :swap(id) => (is_before(merged, id + 1, id) or is_deleted(case, id) or is_deleted(case, id + 1))
      and not is_before(merged, id, id + 1)
  }
}

// The item comes after just those of the base's items that were before the gap. One that was moved
// may be anywhere.
spec fn is_at_gap(case: Case, id: Size, gap: Size, merged: [Item]) -> Bool {
  every at, item in merged {
    every neighbor_at, neighbor in merged {
      if item.id == id and stays_put(case, neighbor) { (neighbor_at < at) == (neighbor.id < gap) }
    }
  }
}

// The base's items, with first and then second put in at the gap.
spec fn stands_after_insertions(
  case: Case,
  id: Size,
  at: Int,
  gap: Int,
  first: Int,
  second: Int,
) -> Bool {
  (id == first or id == second or is_in_base(case, id))
    and at == position_after_insertions(case, id, gap, first, second)
}

spec fn position_after_insertions(case: Case, id: Int, gap: Int, first: Int, second: Int) -> Int {
  if id == first { return gap }
  if id == second { return gap + 1 }
  position = position_in_base(case, id)
  if position < gap { position } else { position + 2 }
}

// Two items are the other way round in the merge than in the right one.
spec fn differs_in_order(case: Case, right: [Item], merged: [Item]) -> Bool {
  case.is_ordered and any at, later in merged {
    any i in 0..at { is_before(right, later.id, merged[i].id) }
  }
}

// A move or a swap of wanted items wasn't made.
spec fn is_a_move_dropped(case: Case, merged: [Item]) -> Bool {
  (any item in merged {
    is_kept(case, item)
      and is_left_behind(case, merged, item)
      and not passes_only_deleted_items(case, item.id)
  })
    or any first in merged {
      any second in merged { is_left_unswapped(case, merged, first, second) }
    }
}

// Each copy of a moved item is still in its old place among the wanted items that nobody moved.
spec fn is_left_behind(case: Case, merged: [Item], item: Item) -> Bool {
  (moves(case.ours, item.id) or moves(case.theirs, item.id)) and every at, found in merged {
    every other_at, other in merged {
      if found == item and is_kept(case, other) and stays_put(case, other) {
        (other_at < at) == (other.id < item.id)
      }
    }
  }
}

// Two swapped items are still in their old order, whichever copies of them are compared.
spec fn is_left_unswapped(case: Case, merged: [Item], first: Item, second: Item) -> Bool {
  is_swapped(case, first.id, second.id)
    and (is_kept(case, first) and is_kept(case, second))
    and every at, item in merged {
      if item == first { not merged[..at].has(second) }
    }
}

// Two wanted items that nobody moved, or swapped with each other, have changed places, whichever
// copies of them are compared.
spec fn have_changed_places(case: Case, merged: [Item], first: Item, second: Item) -> Bool {
  first.id < second.id
    and not is_swapped(case, first.id, second.id)
    and (is_kept(case, first) and stays_put(case, first) and merged.has(first))
    and (is_kept(case, second) and stays_put(case, second) and merged.has(second))
    and every at, item in merged {
      if item == second { not merged[..at].has(first) }
    }
}

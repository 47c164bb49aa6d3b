// Each kind of harm is counted in its own column. What the columns mean is read from the three
// documents, as in right_merges.stet.

part of proved

pub proof fn each_harm_has_its_column(
  case: Case,
  base: List<Item>,
  ours: List<Item>,
  theirs: List<Item>,
  merged: List<Item>,
  harms: List<Harm>,
) {
  require base == case.base_items(), ours == case.our_items(), theirs == case.their_items()
  require not cannot_both_hold(case), harms == harms_in(judge(case, :clean(merged)))

  spec is_item_missing = any item: Item {
    is_wanted(base, ours, theirs, item) and not merged.has(item)
  }

  claim harms.has(:resurrected)
    == any item in merged { base.has(item) and not (ours.has(item) and theirs.has(item)) }
  claim harms.has(:corrupted) == any at, item in merged {
    not (base.has(item) or ours.has(item) or theirs.has(item))
      or (is_wanted(base, ours, theirs, item) and merged[..at].has(item))
  }

  claim harms.has(:lost_work) == (is_item_missing or is_a_move_dropped(case, merged))

  the_documents_show_the_edits(case)
  the_wanted_items_survive(case, base, ours, theirs)

  each_wrong_item_is_counted(case, merged, judge(case, :clean(merged)))
  if not is_item_missing {
    only_a_dropped_move_is_lost(case, merged, judge(case, :clean(merged)))
  }
}

proof fn each_wrong_item_is_counted(case: Case, merged: List<Item>, verdict: Verdict) {
  require not case.is_contradictory(), verdict == judge(case, :clean(merged))

  claim every item: Item {
    if case.survives(item) and not merged.has(item) { harms_in(verdict).has(:lost_work) }
  }

  claim harms_in(verdict).has(:resurrected)
    == any item in merged { is_left_by(case, :keep, item) and not case.survives(item) }
  claim harms_in(verdict).has(:corrupted) == any at, item in merged {
    if case.survives(item) { merged[..at].has(item) } else { not is_left_by(case, :keep, item) }
  }
}

proof fn only_a_dropped_move_is_lost(case: Case, merged: List<Item>, verdict: Verdict) {
  require not cannot_both_hold(case), verdict == judge(case, :clean(merged))
  require every item: Item {
    if case.survives(item) { merged.has(item) }
  }

  claim harms_in(verdict).has(:lost_work) == is_a_move_dropped(case, merged)

  prove not case.is_contradictory()
  prove every item: Item { is_kept(case, item) == case.survives(item) }
  prove every item: Item {
    is_left_behind(case, merged, item) == is_in_old_place(case, merged, item)
  }

  prove every item in merged {
    if case.survives(item) and is_in_old_place(case, merged, item) {
      verdict is :damaged(found) and found.has(:lost_move(item))
    }
  } by {
    an_unmade_move_is_named(case, merged, item, verdict)
  }

  prove every first in merged {
    every second in merged {
      is_left_unswapped(case, merged, first, second)
        == (is_swapped(case, first.id, second.id) and is_reversed(case, merged, second, first))
    }
  }

  if verdict is :damaged(found) {
    prove every damage in found {
      if damage is :lost_swap(first, second) {
        merged.has(first) and merged.has(second) and is_left_unswapped(case, merged, first, second)
      }
    }
  }
}

proof fn an_unmade_move_is_named(case: Case, merged: List<Item>, item: Item, verdict: Verdict) {
  require not case.is_contradictory(), verdict == judge(case, :clean(merged))
  require every wanted: Item {
    if case.survives(wanted) { merged.has(wanted) }
  }

  require case.survives(item), is_in_old_place(case, merged, item)

  claim verdict is :damaged(found) and found.has(:lost_move(item))

  // The move passes two items, and the other side can only have touched one of them.
  made = if moves(case.ours, item) { case.ours } else { case.theirs }
  step = if made is :move(id, gap) and gap > id { 1 } else { -1 }
  next = Item { id: item.id + step }
  passed = if is_untouched(case, next) { next } else { Item { id: item.id + 2 * step } }
  prove case.survives(passed) and stays_put(case, passed) and merged.has(passed)
  prove if step > 0 {
    is_reversed(case, merged, passed, item)
  } else {
    is_reversed(case, merged, item, passed)
  }
}

// Here `right` is any right merge of the case.
pub proof fn disorder_has_its_column(
  case: Case,
  right: List<Item>,
  merged: List<Item>,
  verdict: Verdict,
  harms: List<Harm>,
) {
  require judge(case, :clean(right)) is :correct
  require verdict == judge(case, :clean(merged)), harms == harms_in(verdict)

  claim if harms.has(:misordered) {
    case.is_ordered and any at, later in merged {
      any i in 0..at { is_before(right, later.id, merged[i].id) }
    }
  }

  claim if is_permutation(merged, right)
      and verdict is not :correct
      and not is_a_move_dropped(case, merged) {
    every harm: Harm { harms.has(harm) == (harm == :misordered) }
  }

  if is_permutation(merged, right)
      and verdict is :damaged(found)
      and not is_a_move_dropped(case, merged) {
    only_a_dropped_move_is_lost(case, merged, verdict)
    prove every damage in found { damage is :misordered(_, _) }
  }
}

pub proof fn other_damage_hides_no_disorder(
  case: Case,
  merged: List<Item>,
  first: Item,
  second: Item,
  harms: List<Harm>,
) {
  require case.is_ordered,
    not cannot_both_hold(case),
    have_changed_places(case, merged, first, second)
  require harms == harms_in(judge(case, :clean(merged)))

  claim harms.has(:misordered)

  // These steps keep the search short.
  prove case.survives(first), case.survives(second), not case.is_contradictory()
  prove is_reversed(case, merged, first, second)
  prove not is_in_old_place(case, merged, first), not is_in_old_place(case, merged, second)
}

pub proof fn damage_always_has_a_column(case: Case, answer: Answer, verdict: Verdict) {
  require verdict == judge(case, answer)

  claim harms_in(verdict).is_empty() == (verdict is not :damaged(_))
  claim harms_in(verdict).has(:missed_conflict)
    == (cannot_both_hold(case) and answer is not :conflict)
  claim if answer is :garbled and not cannot_both_hold(case) {
    every harm: Harm { harms_in(verdict).has(harm) == (harm == :corrupted) }
  }
}

spec fn is_a_move_dropped(case: Case, merged: [Item]) -> Bool {
  (any item in merged { is_kept(case, item) and is_left_behind(case, merged, item) })
    or any first in merged {
      any second in merged { is_left_unswapped(case, merged, first, second) }
    }
}

// Each copy of a moved item is still in its old place among the wanted items that nobody moved.
spec fn is_left_behind(case: Case, merged: [Item], item: Item) -> Bool {
  (moves(case.ours, item) or moves(case.theirs, item)) and every at, found in merged {
    every other_at, other in merged {
      if found == item and is_kept(case, other) and stays_put(case, other) {
        (other_at < at) == (other.id < item.id)
      }
    }
  }
}

// Two swapped items are still in their old order, whichever copies of them are compared.
spec fn is_left_unswapped(case: Case, merged: [Item], first: Item, second: Item) -> Bool {
  is_swapped(case, first.id, second.id)
    and (is_kept(case, first) and is_kept(case, second))
    and every at, item in merged {
      if item == first { not merged[..at].has(second) }
    }
}

// Two wanted items that nobody moved, or swapped with each other, have changed places, whichever
// copies of them are compared.
spec fn have_changed_places(case: Case, merged: [Item], first: Item, second: Item) -> Bool {
  first.id < second.id
    and not is_swapped(case, first.id, second.id)
    and (is_kept(case, first) and stays_put(case, first) and merged.has(first))
    and (is_kept(case, second) and stays_put(case, second) and merged.has(second))
    and every at, item in merged {
      if item == second { not merged[..at].has(first) }
    }
}

// A side wrote this item, or both left it.
spec fn is_kept(case: Case, item: Item) -> Bool {
  writes(case.ours, item)
    or writes(case.theirs, item)
    or (is_left_by(case, case.ours, item) and is_left_by(case, case.theirs, item))
}

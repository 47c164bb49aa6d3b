// Each kind of harm is counted in its own column. What the columns mean is read from the three
// documents, as in right_merges.stet.

part of proved

pub proof fn each_harm_has_its_column(
  case: Case,
  base: List<Item>,
  ours: List<Item>,
  theirs: List<Item>,
  merged: List<Item>,
  harms: List<Harm>,
) {
  require base == case.base_items(), ours == case.our_items(), theirs == case.their_items()
  require not cannot_both_hold(case), harms == harms_in(judge(case, :clean(merged)))

  spec is_item_missing = any item: Item {
    is_wanted(base, ours, theirs, item) and not merged.has(item)
  }

  claim harms.has(:resurrected)
    == any item in merged { base.has(item) and not (ours.has(item) and theirs.has(item)) }
  claim harms.has(:corrupted) == any at, item in merged {
    not (base.has(item) or ours.has(item) or theirs.has(item))
      or (is_wanted(base, ours, theirs, item) and merged[..at].has(item))
  }

  claim harms.has(:lost_work) == (is_item_missing or is_a_move_dropped(case, merged))

  contradictions_are_found(case)
  the_documents_show_the_edits(case)
  the_wanted_items_survive(case, base, ours, theirs)

  each_wrong_item_is_counted(case, merged, judge(case, :clean(merged)))
  if not is_item_missing {
    only_a_dropped_move_is_lost(case, merged, judge(case, :clean(merged)))
  }
}

proof fn each_wrong_item_is_counted(case: Case, merged: List<Item>, verdict: Verdict) {
  require not case.is_contradictory(), verdict == judge(case, :clean(merged))

  claim every item: Item {
    if case.survives(item) and not merged.has(item) { harms_in(verdict).has(:lost_work) }
  }

  claim harms_in(verdict).has(:resurrected)
    == any item in merged { is_left_by(case, :keep, item) and not case.survives(item) }
  claim harms_in(verdict).has(:corrupted) == any at, item in merged {
    if case.survives(item) { merged[..at].has(item) } else { not is_left_by(case, :keep, item) }
  }

  prove every item: Item { is_original(case, item) == is_left_by(case, :keep, item) } by {
    the_base_is_read(case, item)
  }

  prove every at, item in merged {
    if (if case.survives(item) { merged[..at].has(item) } else { not is_original(case, item) }) {
      harms_in(verdict).has(:corrupted)
    }
  }

  if verdict is :damaged(found) {
    prove every damage in found {
      if damage is :duplicated(_) | :invented(_) | :garbled {
        any at, item in merged {
          if case.survives(item) { merged[..at].has(item) } else { not is_original(case, item) }
        }
      }
    }
  }
}

proof fn only_a_dropped_move_is_lost(case: Case, merged: List<Item>, verdict: Verdict) {
  require not cannot_both_hold(case), verdict == judge(case, :clean(merged))
  require every item: Item {
    if case.survives(item) { merged.has(item) }
  }

  claim harms_in(verdict).has(:lost_work) == is_a_move_dropped(case, merged)

  the_judge_reads_the_edits(case)
  prove every item: Item {
    is_left_behind(case, merged, item) == is_in_old_place(case, merged, item)
  }

  prove every item in merged {
    if case.survives(item)
        and is_in_old_place(case, merged, item)
        and not passes_only_deleted_items(case, item.id) {
      verdict is :damaged(found) and found.has(:lost_move(item))
    }
  } by {
    an_unmade_move_is_named(case, merged, item, verdict)
  }

  prove every first in merged {
    every second in merged {
      is_left_unswapped(case, merged, first, second)
        == (is_swapped(case, first.id, second.id) and is_reversed(case, merged, second, first))
    }
  }

  prove every first in merged {
    every second in merged {
      if is_left_unswapped(case, merged, first, second) {
        verdict is :damaged(found) and found.has(:lost_swap(first, second))
      }
    }
  }

  if verdict is :damaged(found) {
    prove every damage in found {
      if damage is :lost_swap(first, second) {
        merged.has(first) and merged.has(second) and is_left_unswapped(case, merged, first, second)
      }
    }

    prove every item in merged {
      every other in merged {
        if is_in_old_place(case, merged, item) and passes_only_deleted_items(case, item.id) {
          not is_reversed(case, merged, item, other) and not is_reversed(case, merged, other, item)
        }
      }
    } by {
      a_move_past_nothing_changes_no_order(case, merged, item, other)
    }

    prove every damage in found {
      if damage is :lost_move(item) {
        merged.has(item)
          and is_kept(case, item)
          and is_left_behind(case, merged, item)
          and not passes_only_deleted_items(case, item.id)
      }
    }

    prove if harms_in(verdict).has(:lost_work) {
      any damage in found { damage is :lost_move(_) | :lost_swap(_, _) }
    }
  }
}

proof fn a_move_past_nothing_changes_no_order(case: Case, merged: [Item], item: Item, other: Item) {
  require not cannot_both_hold(case), passes_only_deleted_items(case, item.id)
  require is_in_old_place(case, merged, item), is_left_behind(case, merged, item)

  claim not is_reversed(case, merged, item, other), not is_reversed(case, merged, other, item)

  the_judge_reads_the_edits(case)
  if case.is_ordered and is_kept(case, other) and is_kept(case, item) and other != item {
    prove stays_put(case, other)
    prove goes_before(case, other.id, item.id) == (other.id < item.id),
      goes_before(case, item.id, other.id) == (item.id < other.id)
  }
}

proof fn an_unmade_move_is_named(case: Case, merged: List<Item>, item: Item, verdict: Verdict) {
  require not case.is_contradictory(), verdict == judge(case, :clean(merged))
  require every wanted: Item {
    if case.survives(wanted) { merged.has(wanted) }
  }

  require case.survives(item), is_in_old_place(case, merged, item)
  require not passes_only_deleted_items(case, item.id)

  claim verdict is :damaged(found) and found.has(:lost_move(item))

  the_judge_reads_the_edits(case)
  passed = first_passed(case, item.id)
  a_move_passes_a_wanted_item(case, item, passed)
  prove merged.has(passed), merged.has(item)
  prove if passed.id > item.id {
    is_reversed(case, merged, passed, item)
  } else {
    is_reversed(case, merged, item, passed)
  }
}

proof fn a_move_passes_a_wanted_item(case: Case, item: Item, passed: Item) {
  require not cannot_both_hold(case), moves(case.ours, item.id) or moves(case.theirs, item.id)
  require not passes_only_deleted_items(case, item.id), passed == first_passed(case, item.id)

  claim case.is_ordered, is_kept(case, passed), stays_put(case, passed), passed.id != item.id
  claim if passed.id > item.id {
    goes_before(case, passed.id, item.id)
  } else {
    goes_before(case, item.id, passed.id)
  }

  an_ordered_base_skips_no_id(case, passed.id)
}

// The other side can only have taken away two of the items that a move passes.
spec fn first_passed(case: Case, id: Size) -> Item {
  step = if gap_in(case, id) is some(gap) and gap > id { 1 } else { -1 }
  steps = if not is_gone(case, id + step) {
    1
  } else if not is_gone(case, id + 2 * step) {
    2
  } else {
    3
  }

  passed = Size.of(id + if step > 0 { steps } else { -steps }) else id
  Item { id: passed, version: kept_version(case, passed) }
}

spec fn is_gone(case: Case, id: Int) -> Bool {
  is_deleted(case, id) or (Size.of(id) is some(moved) and gap_in(case, moved) is not none)
}

// Here `right` is any right merge of the case.
pub proof fn disorder_has_its_column(
  case: Case,
  right: List<Item>,
  merged: List<Item>,
  verdict: Verdict,
  harms: List<Harm>,
) {
  require judge(case, :clean(right)) is :correct
  require verdict == judge(case, :clean(merged)), harms == harms_in(verdict)

  claim if harms.has(:misordered) { differs_in_order(case, right, merged) }
  claim if is_permutation(merged, right)
      and verdict is not :correct
      and not is_a_move_dropped(case, merged) {
    every harm: Harm { harms.has(harm) == (harm == :misordered) }
  }

  contradictions_are_found(case)
  if verdict is :damaged(found) {
    prove every damage in found {
      if damage is :misordered(_, _) | :split_block(_, _, _) {
        differs_in_order(case, right, merged)
      }
    } by {
      if damage is :misordered(first, second) {
        // Every right merge has these two the other way round.
        a_reversed_pair_differs(case, right, merged, first, second)
      }

      if damage is :split_block(item, first, second) {
        a_split_block_differs(case, right, merged, item, first, second)
      }
    }
  }

  if is_permutation(merged, right)
      and verdict is :damaged(found)
      and not is_a_move_dropped(case, merged) {
    only_a_dropped_move_is_lost(case, merged, verdict)
    prove every damage in found { damage is :misordered(_, _) | :split_block(_, _, _) }
  }
}

proof fn a_reversed_pair_differs(
  case: Case,
  right: [Item],
  merged: [Item],
  first: Item,
  second: Item,
) {
  require not case.is_contradictory(),
    is_faithful(case, right),
    is_reversed(case, merged, first, second)

  claim differs_in_order(case, right, merged)

  prove first != second, right.has(first), right.has(second)
  prove is_before(right, first.id, second.id)
}

proof fn a_split_block_differs(
  case: Case,
  right: [Item],
  merged: [Item],
  item: Item,
  first: Item,
  second: Item,
) {
  require is_faithful(case, right), is_inside(case, merged, item, first, second)

  claim differs_in_order(case, right, merged)

  prove right.has(item),
    right.has(first),
    right.has(second),
    not is_inside(case, right, item, first, second)
  prove is_before(right, item.id, first.id) or is_before(right, second.id, item.id)
}

pub proof fn other_damage_hides_no_disorder(
  case: Case,
  merged: List<Item>,
  first: Item,
  second: Item,
  harms: List<Harm>,
) {
  require case.is_ordered,
    not cannot_both_hold(case),
    have_changed_places(case, merged, first, second)
  require harms == harms_in(judge(case, :clean(merged)))

  claim harms.has(:misordered)

  // These steps keep the search short.
  the_judge_reads_the_edits(case)
  prove case.survives(first), case.survives(second), not case.is_contradictory()
  prove is_reversed(case, merged, first, second)
  prove not is_in_old_place(case, merged, first), not is_in_old_place(case, merged, second)
}

pub proof fn damage_always_has_a_column(case: Case, answer: Answer, verdict: Verdict) {
  require verdict == judge(case, answer)

  claim harms_in(verdict).is_empty() == (verdict is not :damaged(_))
  claim harms_in(verdict).has(:missed_conflict)
    == (cannot_both_hold(case) and answer is not :conflict)
  claim if answer is :garbled and not cannot_both_hold(case) {
    every harm: Harm { harms_in(verdict).has(harm) == (harm == :corrupted) }
  }

  contradictions_are_found(case)
}

// Puts the judge's numbering, slots and contradictions in the laws' words, for their proofs.
// This file has no laws. It also has the words that only proofs use, if several files share them.

part of proved

spec fn is_a_side(case: Case, side: Edit) -> Bool {
  side == :keep or side == case.ours or side == case.theirs
}

// The side's document has some version of this item.
spec fn has_id(size: Size, side: Edit, id: Size) -> Bool {
  inserts(side, id) or (id < size and not deletes(side, id))
}

proof fn contradictions_are_found(case: Case) {
  claim case.is_contradictory() == cannot_both_hold(case)
}

proof fn the_judge_reads_the_edits(case: Case) {
  require not case.is_contradictory() or not cannot_both_hold(case)

  claim not case.is_contradictory(), not cannot_both_hold(case)
  claim every item: Item { case.survives(item) == is_kept(case, item) }
  claim every first: Item {
    every second: Item {
      must_precede(case, first, second)
        == (case.is_ordered
          and is_kept(case, first)
          and is_kept(case, second)
          and goes_before(case, first.id, second.id))
    }
  }

  claim every id: Size {
    if case.is_ordered { is_plainly_numbered(case, id) }
  }

  contradictions_are_found(case)
  prove every id: Size {
    if case.is_ordered { is_plainly_numbered(case, id) }
  } by {
    an_ordered_base_skips_no_id(case, id)
  }

  prove every item: Item { case.survives(item) == is_kept(case, item) } by {
    what_is_kept_survives(case, item)
  }

  prove every first: Item {
    every second: Item {
      if case.is_ordered and case.survives(first) and case.survives(second) {
        must_precede(case, first, second) == goes_before(case, first.id, second.id)
      }
    }
  } by {
    the_order_is_the_edits(case, first, second)
  }
}

spec fn is_plainly_numbered(case: Case, id: Size) -> Bool {
  is_in_base(case, id) == (id < case.size) and (id >= case.size or position_in_base(case, id) == id)
}

proof fn an_ordered_base_skips_no_id(case: Case, id: Size) {
  require case.is_ordered

  claim is_plainly_numbered(case, id)
}

proof fn the_numbering_is_the_bases(case: Case, id: Int) {
  claim every position: Int {
    case.numbering().is_nth(position, id)
      == (not is_new(case, id) and position_in_base(case, id) == position)
  }

  claim case.numbering().is_nth(position_in_base(case, id), id) == not is_new(case, id)
}

proof fn the_base_is_in_order_of_its_ids(case: Case, one: Int, other: Int) {
  claim if one < other and not is_new(case, one) {
    position_in_base(case, one) < position_in_base(case, other)
  }

  claim if other < one and not is_new(case, other) {
    position_in_base(case, other) < position_in_base(case, one)
  }

  claim if one >= 0 { position_in_base(case, one) >= 0 }
}

proof fn the_base_is_read(case: Case, item: Item) {
  claim is_original(case, item) == is_left_by(case, :keep, item)

  the_numbering_is_the_bases(case, item.id)
  if case.is_ordered { an_ordered_base_skips_no_id(case, item.id) }
}

proof fn what_is_kept_survives(case: Case, item: Item) {
  require not cannot_both_hold(case)

  claim case.survives(item) == is_kept(case, item)

  the_numbering_is_the_bases(case, item.id)
  if case.is_ordered { an_ordered_base_skips_no_id(case, item.id) }
}

// The order of two wanted items, if they have one.
spec fn goes_before(case: Case, first: Size, second: Size) -> Bool {
  match (gap_in(case, first), gap_in(case, second)) {
    (some(gap), some(other)) => (gap < other and not meet_at_a_replacement(case))
      or is_block(case.ours, first, second)
      or is_block(case.theirs, first, second)
    (some(gap), none) => gap <= second
    (none, some(gap)) => first < gap
    (none, none) =>
      is_swapped(case, second, first) or (first < second and not is_swapped(case, first, second))
  }
}

proof fn the_order_is_the_edits(case: Case, first: Item, second: Item) {
  require case.is_ordered, not case.is_contradictory(), case.survives(first), case.survives(second)

  claim must_precede(case, first, second) == goes_before(case, first.id, second.id)

  contradictions_are_found(case)
  each_item_has_its_slot(case, first)
  each_item_has_its_slot(case, second)
  what_is_kept_survives(case, first)
  what_is_kept_survives(case, second)  // So both are kept.
  slots_give_the_order(case, first, second)
}

spec fn has_an_earlier_slot(case: Case, first: Size, second: Size) -> Bool {
  slot_for(case, first) < slot_for(case, second)
    or is_block(case.ours, first, second)
    or is_block(case.theirs, first, second)
}

spec fn slot_for(case: Case, id: Size) -> Int {
  if gap_in(case, id) is not none and meet_at_a_replacement(case) {
    return 2 * (replaced(case.ours) else replaced(case.theirs) else 0)
  }

  if gap_for(case.ours, id) is some(gap) { return 2 * (replaced(case.ours) else gap) }
  if gap_for(case.theirs, id) is some(gap) { return 2 * (replaced(case.theirs) else gap) }
  2 * (
    id + Int(swaps(case.ours, id, id + 1) or swaps(case.theirs, id, id + 1))
      - Int(id > 0 and is_swapped(case, id - 1, id))
  ) + 1
}

proof fn each_item_has_its_slot(case: Case, item: Item) {
  require case.is_ordered, not case.is_contradictory(), case.survives(item)

  claim has_slot(case, item.id, slot_for(case, item.id))
}

proof fn slots_give_the_order(case: Case, first: Item, second: Item) {
  require case.is_ordered, is_kept(case, first), is_kept(case, second), not cannot_both_hold(case)

  claim goes_before(case, first.id, second.id) == has_an_earlier_slot(case, first.id, second.id)
}

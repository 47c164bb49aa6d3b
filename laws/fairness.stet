// A merge that sees only the three documents can get a perfect grade: each case has a right answer,
// and the documents settle what it is.

part of proved

pub proof fn each_case_has_a_right_answer(case: Case, accepted: List<List<Item>>) {
  require accepted == case.accepted()

  claim accepted.is_empty() == cannot_both_hold(case)
  claim if accepted.is_empty() { judge(case, :conflict) is :correct }

  contradictions_are_found(case)
}

pub proof fn what_is_accepted_is_correct(case: Case, merged: List<Item>) {
  require case.accepted().has(merged)

  claim judge(case, :clean(merged)) is :correct
}

pub proof fn what_is_correct_is_accepted(
  case: Case,
  merged: List<Item>,
  accepted: List<List<Item>>,
) {
  require accepted == case.accepted(), judge(case, :clean(merged)) is :correct

  claim if case.is_ordered {
    accepted.has(merged)
  } else {
    accepted.size == 1 and every item: Item { merged.has(item) == accepted[0].has(item) }
  }
}

pub proof fn the_documents_settle_the_case(one: Case, other: Case) {
  require one.is_ordered, other.is_ordered
  require one.base_items() == other.base_items()
  require one.our_items() == other.our_items(), one.their_items() == other.their_items()

  claim one.size == other.size,
    is_same_side(one.ours, other.ours),
    is_same_side(one.theirs, other.theirs)

  the_documents_show_the_edits(one)
  the_documents_show_the_edits(other)  // They're the same documents.
  a_side_is_told_by_its_document(one, other, one.ours, other.ours, one.our_items())
  a_side_is_told_by_its_document(one, other, one.theirs, other.theirs, one.their_items())
}

pub proof fn the_same_sides_have_the_same_answers(
  one: Case,
  other: Case,
  answer: Answer,
  verdicts: (Verdict, Verdict),
) {
  require one.is_ordered, other.is_ordered, one.size == other.size
  require is_same_side(one.ours, other.ours), is_same_side(one.theirs, other.theirs)
  require verdicts.0 == judge(one, answer), verdicts.1 == judge(other, answer)

  claim (verdicts.0 is :correct) == (verdicts.1 is :correct)

  the_same_sides_contradict_alike(one, other)
  contradictions_are_found(one)
  contradictions_are_found(other)
  if answer is :clean(merged) and not one.is_contradictory() {
    prove every item: Item {
      every first: Item {
        every second: Item { are_judged_alike(one, other, item, first, second) }
      }
    } by {
      the_same_sides_are_judged_alike(one, other, item, first, second)
    }

    if is_faithful(one, merged) { one_is_as_faithful(one, other, merged) }
    if is_faithful(other, merged) { one_is_as_faithful(other, one, merged) }
  }
}

spec fn are_judged_alike(one: Case, other: Case, item: Item, first: Item, second: Item) -> Bool {
  one.survives(item) == other.survives(item)
    and must_precede(one, first, second) == must_precede(other, first, second)
    and must_stay_outside(one, item, first, second) == must_stay_outside(other, item, first, second)
}

proof fn one_is_as_faithful(one: Case, other: Case, merged: [Item]) {
  require is_faithful(one, merged)
  require every item: Item {
    every first: Item {
      every second: Item { are_judged_alike(one, other, item, first, second) }
    }
  }

  claim is_faithful(other, merged)

  // No two items are in an order that the other case rules out.
  prove every at, later in merged {
    every i in 0..at { not must_precede(other, later, merged[i]) }
  }

  // Nothing is inside one of the other case's blocks.
  prove every item: Item {
    every first: Item {
      every second: Item { not is_inside(other, merged, item, first, second) }
    }
  }
}

proof fn the_same_sides_contradict_alike(one: Case, other: Case) {
  require one.is_ordered, other.is_ordered, one.size == other.size
  require is_same_side(one.ours, other.ours), is_same_side(one.theirs, other.theirs)

  claim one.is_contradictory() == other.is_contradictory()
}

proof fn the_same_sides_are_judged_alike(
  one: Case,
  other: Case,
  item: Item,
  first: Item,
  second: Item,
) {
  require one.is_ordered, other.is_ordered, one.size == other.size
  require is_same_side(one.ours, other.ours), is_same_side(one.theirs, other.theirs)
  require not cannot_both_hold(one), not cannot_both_hold(other)

  claim are_judged_alike(one, other, item, first, second)

  an_item_fares_alike(one, other, item)
  an_item_fares_alike(one, other, first)
  an_item_fares_alike(one, other, second)
  prove is_block(one.ours, first.id, second.id) == is_block(other.ours, first.id, second.id),
    is_block(one.theirs, first.id, second.id) == is_block(other.theirs, first.id, second.id)
}

proof fn an_item_fares_alike(one: Case, other: Case, item: Item) {
  require one.is_ordered, other.is_ordered, one.size == other.size
  require is_same_side(one.ours, other.ours), is_same_side(one.theirs, other.theirs)
  require not cannot_both_hold(one), not cannot_both_hold(other)

  claim one.survives(item) == other.survives(item)
  claim treat_alike(one.ours, other.ours, item.id), treat_alike(one.theirs, other.theirs, item.id)
  claim if one.survives(item) {
    has_slot(one, item.id, slot_for(one, item.id))
      and has_slot(other, item.id, slot_for(one, item.id))
  }

  one_side_is_read_alike(one.ours, other.ours, one.size, item)
  one_side_is_read_alike(one.theirs, other.theirs, one.size, item)
  an_ordered_base_skips_no_id(one, item.id)
  an_ordered_base_skips_no_id(other, item.id)
  what_is_kept_survives(one, item)
  what_is_kept_survives(other, item)  // So in both cases, just what's kept survives.
  contradictions_are_found(one)
  contradictions_are_found(other)
  prove one.survives(item) == other.survives(item),
    slot_for(one, item.id) == slot_for(other, item.id)
  if one.survives(item) {
    each_item_has_its_slot(one, item)
    each_item_has_its_slot(other, item)  // So it has that same slot in both.
  }
}

proof fn one_side_is_read_alike(one: Edit, other: Edit, size: Size, item: Item) {
  require is_same_side(one, other), one.fits(size), other.fits(size)

  claim treat_alike(one, other, item.id), writes(one, item) == writes(other, item)
  claim replaced(one) == replaced(other),
    (gap_for(one, item.id) is none) == (gap_for(other, item.id) is none)
  claim replaced(one) is not none or gap_for(one, item.id) == gap_for(other, item.id)
  claim every id: Size { makes(one, :swap(id)) == makes(other, :swap(id)) }
}

// Without an order, the documents don't show where an item was inserted, and that doesn't matter.
pub proof fn the_items_settle_what_is_correct(
  one: Case,
  other: Case,
  answer: Answer,
  verdicts: (Verdict, Verdict),
) {
  require not one.is_ordered, not other.is_ordered
  require is_permutation(one.base_items(), other.base_items())
  require is_permutation(one.our_items(), other.our_items())
  require is_permutation(one.their_items(), other.their_items())
  require verdicts.0 == judge(one, answer), verdicts.1 == judge(other, answer)

  claim (verdicts.0 is :correct) == (verdicts.1 is :correct)

  the_documents_show_the_edits(one)
  the_documents_show_the_edits(other)
  prove every id: Size { is_in_base(one, id) == is_in_base(other, id) } by {
    prove one.base_items().has(Item { id }) == other.base_items().has(Item { id })
  }

  a_side_is_told_by_its_items(one, other, one.ours, other.ours)
  a_side_is_told_by_its_items(one, other, one.theirs, other.theirs)
  items_settle_a_contradiction(one, other)
  items_settle_a_contradiction(other, one)
  contradictions_are_found(one)
  contradictions_are_found(other)
  if not cannot_both_hold(one) {
    the_judge_reads_the_edits(one)
    the_judge_reads_the_edits(other)
    prove every item: Item { one.survives(item) == other.survives(item) }
    if answer is :clean(merged) {
      // With no order, only the items can be wrong.
      prove keeps_blocks(one, merged),
        keeps_blocks(other, merged),
        is_in_order(one, merged),
        is_in_order(other, merged)
      prove is_faithful(one, merged) == is_faithful(other, merged)
    }
  }
}

// Two sides insert the same items, wherever that is, and make the same deletions and changes.
spec fn leave_the_same_items(one: Edit, other: Edit) -> Bool {
  every id: Size { treat_alike(one, other, id) }
}

spec fn treat_alike(one: Edit, other: Edit, id: Size) -> Bool {
  inserts(one, id) == inserts(other, id)
    and deletes(one, id) == deletes(other, id)
    and version_after(one, id) == version_after(other, id)
}

proof fn a_side_is_told_by_its_items(case: Case, other_case: Case, one: Edit, other: Edit) {
  require is_a_side(case, one), is_a_side(other_case, other)
  require every id: Size { is_in_base(case, id) == is_in_base(other_case, id) }
  require every item: Item {
    is_left_by(case, one, item) == is_left_by(other_case, other, item)
  }

  claim leave_the_same_items(one, other)

  prove every id: Size { treat_alike(one, other, id) } by {
    the_numbering_is_the_bases(case, id)
    the_numbering_is_the_bases(other_case, id)
    prove is_in_base(case, id) == is_in_base(other_case, id)
    prove is_left_by(case, one, Item { id, version: version_after(one, id) })
      == is_left_by(other_case, other, Item { id, version: version_after(one, id) })
    prove is_left_by(case, one, Item { id, version: version_after(other, id) })
      == is_left_by(other_case, other, Item { id, version: version_after(other, id) })
  }
}

proof fn items_settle_a_contradiction(one: Case, other: Case) {
  require not one.is_ordered, not other.is_ordered
  require leave_the_same_items(one.ours, other.ours), leave_the_same_items(one.theirs, other.theirs)

  claim if cannot_both_hold(one) { cannot_both_hold(other) }

  if touched(edits_of(one.ours).0) is some(id) {
    prove treat_alike(one.ours, other.ours, id), treat_alike(one.theirs, other.theirs, id)
  }

  if touched(edits_of(one.ours).1) is some(id) {
    prove treat_alike(one.ours, other.ours, id), treat_alike(one.theirs, other.theirs, id)
  }
}

proof fn a_side_is_told_by_its_document(
  case: Case,
  other_case: Case,
  one: Edit,
  other: Edit,
  document: [Item],
) {
  require case.is_ordered, other_case.is_ordered, case.size == other_case.size
  require is_a_side(case, one), shows(case, one, document)
  require is_a_side(other_case, other), shows(other_case, other, document)

  claim is_same_side(one, other)

  prove every id: Size {
    is_plainly_numbered(case, id) and is_plainly_numbered(other_case, id)
  } by {
    an_ordered_base_skips_no_id(case, id)        // This base skips no id.
    an_ordered_base_skips_no_id(other_case, id)  // Nor does the other.
  }

  a_side_is_told_by_its_items(case, other_case, one, other)
  prove every first: Size {
    every second: Size { order_alike(case.size, one, other, first, second) }
  } by {
    a_document_has_its_order(case, one, document, first, second)
    a_document_has_its_order(other_case, other, document, first, second)  // It's the same order.
  }

  a_side_is_told_by_its_order(case.size, one, other)
}

spec fn has_before(size: Size, side: Edit, first: Size, second: Size) -> Bool {
  has_id(size, side, first)
    and has_id(size, side, second)
    and match (gap_for(side, first), gap_for(side, second)) {
      (some(gap), some(other)) => gap < other or is_block(side, first, second)
      (some(gap), none) => gap <= second
      (none, some(gap)) => first < gap
      (none, none) =>
        swaps(side, second, first) or (first < second and not swaps(side, first, second))
    }
}

spec fn order_alike(size: Size, one: Edit, other: Edit, first: Size, second: Size) -> Bool {
  has_before(size, one, first, second) == has_before(size, other, first, second)
}

proof fn a_side_is_told_by_its_order(size: Size, one: Edit, other: Edit) {
  require one.fits(size), other.fits(size), leave_the_same_items(one, other)
  require every first: Size {
    every second: Size { order_alike(size, one, other, first, second) }
  }

  claim is_same_side(one, other)

  (a, b) = edits_of(one)
  (c, d) = edits_of(other)
  an_edit_is_made_by_both(size, one, other, a)
  an_edit_is_made_by_both(size, one, other, b)
  an_edit_is_made_by_both(size, other, one, c)
  an_edit_is_made_by_both(size, other, one, d)
}

proof fn an_edit_is_made_by_both(size: Size, one: Edit, other: Edit, made: SingleEdit) {
  require one.fits(size), other.fits(size), leave_the_same_items(one, other), makes(one, made)
  require every first: Size {
    every second: Size { order_alike(size, one, other, first, second) }
  }

  claim made is :keep
    or makes(other, made)
    or (made is :insert(id, _)
      and inserts(other, id)
      and replaced(one) is not none
      and replaced(one) == replaced(other))

  if touched(made) is some(id) { prove treat_alike(one, other, id) }
  if touched(edits_of(one).0) is some(id) { prove treat_alike(one, other, id) }
  if touched(edits_of(one).1) is some(id) { prove treat_alike(one, other, id) }
  if touched(edits_of(other).0) is some(id) { prove treat_alike(one, other, id) }
  if touched(edits_of(other).1) is some(id) { prove treat_alike(one, other, id) }

  // It's enough to compare an item with those next to where it was, and where it's put.
  if made is :insert(id, gap) | :move(id, gap) { prove agree_near(size, one, other, id, gap) }

  if made is :move(id, _) | :swap(id) {
    prove agree_near(size, one, other, id, id + 1)
    prove agree_near(size, one, other, id, id)
    prove agree_near(size, one, other, id + 1, id + 1)
  }
}

// The two sides have an item on the same side of the two before a gap and the two after it.
spec fn agree_near(size: Size, one: Edit, other: Edit, id: Size, gap: Int) -> Bool {
  agree_on(size, one, other, id, gap - 2)
    and agree_on(size, one, other, id, gap - 1)
    and agree_on(size, one, other, id, gap)
    and agree_on(size, one, other, id, gap + 1)
}

spec fn agree_on(size: Size, one: Edit, other: Edit, id: Size, neighbor: Int) -> Bool {
  Size.of(neighbor) is not some(_)
    or (Size.of(neighbor) is some(near) and order_alike(size, one, other, id, near))
}

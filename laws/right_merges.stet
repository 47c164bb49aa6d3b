// Every right merge is called correct, and no other is. What's right is read from the three
// documents, apart from which item a side moved, and the places that it put items at.

part of proved

pub proof fn just_the_right_merges_are_correct(
  case: Case,
  base: List<Item>,
  ours: List<Item>,
  theirs: List<Item>,
  merged: List<Item>,
  verdict: Verdict,
) {
  require base == case.base_items(), ours == case.our_items(), theirs == case.their_items()
  require verdict == judge(case, :clean(merged))

  claim (verdict is :correct)
    == (not cannot_both_hold(case) and combines(case, base, ours, theirs, merged))

  contradictions_are_found(case)
  the_documents_show_the_edits(case)
  if not cannot_both_hold(case) {
    the_wanted_items_survive(case, base, ours, theirs)
    if holds_the_survivors(case, merged) and case.is_ordered {
      if is_in_order(case, merged) {
        the_judges_order_is_each_sides(case, case.ours, case.theirs, ours, merged)

        // The same goes for their side.
        the_judges_order_is_each_sides(case, case.theirs, case.ours, theirs, merged)
        the_judges_order_keeps_places(case, merged)
        the_judges_blocks_are_whole(case, merged)
      }

      if keeps_order(merged, ours, case.ours, case.theirs)
          and keeps_order(merged, theirs, case.theirs, case.ours)
          and keeps_places(case, merged) {
        the_sides_order_is_the_judges(case, ours, theirs, merged)
      }
    }
  }
}

proof fn the_wanted_items_survive(case: Case, base: [Item], ours: [Item], theirs: [Item]) {
  require not cannot_both_hold(case)
  require shows(case, :keep, base), shows(case, case.ours, ours), shows(case, case.theirs, theirs)

  claim every item: Item { is_wanted(base, ours, theirs, item) == case.survives(item) }

  the_judge_reads_the_edits(case)
}

spec fn holds_the_survivors(case: Case, merged: [Item]) -> Bool {
  (every item: Item { merged.has(item) == case.survives(item) })
    and merged.all_distinct(item => item)
}

proof fn the_judges_order_is_each_sides(
  case: Case,
  own: Edit,
  other: Edit,
  side: [Item],
  merged: [Item],
) {
  require case.is_ordered, not cannot_both_hold(case), are_the_edits(case, own, other)
  require shows(case, own, side), holds_the_survivors(case, merged), is_in_order(case, merged)

  claim keeps_order(merged, side, own, other)

  the_judge_reads_the_edits(case)
  prove every at, later in merged {
    every i in 0..at {
      if not is_reordered_by(other, own, later.id, merged[i].id) {
        not is_before(side, later.id, merged[i].id)
      }
    }
  } by {
    a_document_has_its_order(case, own, side, later.id, merged[i].id)
    a_sides_order_is_wanted(case, own, other, later, merged[i])
  }
}

proof fn a_sides_order_is_wanted(case: Case, own: Edit, other: Edit, first: Item, second: Item) {
  require case.is_ordered, not cannot_both_hold(case), are_the_edits(case, own, other)
  require is_kept(case, first), is_kept(case, second)

  claim if insists(case, own, other, first.id, second.id) { goes_before(case, first.id, second.id) }

  an_ordered_base_skips_no_id(case, first.id)
  an_ordered_base_skips_no_id(case, second.id)
}

proof fn the_judges_order_keeps_places(case: Case, merged: [Item]) {
  require case.is_ordered, not cannot_both_hold(case)
  require holds_the_survivors(case, merged), is_in_order(case, merged)

  claim keeps_places(case, merged)

  the_judge_reads_the_edits(case)
}

proof fn the_judges_blocks_are_whole(case: Case, merged: [Item]) {
  require case.is_ordered, not cannot_both_hold(case)
  require holds_the_survivors(case, merged), is_in_order(case, merged)

  claim keeps_blocks(case, merged) == has_whole_blocks(case, merged)

  if keeps_blocks(case, merged) {
    prove every at, later in merged {
      every i in 0..at - 1 { not is_one_sides_block(case, merged[i].id, later.id) }
    } by {
      nothing_may_be_inside(case, merged[i + 1], merged[i], later)
      prove not is_inside(case, merged, merged[i + 1], merged[i], later)
    }
  }

  if has_whole_blocks(case, merged) {
    prove every item: Item {
      every first: Item {
        every second: Item { not is_inside(case, merged, item, first, second) }
      }
    } by {
      nothing_may_be_inside(case, item, first, second)
    }
  }
}

proof fn nothing_may_be_inside(case: Case, item: Item, first: Item, second: Item) {
  require case.is_ordered, not cannot_both_hold(case)
  require case.survives(item), case.survives(first), case.survives(second)

  claim must_stay_outside(case, item, first, second)
    == (is_one_sides_block(case, first.id, second.id)
      and item != first
      and item != second
      and not must_precede(case, item, first)
      and not must_precede(case, second, item))
}

proof fn the_sides_order_is_the_judges(case: Case, ours: [Item], theirs: [Item], merged: [Item]) {
  require case.is_ordered, not cannot_both_hold(case), holds_the_survivors(case, merged)
  require shows(case, case.ours, ours), shows(case, case.theirs, theirs)
  require keeps_order(merged, ours, case.ours, case.theirs)
  require keeps_order(merged, theirs, case.theirs, case.ours), keeps_places(case, merged)

  claim is_in_order(case, merged)

  the_judge_reads_the_edits(case)

  // The merge has each order that either side insists on.
  a_sides_order_is_its_edits(case, case.ours, case.theirs, ours, merged)
  a_sides_order_is_its_edits(case, case.theirs, case.ours, theirs, merged)
  prove every at, later in merged {
    every i in 0..at {
      if goes_before(case, later.id, merged[i].id) { is_put_earlier(case, later.id, merged[i].id) }
    }
  } by {
    a_side_has_each_other_order(case, later, merged[i])
  }

  // With one edit a side, an item that stays put is between two different gaps, and each side has
  // an order for that.
  if (case.ours, case.theirs)
        is (
          :insert(our_id, one) | :insert_version(our_id, one, _) | :move(our_id, one),
          :insert(their_id, other) | :insert_version(their_id, other, _) | :move(their_id, other),
        )
      and one != other
      and our_id != their_id {
    low = min(one, other)
    between = if is_untouched(case, Item { id: low }) { low } else { low + 1 }
    prove between < max(one, other) and is_untouched(case, Item { id: between })
    prove case.survives(Item { id: between }) and merged.has(Item { id: between })
  }
}

// A side's document has first before second, and the other side leaves that alone.
spec fn insists(case: Case, own: Edit, other: Edit, first: Size, second: Size) -> Bool {
  has_id(case.size, own, first)
    and has_id(case.size, own, second)
    and comes_before(case, own, first, second)
    and not is_reordered_by(other, own, first, second)
}

proof fn a_side_has_each_other_order(case: Case, first: Item, second: Item) {
  require case.is_ordered, not cannot_both_hold(case), is_kept(case, first), is_kept(case, second)
  require goes_before(case, first.id, second.id), not is_put_earlier(case, first.id, second.id)

  claim insists(case, case.ours, case.theirs, first.id, second.id)
    or insists(case, case.theirs, case.ours, first.id, second.id)

  an_ordered_base_skips_no_id(case, first.id)
  an_ordered_base_skips_no_id(case, second.id)
}

proof fn a_sides_order_is_its_edits(
  case: Case,
  own: Edit,
  other: Edit,
  side: [Item],
  merged: [Item],
) {
  require case.is_ordered, are_the_edits(case, own, other)
  require shows(case, own, side), keeps_order(merged, side, own, other)

  claim every at, later in merged {
    every i in 0..at { not insists(case, own, other, later.id, merged[i].id) }
  }

  prove every at, later in merged {
    every i in 0..at { not insists(case, own, other, later.id, merged[i].id) }
  } by {
    a_document_has_its_order(case, own, side, later.id, merged[i].id)
  }
}

proof fn a_document_has_its_order(
  case: Case,
  side: Edit,
  document: [Item],
  first: Size,
  second: Size,
) {
  require case.is_ordered, is_a_side(case, side), shows(case, side, document)

  claim is_before(document, first, second)
    == (has_id(case.size, side, first)
      and has_id(case.size, side, second)
      and comes_before(case, side, first, second))

  an_ordered_base_skips_no_id(case, first)
  an_ordered_base_skips_no_id(case, second)
  one = Item { id: first, version: version_after(side, first) }
  other = Item { id: second, version: version_after(side, second) }
  prove has_id(case.size, side, first) == document.has(one),
    has_id(case.size, side, second) == document.has(other)
  prove not (comes_before(case, side, first, second) and comes_before(case, side, second, first))
}

// Every right merge is called correct, and no other is. What's right is read from the three
// documents, apart from which item a side moved.

part of proved

pub proof fn just_the_right_merges_are_correct(
  case: Case,
  base: List<Item>,
  ours: List<Item>,
  theirs: List<Item>,
  merged: List<Item>,
  verdict: Verdict,
) {
  require base == case.base_items(), ours == case.our_items(), theirs == case.their_items()
  require verdict == judge(case, :clean(merged))

  claim (verdict is :correct)
    == (not cannot_both_hold(case) and combines(case, base, ours, theirs, merged))

  the_documents_show_the_edits(case)
  if not cannot_both_hold(case) {
    the_wanted_items_survive(case, base, ours, theirs)
    if holds_the_survivors(case, merged) and case.is_ordered {
      if is_in_order(case, merged) {
        the_judges_order_is_each_sides(case, case.ours, case.theirs, ours, merged)

        // The same goes for their side.
        the_judges_order_is_each_sides(case, case.theirs, case.ours, theirs, merged)
      }

      if keeps_order(merged, ours, case.ours, case.theirs)
          and keeps_order(merged, theirs, case.theirs, case.ours) {
        the_sides_order_is_the_judges(case, ours, theirs, merged)
      }
    }
  }
}

// The merge holds each wanted item once and nothing else, and keeps both sides' orders.
spec fn combines(case: Case, base: [Item], ours: [Item], theirs: [Item], merged: [Item]) -> Bool {
  (every item: Item { merged.has(item) == is_wanted(base, ours, theirs, item) })
    and merged.all_distinct(item => item)
    and (not case.is_ordered
      or (keeps_order(merged, ours, case.ours, case.theirs)
        and keeps_order(merged, theirs, case.theirs, case.ours)))
}

// Both sides kept it, or either side added it.
spec fn is_wanted(base: [Item], ours: [Item], theirs: [Item], item: Item) -> Bool {
  if base.has(item) {
    ours.has(item) and theirs.has(item)
  } else {
    ours.has(item) or theirs.has(item)
  }
}

// Any two of a side's items are in that side's order, unless only the other side moved one of them,
// or swapped the two.
spec fn keeps_order(merged: [Item], side: [Item], own: Edit, other: Edit) -> Bool {
  every at, later in merged {
    every i in 0..at {
      if other == own
          or not (moves(other, later)
            or moves(other, merged[i])
            or swaps(other, later.id, merged[i].id)) {
        not is_before(side, later.id, merged[i].id)
      }
    }
  }
}

spec fn is_before(document: [Item], first: Size, second: Size) -> Bool {
  any at, item in document {
    item.id == second and any i in 0..at { document[i].id == first }
  }
}

proof fn the_wanted_items_survive(case: Case, base: [Item], ours: [Item], theirs: [Item]) {
  require not cannot_both_hold(case)
  require shows(case, :keep, base), shows(case, case.ours, ours), shows(case, case.theirs, theirs)

  claim every item: Item { is_wanted(base, ours, theirs, item) == case.survives(item) }
}

spec fn holds_the_survivors(case: Case, merged: [Item]) -> Bool {
  (every item: Item { merged.has(item) == case.survives(item) })
    and merged.all_distinct(item => item)
}

spec fn are_the_edits(case: Case, own: Edit, other: Edit) -> Bool {
  (own == case.ours and other == case.theirs) or (own == case.theirs and other == case.ours)
}

proof fn the_judges_order_is_each_sides(
  case: Case,
  own: Edit,
  other: Edit,
  side: [Item],
  merged: [Item],
) {
  require case.is_ordered, not cannot_both_hold(case), are_the_edits(case, own, other)
  require shows(case, own, side), holds_the_survivors(case, merged), is_in_order(case, merged)

  claim keeps_order(merged, side, own, other)
}

proof fn the_sides_order_is_the_judges(case: Case, ours: [Item], theirs: [Item], merged: [Item]) {
  require case.is_ordered, not cannot_both_hold(case), holds_the_survivors(case, merged)
  require shows(case, case.ours, ours), shows(case, case.theirs, theirs)
  require keeps_order(merged, ours, case.ours, case.theirs)
  require keeps_order(merged, theirs, case.theirs, case.ours)

  claim is_in_order(case, merged)

  a_sides_order_is_its_edits(case, case.ours, case.theirs, ours, merged)
  a_sides_order_is_its_edits(case, case.theirs, case.ours, theirs, merged)

  // No side has an order for two items that were put in place by different sides. But if their gaps
  // differ, an item that stays put is between them, and each side has an order for that.
  if (case.ours, case.theirs)
        is (:insert(_, one) | :move(_, one), :insert(_, other) | :move(_, other))
      and one != other
      and touched(case.ours) != touched(case.theirs) {
    low = min(one, other)
    between = if is_untouched(case, Item { id: low }) { low } else { low + 1 }
    prove between < max(one, other) and is_untouched(case, Item { id: between })
    prove case.survives(Item { id: between }) and merged.has(Item { id: between })
  }
}

proof fn a_sides_order_is_its_edits(
  case: Case,
  own: Edit,
  other: Edit,
  side: [Item],
  merged: [Item],
) {
  require case.is_ordered, not cannot_both_hold(case), are_the_edits(case, own, other)
  require shows(case, own, side), holds_the_survivors(case, merged)
  require keeps_order(merged, side, own, other)

  claim every at, later in merged {
    every i in 0..at {
      if other == own
          or not (places(other, later)
            or places(other, merged[i])
            or swaps(other, later.id, merged[i].id)) {
        comes_before(case, own, merged[i].id, later.id)
      }
    }
  }

  prove every item in merged {
    if other == own or not places(other, item) {
      side.has(Item { ..item, version: version_after(own, item.id) })
    }
  }
}

spec fn version_after(made: Edit, id: Size) -> Size {
  if made is :change(changed, version) and changed == id { version } else { first_version }
}

spec fn places(made: Edit, item: Item) -> Bool {
  made is :insert(id, _) | :move(id, _) and id == item.id
}

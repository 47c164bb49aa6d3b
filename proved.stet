// The spec's rules, as laws about the judge, with more in laws/. Their claims are worded in terms
// of the edits and the documents, and don't use the judge's own idea of slots or contradictions.
// The package's users can't import this file.

part laws/documents, laws/right_merges, laws/fairness, laws/harms

import ./src/cases { Case }
import ./src/edits { Edit }
import ./src/items { Item, first_version }
import ./src/numbering { Numbering }
import ./src/tallies { Harm, harms_in }
import ./src/verdicts { Answer, Verdict, is_in_old_place, is_in_order, is_reversed, judge }

pub proof fn one_sided_edits_survive(case: Case, merged: List<Item>) {
  require judge(case, :clean(merged)) is :correct
  require not share_an_item(case)

  claim has_survived(case, case.ours, case.theirs, merged)
  claim has_survived(case, case.theirs, case.ours, merged)

  if case.ours is :swap(id) { a_swap_is_made(case, id, merged) }
  if case.theirs is :swap(id) { a_swap_is_made(case, id, merged) }
}

proof fn a_swap_is_made(case: Case, id: Size, merged: List<Item>) {
  require judge(case, :clean(merged)) is :correct, is_swapped(case, id, id + 1)

  claim is_before(merged, id + 1, id) and not is_before(merged, id, id + 1)

  first = Item { id, version: kept_version(case, id) }
  second = Item { id: id + 1, version: kept_version(case, id + 1) }
  prove merged.has(first), merged.has(second)
}

pub proof fn either_order_is_accepted(
  case: Case,
  gap: Size,
  first: Size,
  second: Size,
  merged: List<Item>,
) {
  require first != second
  require (case.ours == :insert(first, gap) and case.theirs == :insert(second, gap))
    or (case.ours == :insert(second, gap) and case.theirs == :insert(first, gap))
  require merged.size <= Size.max_items()  // Any list that a program can hold is this short.
  require merged.size == case.size + 2
  require every at, item in merged {
    item.version == first_version and stands_after_insertions(case, item.id, at, gap, first, second)
  }

  claim judge(case, :clean(merged)) is :correct

  // Each item that has to survive is found at its own position.
  prove every item: Item {
    if case.survives(item) {
      merged[position_after_insertions(case, item.id, gap, first, second)] == item
    }
  }
}

pub proof fn contradictions_are_reported(case: Case, answer: Answer) {
  require cannot_both_hold(case), answer is not :conflict

  claim judge(case, answer) is :damaged(found) and found.has(:missed_conflict)
}

pub proof fn caution_is_never_confused_with_damage(case: Case, answer: Answer) {
  claim if answer is :conflict { judge(case, answer) is not :damaged(_) }
  claim (judge(case, answer) is :cautious) == (answer is :conflict and not cannot_both_hold(case))
  claim if answer is :garbled { judge(case, answer) is :damaged(_) }
}

// The harm that a pass must never hide, whatever the edits were: something that nobody deleted is
// gone, something that was deleted or overwritten is back, or something is there twice.
pub proof fn a_pass_hides_no_harm(case: Case, merged: List<Item>) {
  require judge(case, :clean(merged)) is :correct

  claim every id: Size {
    if is_in_base(case, id) and case.ours != :delete(id) and case.theirs != :delete(id) {
      any item in merged { item.id == id }
    }
  }

  claim every item in merged {
    not removes(case.ours, item) and not removes(case.theirs, item)
  }

  claim every at, item in merged {
    every i in 0..at { merged[i].id != item.id }
  }
}

pub proof fn the_rest_is_left_alone(case: Case, merged: List<Item>) {
  require judge(case, :clean(merged)) is :correct

  claim every item in merged {
    if is_untouched(case, item) { is_in_base(case, item.id) and item.version == first_version }
  }

  claim every at, item in merged {
    every i in 0..at {
      if case.is_ordered and stays_put(case, item) and stays_put(case, merged[i]) {
        merged[i].id < item.id or is_swapped(case, item.id, merged[i].id)
      }
    }
  }
}

// The base has the lowest ids that neither side inserts.
spec fn is_in_base(case: Case, id: Size) -> Bool {
  inserted(case.ours) != some(id)
    and inserted(case.theirs) != some(id)
    and position_in_base(case, id) < case.size
}

spec fn position_in_base(case: Case, id: Int) -> Int {
  id
    - Int(inserted(case.ours) is some(ours) and ours < id)
    - Int(
      inserted(case.theirs) is some(theirs) and theirs < id and inserted(case.ours) != some(theirs)
    )
}

spec fn kept_version(case: Case, id: Size) -> Size {
  if version_after(case.ours, id) != first_version {
    version_after(case.ours, id)
  } else {
    version_after(case.theirs, id)
  }
}

spec fn inserted(made: Edit) -> Size? {
  if made is :insert(id, _) { id } else { none }
}

spec fn is_untouched(case: Case, item: Item) -> Bool {
  not touches(case.ours, item.id) and not touches(case.theirs, item.id)
}

// A swap doesn't count here, since it only changes the order of its own two items.
spec fn stays_put(case: Case, item: Item) -> Bool {
  is_in_base(case, item.id) and not moves(case.ours, item) and not moves(case.theirs, item)
}

spec fn moves(made: Edit, item: Item) -> Bool { made is :move(id, _) and id == item.id }

spec fn swaps(made: Edit, first: Size, second: Size) -> Bool {
  made is :swap(id) and first == id and second == id + 1
}

spec fn is_swapped(case: Case, first: Size, second: Size) -> Bool {
  swaps(case.ours, first, second) or swaps(case.theirs, first, second)
}

// The base's items, with first and then second put in at the gap.
spec fn stands_after_insertions(
  case: Case,
  id: Size,
  at: Int,
  gap: Int,
  first: Int,
  second: Int,
) -> Bool {
  (id == first or id == second or is_in_base(case, id))
    and at == position_after_insertions(case, id, gap, first, second)
}

spec fn position_after_insertions(case: Case, id: Int, gap: Int, first: Int, second: Int) -> Int {
  if id == first { return gap }
  if id == second { return gap + 1 }
  position = position_in_base(case, id)
  if position < gap { position } else { position + 2 }
}

// The item that an edit names. A swap also touches the next one.
spec fn touched(made: Edit) -> Size? {
  match made {
    :keep | :two(_, _) => none
    :insert(id, _) | :delete(id) | :change(id, _) | :move(id, _) | :swap(id) => id
  }
}

spec fn touches(made: Edit, id: Size) -> Bool {
  touched(made) == some(id) or (made is :swap(first) and id == first + 1)
}

spec fn share_an_item(case: Case) -> Bool {
  (touched(case.ours) is some(ours) and touches(case.theirs, ours))
    or (touched(case.theirs) is some(theirs) and touches(case.ours, theirs))
}

// Two different edits of one item, unless one is about its content and the other about its place.
spec fn cannot_both_hold(case: Case) -> Bool {
  share_an_item(case) and case.ours != case.theirs and match (case.ours, case.theirs) {
    (:change(_, _), :move(_, _) | :swap(_)) | (:move(_, _) | :swap(_), :change(_, _)) => false
    (:insert(_, _), :insert(_, _)) => case.is_ordered
    else => true
  }
}

spec fn removes(made: Edit, item: Item) -> Bool {
  match made {
    :delete(id) => item.id == id
    :change(id, _) => item.id == id and item.version == first_version
    else => false
  }
}

spec fn has_survived(case: Case, made: Edit, other: Edit, merged: [Item]) -> Bool {
  match made {
    :keep => true
    :two(_, _) => false
    :delete(id) => every item in merged { item.id != id }
    :change(id, version) => merged.has(Item { id, version })
    :insert(id, gap) | :move(id, gap) =>
      merged.has(Item { id }) and (not case.is_ordered or is_at_gap(case, id, gap, other, merged))
    :swap(id) => is_before(merged, id + 1, id) and not is_before(merged, id, id + 1)
  }
}

// The item comes after just those of the base's items that were before the gap. One that the other
// side moved may be anywhere.
spec fn is_at_gap(case: Case, id: Size, gap: Size, other: Edit, merged: [Item]) -> Bool {
  every at, item in merged {
    every neighbor_at, neighbor in merged {
      if item.id == id
          and neighbor.id != id
          and neighbor.id < case.size
          and not moves(other, neighbor) {
        (neighbor_at < at) == (neighbor.id < gap)
      }
    }
  }
}

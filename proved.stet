// The spec's rules, as laws about the judge, with more in laws/. Their claims are worded in terms
// of the edits and the documents, and don't use the judge's own idea of slots or contradictions.
// The package's users can't import this file.

part laws/sides, laws/judge, laws/documents, laws/right_merges, laws/fairness, laws/harms

import ./src/cases { Case }
import ./src/edits { Edit, SingleEdit }
import ./src/items { Item, first_version }
import ./src/numbering { Numbering }
import ./src/tallies { Harm, harms_in }
import ./src/verdicts {
  Answer, Verdict, has_slot, is_faithful, is_in_old_place, is_in_order, is_inside, is_original,
  is_reversed, judge, keeps_blocks, must_precede, must_stay_outside,
}

pub proof fn every_edit_survives(case: Case, merged: List<Item>, side: Edit, made: SingleEdit) {
  require judge(case, :clean(merged)) is :correct
  require side == case.ours or side == case.theirs, makes(side, made)

  claim has_survived(case, made, merged)

  the_judge_reads_the_edits(case)
  if made is :swap(id) { a_swap_is_made(case, id, merged) }
  if made is :change(id, version) { prove is_kept(case, Item { id, version }) }
  if made is :insert(id, gap) | :move(id, gap) {
    an_item_is_put_in_place(case, side, id, gap, merged)
  }
}

proof fn an_item_is_put_in_place(case: Case, side: Edit, id: Size, gap: Size, merged: List<Item>) {
  require judge(case, :clean(merged)) is :correct
  require side == case.ours or side == case.theirs, gap_for(side, id) == gap

  claim merged.has(Item { id, version: kept_version(case, id) })
  claim if case.is_ordered { is_at_gap(case, id, gap, merged) }

  the_judge_reads_the_edits(case)
  prove is_kept(case, Item { id, version: kept_version(case, id) })
  prove every neighbor: Item {
    if case.is_ordered and is_kept(case, neighbor) and stays_put(case, neighbor) {
      if neighbor.id < gap {
        goes_before(case, neighbor.id, id)
      } else {
        goes_before(case, id, neighbor.id)
      }
    }
  }
}

proof fn a_swap_is_made(case: Case, id: Size, merged: List<Item>) {
  require judge(case, :clean(merged)) is :correct, is_swapped(case, id, id + 1)

  claim has_survived(case, :swap(id), merged)

  the_judge_reads_the_edits(case)
  if not is_deleted(case, id) and not is_deleted(case, id + 1) {
    first = Item { id, version: kept_version(case, id) }
    second = Item { id: id + 1, version: kept_version(case, id + 1) }
    prove is_kept(case, first), is_kept(case, second), goes_before(case, id + 1, id)
    prove merged.has(first), merged.has(second)
  }
}

pub proof fn either_order_is_accepted(
  case: Case,
  gap: Size,
  first: Size,
  second: Size,
  merged: List<Item>,
) {
  require first != second
  require (only_inserts(case.ours, first, gap) and only_inserts(case.theirs, second, gap))
    or (only_inserts(case.ours, second, gap) and only_inserts(case.theirs, first, gap))
  require merged.size <= Size.max_items()  // Any list that a program can hold is this short.
  require merged.size == case.size + 2
  require every at, item in merged {
    item.version == kept_version(case, item.id)
      and stands_after_insertions(case, item.id, at, gap, first, second)
  }

  claim judge(case, :clean(merged)) is :correct

  // Each item that has to survive is found at its own position.
  prove every item: Item {
    if case.survives(item) {
      merged[position_after_insertions(case, item.id, gap, first, second)] == item
    }
  }
}

pub proof fn contradictions_are_reported(case: Case, answer: Answer) {
  require cannot_both_hold(case), answer is not :conflict

  claim judge(case, answer) is :damaged(found) and found.has(:missed_conflict)

  contradictions_are_found(case)
}

// The harm that a merge mustn't get away with, going only by the documents: each side has its own
// version of an item, which the base doesn't have, and nobody is asked to choose.
pub proof fn rival_versions_are_reported(case: Case, ours: Item, theirs: Item, answer: Answer) {
  require ours.id == theirs.id, ours.version != theirs.version, answer is not :conflict
  require case.our_items().has(ours), not case.base_items().has(ours)
  require case.their_items().has(theirs), not case.base_items().has(theirs)

  claim judge(case, answer) is :damaged(found) and found.has(:missed_conflict)

  the_documents_show_the_edits(case)
  a_side_fits(case, case.ours)
  a_side_fits(case, case.theirs)
  prove writes(case.ours, ours), writes(case.theirs, theirs)
  contradictions_are_reported(case, answer)
}

pub proof fn a_deletion_settles_a_swap(
  case: Case,
  first: Size,
  deleted: Size,
  document: List<Item>,
  merged: List<Item>,
  verdict: Verdict,
) {
  require first <= deleted <= first + 1, are_the_edits(case, :delete(deleted), :swap(first))
  require document == if case.ours is :delete(_) { case.our_items() } else { case.their_items() }
  require verdict == judge(case, :clean(merged))

  claim (verdict is :correct) == (merged == document)
  claim judge(case, :conflict) is :cautious

  the_documents_show_the_edits(case)
  the_judge_reads_the_edits(case)
  prove every item: Item { document.has(item) == case.survives(item) }
  prove document.strictly_sorted((one, other) => one.id < other.id)
  prove every one in document {
    every other in document { must_precede(case, one, other) == (one.id < other.id) }
  }

  prove is_faithful(case, document)
  if is_faithful(case, merged) {
    prove merged.strictly_sorted((one, other) => one.id < other.id)
    same_members_sorted(merged, document, (one, other) => one.id < other.id)
  }
}

pub proof fn caution_is_never_confused_with_damage(case: Case, answer: Answer) {
  claim if answer is :conflict { judge(case, answer) is not :damaged(_) }
  claim (judge(case, answer) is :cautious) == (answer is :conflict and not cannot_both_hold(case))
  claim if answer is :garbled { judge(case, answer) is :damaged(_) }

  contradictions_are_found(case)
}

// The harm that a pass must never hide, whatever the edits were: something that nobody deleted is
// gone, something that was deleted or overwritten is back, or something is there twice.
pub proof fn a_pass_hides_no_harm(case: Case, merged: List<Item>) {
  require judge(case, :clean(merged)) is :correct

  claim every id: Size {
    if is_in_base(case, id) and not deletes(case.ours, id) and not deletes(case.theirs, id) {
      any item in merged { item.id == id }
    }
  }

  claim every item in merged {
    not removes(case.ours, item) and not removes(case.theirs, item)
  }

  claim every at, item in merged {
    every i in 0..at { merged[i].id != item.id }
  }

  the_judge_reads_the_edits(case)
  prove every id: Size {
    if is_in_base(case, id) and not deletes(case.ours, id) and not deletes(case.theirs, id) {
      is_kept(case, Item { id, version: kept_version(case, id) })
    }
  }
}

pub proof fn the_rest_is_left_alone(case: Case, merged: List<Item>) {
  require judge(case, :clean(merged)) is :correct

  claim every item in merged {
    if is_untouched(case, item) { is_in_base(case, item.id) and item.version == first_version }
  }

  claim every at, item in merged {
    every i in 0..at {
      if case.is_ordered and stays_put(case, item) and stays_put(case, merged[i]) {
        merged[i].id < item.id or is_swapped(case, item.id, merged[i].id)
      }
    }
  }

  the_judge_reads_the_edits(case)
}

// The base has the lowest ids that neither side inserts.
spec fn is_in_base(case: Case, id: Size) -> Bool {
  not is_new(case, id) and position_in_base(case, id) < case.size
}

spec fn is_new(case: Case, id: Int) -> Bool { inserts(case.ours, id) or inserts(case.theirs, id) }

spec fn position_in_base(case: Case, id: Int) -> Int {
  opaque

  (a, b) = edits_of(case.ours)
  (c, d) = edits_of(case.theirs)
  id
    - Int(inserted(a) is some(new) and new < id)
    - Int(inserted(b) is some(new) and new < id)
    - Int(inserted(c) is some(new) and new < id and not inserts(case.ours, new))
    - Int(inserted(d) is some(new) and new < id and not inserts(case.ours, new))
}

spec fn kept_version(case: Case, id: Size) -> Size {
  if version_after(case.ours, id) != first_version {
    version_after(case.ours, id)
  } else {
    version_after(case.theirs, id)
  }
}

// A side wrote this item, or both left it.
spec fn is_kept(case: Case, item: Item) -> Bool {
  writes(case.ours, item)
    or writes(case.theirs, item)
    or (is_left_by(case, case.ours, item) and is_left_by(case, case.theirs, item))
}

spec fn is_untouched(case: Case, item: Item) -> Bool {
  (a, b) = edits_of(case.ours)
  (c, d) = edits_of(case.theirs)
  not (touches(a, item.id) or touches(b, item.id) or touches(c, item.id) or touches(d, item.id))
}

// A swap doesn't count here, since it only changes the order of its own two items.
spec fn stays_put(case: Case, item: Item) -> Bool {
  is_in_base(case, item.id) and not moves(case.ours, item.id) and not moves(case.theirs, item.id)
}

spec fn is_swapped(case: Case, first: Size, second: Size) -> Bool {
  swaps(case.ours, first, second) or swaps(case.theirs, first, second)
}

// The base's items, with first and then second put in at the gap.
spec fn stands_after_insertions(
  case: Case,
  id: Size,
  at: Int,
  gap: Int,
  first: Int,
  second: Int,
) -> Bool {
  (id == first or id == second or is_in_base(case, id))
    and at == position_after_insertions(case, id, gap, first, second)
}

spec fn position_after_insertions(case: Case, id: Int, gap: Int, first: Int, second: Int) -> Int {
  if id == first { return gap }
  if id == second { return gap + 1 }
  position = position_in_base(case, id)
  if position < gap { position } else { position + 2 }
}

// An edit of ours clashes with one of theirs, or the sides give one block opposite orders.
spec fn cannot_both_hold(case: Case) -> Bool {
  (a, b) = edits_of(case.ours)
  (c, d) = edits_of(case.theirs)
  clash(case, a, c)
    or clash(case, a, d)
    or clash(case, b, c)
    or clash(case, b, d)
    or (case.is_ordered
      and (inserted(a), inserted(b)) is (some(first), some(second))
      and is_block(case.ours, first, second)
      and is_block(case.theirs, second, first))
}

// Two different edits of one item, unless one is about its content and the other about its place.
// A swap doesn't clash with a deletion, since its other item may be the one that moved.
spec fn clash(case: Case, ours: SingleEdit, theirs: SingleEdit) -> Bool {
  if inserted(ours) is some(id)
      and inserted(theirs) == id
      and version_after(case.ours, id) != version_after(case.theirs, id) {
    return true
  }

  share_an_item(ours, theirs) and ours != theirs and match (ours, theirs) {
    (:change(_, _), :move(_, _) | :swap(_)) | (:move(_, _) | :swap(_), :change(_, _)) => false
    (:delete(_), :swap(_)) | (:swap(_), :delete(_)) => false
    (:insert(_, _), :insert(_, _)) => case.is_ordered and not meet_at_a_replacement(case)
    else => true
  }
}

spec fn share_an_item(one: SingleEdit, other: SingleEdit) -> Bool {
  (touched(one) is some(id) and touches(other, id))
    or (touched(other) is some(other_id) and touches(one, other_id))
}

// One side replaces an item, and the other replaces it too, or only inserts one beside it.
spec fn meet_at_a_replacement(case: Case) -> Bool {
  (replaced(case.ours) is some(id)
      and (replaced(case.theirs) == id or only_inserts_beside(case.theirs, id)))
    or (replaced(case.theirs) is some(other) and only_inserts_beside(case.ours, other))
}

spec fn has_survived(case: Case, made: SingleEdit, merged: [Item]) -> Bool {
  match made {
    :keep => true
    :delete(id) => every item in merged { item.id != id }
    :change(id, version) => merged.has(Item { id, version })
    :insert(id, gap) | :move(id, gap) => merged.has(Item { id, version: kept_version(case, id) })
      and (not case.is_ordered or is_at_gap(case, id, gap, merged))
    // If one of the two is deleted, `a_deletion_settles_a_swap` gives the whole result.
    :swap(id) => (is_before(merged, id + 1, id) or is_deleted(case, id) or is_deleted(case, id + 1))
      and not is_before(merged, id, id + 1)
  }
}

// The item comes after just those of the base's items that were before the gap. One that was moved
// may be anywhere.
spec fn is_at_gap(case: Case, id: Size, gap: Size, merged: [Item]) -> Bool {
  every at, item in merged {
    every neighbor_at, neighbor in merged {
      if item.id == id and stays_put(case, neighbor) { (neighbor_at < at) == (neighbor.id < gap) }
    }
  }
}

// The spec's rules, as laws about the judge, with more in laws/. Their claims are worded in terms
// of the edits and the documents, and don't use the judge's own idea of slots or contradictions.
// The package's users can't import this file.
//
// To audit a promise, find its law by the name that README.md gives under "What's proved". A law is
// a `pub proof fn`, and it says just what its `require`, `spec` and `claim` lines do. Each word in
// those that isn't the package's own code is defined in laws/words/. The rest of a law's body, and
// every other function here and in laws/, is only proof.

part laws/words/sides, laws/words/cases, laws/words/documents, laws/words/merges
part laws/judge, laws/documents, laws/right_merges, laws/fairness, laws/harms

import ./src/cases { Case }
import ./src/edits { Edit, SingleEdit }
import ./src/items { Item, first_version }
import ./src/numbering { Numbering }
import ./src/tallies { Harm, harms_in }
import ./src/verdicts {
  Answer, Verdict, has_slot, is_faithful, is_in_old_place, is_in_order, is_inside, is_original,
  is_reversed, judge, keeps_blocks, must_precede, must_stay_outside,
}

pub proof fn every_edit_survives(case: Case, merged: List<Item>, side: Edit, made: SingleEdit) {
  require judge(case, :clean(merged)) is :correct
  require side == case.ours or side == case.theirs, makes(side, made)

  claim has_survived(case, made, merged)

  the_judge_reads_the_edits(case)
  if made is :swap(id) { a_swap_is_made(case, id, merged) }
  if made is :change(id, version) { prove is_kept(case, Item { id, version }) }
  if made is :insert(id, gap) | :move(id, gap) {
    an_item_is_put_in_place(case, side, id, gap, merged)
  }
}

proof fn an_item_is_put_in_place(case: Case, side: Edit, id: Size, gap: Size, merged: List<Item>) {
  require judge(case, :clean(merged)) is :correct
  require side == case.ours or side == case.theirs, gap_for(side, id) == gap

  claim merged.has(Item { id, version: kept_version(case, id) })
  claim if case.is_ordered { is_at_gap(case, id, gap, merged) }

  the_judge_reads_the_edits(case)
  prove is_kept(case, Item { id, version: kept_version(case, id) })
  prove every neighbor: Item {
    if case.is_ordered and is_kept(case, neighbor) and stays_put(case, neighbor) {
      if neighbor.id < gap {
        goes_before(case, neighbor.id, id)
      } else {
        goes_before(case, id, neighbor.id)
      }
    }
  }
}

proof fn a_swap_is_made(case: Case, id: Size, merged: List<Item>) {
  require judge(case, :clean(merged)) is :correct, is_swapped(case, id, id + 1)

  claim has_survived(case, :swap(id), merged)

  the_judge_reads_the_edits(case)
  if not is_deleted(case, id) and not is_deleted(case, id + 1) {
    first = Item { id, version: kept_version(case, id) }
    second = Item { id: id + 1, version: kept_version(case, id + 1) }
    prove is_kept(case, first), is_kept(case, second), goes_before(case, id + 1, id)
    prove merged.has(first), merged.has(second)
  }
}

pub proof fn either_order_is_accepted(
  case: Case,
  gap: Size,
  first: Size,
  second: Size,
  merged: List<Item>,
) {
  require first != second
  require (only_inserts(case.ours, first, gap) and only_inserts(case.theirs, second, gap))
    or (only_inserts(case.ours, second, gap) and only_inserts(case.theirs, first, gap))
  require merged.size <= Size.max_items()  // Any list that a program can hold is this short.
  require merged.size == case.size + 2
  require every at, item in merged {
    item.version == kept_version(case, item.id)
      and stands_after_insertions(case, item.id, at, gap, first, second)
  }

  claim judge(case, :clean(merged)) is :correct

  // Each item that has to survive is found at its own position.
  prove every item: Item {
    if case.survives(item) {
      merged[position_after_insertions(case, item.id, gap, first, second)] == item
    }
  }
}

pub proof fn contradictions_are_reported(case: Case, answer: Answer) {
  require cannot_both_hold(case), answer is not :conflict

  claim judge(case, answer) is :damaged(found) and found.has(:missed_conflict)

  contradictions_are_found(case)
}

// The harm that a merge mustn't get away with, going only by the documents: each side has its own
// version of an item, which the base doesn't have, and nobody is asked to choose.
pub proof fn rival_versions_are_reported(case: Case, ours: Item, theirs: Item, answer: Answer) {
  require ours.id == theirs.id, ours.version != theirs.version, answer is not :conflict
  require case.our_items().has(ours), not case.base_items().has(ours)
  require case.their_items().has(theirs), not case.base_items().has(theirs)

  claim judge(case, answer) is :damaged(found) and found.has(:missed_conflict)

  the_documents_show_the_edits(case)
  prove writes(case.ours, ours), writes(case.theirs, theirs)
  contradictions_are_reported(case, answer)
}

pub proof fn a_deletion_settles_a_swap(
  case: Case,
  first: Size,
  deleted: Size,
  document: List<Item>,
  merged: List<Item>,
  verdict: Verdict,
) {
  require first <= deleted <= first + 1, are_the_edits(case, :delete(deleted), :swap(first))
  require document == if case.ours is :delete(_) { case.our_items() } else { case.their_items() }
  require verdict == judge(case, :clean(merged))

  claim (verdict is :correct) == (merged == document)
  claim judge(case, :conflict) is :cautious

  the_documents_show_the_edits(case)
  the_judge_reads_the_edits(case)
  prove every item: Item { document.has(item) == case.survives(item) }
  prove document.strictly_sorted((one, other) => one.id < other.id)
  prove every one in document {
    every other in document { must_precede(case, one, other) == (one.id < other.id) }
  }

  prove is_faithful(case, document)
  if is_faithful(case, merged) {
    prove merged.strictly_sorted((one, other) => one.id < other.id)
    same_members_sorted(merged, document, (one, other) => one.id < other.id)
  }
}

pub proof fn caution_is_never_confused_with_damage(case: Case, answer: Answer) {
  claim if answer is :conflict { judge(case, answer) is not :damaged(_) }
  claim (judge(case, answer) is :cautious) == (answer is :conflict and not cannot_both_hold(case))
  claim if answer is :garbled { judge(case, answer) is :damaged(_) }

  contradictions_are_found(case)
}

// The harm that a pass must never hide, whatever the edits were: something that nobody deleted is
// gone, something that was deleted or overwritten is back, or something is there twice.
pub proof fn a_pass_hides_no_harm(case: Case, merged: List<Item>) {
  require judge(case, :clean(merged)) is :correct

  claim every id: Size {
    if is_in_base(case, id) and not deletes(case.ours, id) and not deletes(case.theirs, id) {
      any item in merged { item.id == id }
    }
  }

  claim every item in merged {
    not removes(case.ours, item) and not removes(case.theirs, item)
  }

  claim every at, item in merged {
    every i in 0..at { merged[i].id != item.id }
  }

  the_judge_reads_the_edits(case)
  prove every id: Size {
    if is_in_base(case, id) and not deletes(case.ours, id) and not deletes(case.theirs, id) {
      is_kept(case, Item { id, version: kept_version(case, id) })
    }
  }
}

pub proof fn the_rest_is_left_alone(case: Case, merged: List<Item>) {
  require judge(case, :clean(merged)) is :correct

  claim every item in merged {
    if is_untouched(case, item) { is_in_base(case, item.id) and item.version == first_version }
  }

  claim every at, item in merged {
    every i in 0..at {
      if case.is_ordered and stays_put(case, item) and stays_put(case, merged[i]) {
        merged[i].id < item.id or is_swapped(case, item.id, merged[i].id)
      }
    }
  }

  the_judge_reads_the_edits(case)
}

// A merge that sees only the three documents can get a perfect grade: each case has a right answer,
// and the documents settle what it is.

part of proved

pub proof fn each_case_has_a_right_answer(case: Case, accepted: List<List<Item>>) {
  require accepted == case.accepted()

  claim accepted.is_empty() == cannot_both_hold(case)
  claim if accepted.is_empty() { judge(case, :conflict) is :correct }
}

pub proof fn what_is_accepted_is_correct(case: Case, merged: List<Item>) {
  require case.accepted().has(merged)

  claim judge(case, :clean(merged)) is :correct
}

pub proof fn what_is_correct_is_accepted(
  case: Case,
  merged: List<Item>,
  accepted: List<List<Item>>,
) {
  require accepted == case.accepted(), judge(case, :clean(merged)) is :correct

  claim if case.is_ordered {
    accepted.has(merged)
  } else {
    accepted.size == 1 and every item: Item { merged.has(item) == accepted[0].has(item) }
  }
}

pub proof fn the_documents_settle_the_case(one: Case, other: Case) {
  require one.is_ordered, other.is_ordered
  require one.base_items() == other.base_items()
  require one.our_items() == other.our_items(), one.their_items() == other.their_items()

  claim one == other

  an_edit_is_told_by_its_document(one, other, one.ours, other.ours, one.our_items())
  an_edit_is_told_by_its_document(one, other, one.theirs, other.theirs, one.their_items())
}

// Without an order, the documents don't show where an item was inserted, and that doesn't matter.
pub proof fn the_items_settle_what_is_correct(
  one: Case,
  other: Case,
  answer: Answer,
  verdicts: (Verdict, Verdict),
) {
  require not one.is_ordered, not other.is_ordered
  require is_permutation(one.base_items(), other.base_items())
  require is_permutation(one.our_items(), other.our_items())
  require is_permutation(one.their_items(), other.their_items())
  require verdicts.0 == judge(one, answer), verdicts.1 == judge(other, answer)

  claim (verdicts.0 is :correct) == (verdicts.1 is :correct)

  the_documents_show_the_edits(one)
  the_documents_show_the_edits(other)
  prove every id: Size { is_in_base(one, id) == is_in_base(other, id) } by {
    prove one.base_items().has(Item { id }) == other.base_items().has(Item { id })
  }

  an_edit_is_told_by_its_items(one, other, one.ours, other.ours)
  an_edit_is_told_by_its_items(one, other, one.theirs, other.theirs)
  prove every item: Item { one.survives(item) == other.survives(item) }
}

proof fn an_edit_is_told_by_its_items(case: Case, other_case: Case, one: Edit, other: Edit) {
  require not case.is_ordered, one == case.ours or one == case.theirs
  require not other_case.is_ordered, other == other_case.ours or other == other_case.theirs
  require every id: Size { is_in_base(case, id) == is_in_base(other_case, id) }
  require every item: Item {
    is_left_by(case, one, item) == is_left_by(other_case, other, item)
  }

  claim one == other or (one is :insert(id, _) and other is :insert(other_id, _) and id == other_id)

  if touched(one) is some(id) {
    prove is_left_by(other_case, other, Item { id, version: version_after(one, id) })
      == (one is not :delete(_))
  }

  if touched(other) is some(id) {
    prove is_left_by(case, one, Item { id, version: version_after(other, id) })
      == (other is not :delete(_))
  }
}

proof fn an_edit_is_told_by_its_document(
  case: Case,
  other_case: Case,
  one: Edit,
  other: Edit,
  document: [Item],
) {
  require case.is_ordered, other_case.is_ordered, case.size == other_case.size
  require one.fits(case.size), one.produces(case.size, case.numbering(), document)
  require other.fits(case.size), other.produces(case.size, other_case.numbering(), document)

  claim one == other

  // It's enough to look where each edit's item was, on either side of that, and where one now is.
  if touched(one) is some(id) {
    prove agree_at(one, other, document, id)
      and agree_at(one, other, document, id + 1)
      and agree_at(one, other, document, id - 1)
    prove agree_at(one, other, document, position_after(case, one, id))
  }

  if touched(other) is some(id) {
    prove agree_at(one, other, document, id)
      and agree_at(one, other, document, id + 1)
      and agree_at(one, other, document, id - 1)
  }
}

spec fn agree_at(one: Edit, other: Edit, document: [Item], at: Int) -> Bool {
  if 0 <= at < document.size {
    document[at].id == one.id_at(Numbering {}, at)
      and document[at].id == other.id_at(Numbering {}, at)
  } else {
    true
  }
}

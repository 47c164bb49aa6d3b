// The three documents that a merge is given show the edits that it's judged on.

part of proved

pub proof fn the_documents_show_the_edits(case: Case) {
  claim shows(case, :keep, case.base_items())
  claim shows(case, case.ours, case.our_items())
  claim shows(case, case.theirs, case.their_items())

  an_edit_is_shown(case, :keep, case.base_items())         // The base is what no edit leaves.
  an_edit_is_shown(case, case.ours, case.our_items())      // Our document shows our edits.
  an_edit_is_shown(case, case.theirs, case.their_items())  // Theirs shows theirs.
}

proof fn an_edit_is_shown(case: Case, side: Edit, document: [Item]) {
  require is_a_side(case, side), side.produces(case.size, case.numbering(), document)

  claim shows(case, side, document)

  prove every at, item in document {
    is_left_by(case, side, item) and position_after(case, side, item.id) == at
  } by {
    what_is_there_was_left(case, side, document, at)
  }

  prove every item: Item {
    if is_left_by(case, side, item) { document.get(position_after(case, side, item.id)) == item }
  } by {
    what_was_left_is_there(case, side, document, item)
  }

  prove every at, later in document {
    every i in 0..at { comes_before(case, side, document[i].id, later.id) }
  } by {
    positions_follow_the_edits(case, side, document[i], later)
  }
}

proof fn what_is_there_was_left(case: Case, side: Edit, document: [Item], at: Int) {
  require is_a_side(case, side), side.produces(case.size, case.numbering(), document)
  require 0 <= at < document.size

  claim is_left_by(case, side, document[at]), position_after(case, side, document[at].id) == at

  prove document[at].id == side.id_at(case.numbering(), at)

  the_numbering_is_the_bases(case, document[at].id)
  a_side_fits(case, side)
  if case.is_ordered { an_ordered_base_skips_no_id(case, document[at].id) }
  if touched(edits_of(side).0) is some(id) {
    the_base_is_in_order_of_its_ids(case, document[at].id, id)
  }

  if touched(edits_of(side).1) is some(id) {
    the_base_is_in_order_of_its_ids(case, document[at].id, id)
  }

  prove is_left_by(case, side, document[at])  // This keeps the search for its position short.
}

proof fn what_was_left_is_there(case: Case, side: Edit, document: [Item], item: Item) {
  require is_a_side(case, side), side.produces(case.size, case.numbering(), document)
  require is_left_by(case, side, item)

  claim document.get(position_after(case, side, item.id)) == item

  at = position_after(case, side, item.id)
  the_numbering_is_the_bases(case, item.id)
  if touched(edits_of(side).0) is some(id) { the_numbering_is_the_bases(case, id) }
  if touched(edits_of(side).1) is some(id) { the_numbering_is_the_bases(case, id) }
  a_side_fits(case, side)  // This keeps the search for the bounds of `at` short.
  what_is_there_was_left(case, side, document, at)
  positions_follow_the_edits(case, side, item, document[at])
}

proof fn positions_follow_the_edits(case: Case, side: Edit, one: Item, other: Item) {
  require is_a_side(case, side), is_left_by(case, side, one), is_left_by(case, side, other)

  claim comes_before(case, side, one.id, other.id)
    == (position_after(case, side, one.id) < position_after(case, side, other.id))
  claim one == other or position_after(case, side, one.id) != position_after(case, side, other.id)

  a_side_fits(case, side)
  the_base_is_in_order_of_its_ids(case, one.id, other.id)
  if touched(edits_of(side).0) is some(id) {
    the_base_is_in_order_of_its_ids(case, id, one.id)
    the_base_is_in_order_of_its_ids(case, id, other.id)
  }

  if touched(edits_of(side).1) is some(id) {
    the_base_is_in_order_of_its_ids(case, id, one.id)
    the_base_is_in_order_of_its_ids(case, id, other.id)
  }

  if touched(edits_of(side).0) is some(id) and touched(edits_of(side).1) is some(other_id) {
    the_base_is_in_order_of_its_ids(case, id, other_id)
  }

  if case.is_ordered {
    an_ordered_base_skips_no_id(case, one.id)
    an_ordered_base_skips_no_id(case, other.id)
  }

  prove comes_before(case, side, one.id, other.id)
      == (position_after(case, side, one.id) < position_after(case, side, other.id))
    and (one == other or position_after(case, side, one.id) != position_after(case, side, other.id))
}

proof fn a_side_fits(case: Case, side: Edit) {
  require is_a_side(case, side)

  claim fits(case, edits_of(side).0), fits(case, edits_of(side).1)
  claim side.fits(case.size, case.numbering())

  if touched(edits_of(side).0) is some(id) {
    the_numbering_is_the_bases(case, id)
    if case.is_ordered { an_ordered_base_skips_no_id(case, id) }
  }

  if touched(edits_of(side).1) is some(id) {
    the_numbering_is_the_bases(case, id)
    if case.is_ordered { an_ordered_base_skips_no_id(case, id) }
  }
}

spec fn fits(case: Case, made: SingleEdit) -> Bool {
  match made {
    :keep => true
    :insert(id, gap) => is_new(case, id) and gap <= case.size
    :delete(id) | :change(id, _) =>
      is_in_base(case, id) and case.numbering().is_nth(position_in_base(case, id), id)
    :move(id, _) | :swap(id) =>
      case.is_ordered and is_in_base(case, id) and position_in_base(case, id) == id
  }
}

spec fn position_after(case: Case, side: Edit, id: Size) -> Int {
  (first, second) = edits_of(side)
  if gap_for(side, id) is some(gap) {
    is_second = inserted(first) is some(other) and is_block(side, other, id)
    return gap
      + shift(case, first, gap, gap - 1)
      + shift(case, second, gap, gap - 1)
      + Int(is_second)
  }

  at = position_in_base(case, id)
  at
    + shift(case, first, at, at)
    + shift(case, second, at, at)
    + Int(swaps(side, id, id + 1))
    - Int(id > 0 and swaps(side, id - 1, id))
}

// How many items an edit adds ahead of a place, which follows this many items and this gap.
spec fn shift(case: Case, made: SingleEdit, items: Int, last_gap: Int) -> Int {
  Int(made is :insert(_, gap) | :move(_, gap) and gap <= last_gap)
    - Int(made is :delete(id) | :move(id, _) and position_in_base(case, id) < items)
}

// The laws' words for what the two sides do between them, and whether they contradict each other.

part of proved

// These are the case's two sides, either way round.
spec fn are_the_edits(case: Case, own: Edit, other: Edit) -> Bool {
  (own == case.ours and other == case.theirs) or (own == case.theirs and other == case.ours)
}

// The base has the lowest ids that neither side inserts.
spec fn is_in_base(case: Case, id: Size) -> Bool {
  not is_new(case, id) and position_in_base(case, id) < case.size
}

// Either side inserts this item.
spec fn is_new(case: Case, id: Int) -> Bool { inserts(case.ours, id) or inserts(case.theirs, id) }

// An id's position in the base, which skips the new ids below it.
spec fn position_in_base(case: Case, id: Int) -> Int {
  opaque

  (a, b) = edits_of(case.ours)
  (c, d) = edits_of(case.theirs)
  id
    - Int(inserted(a) is some(new) and new < id)
    - Int(inserted(b) is some(new) and new < id)
    - Int(inserted(c) is some(new) and new < id and not inserts(case.ours, new))
    - Int(inserted(d) is some(new) and new < id and not inserts(case.ours, new))
}

spec fn is_deleted(case: Case, id: Int) -> Bool {
  deletes(case.ours, id) or deletes(case.theirs, id)
}

spec fn is_swapped(case: Case, first: Size, second: Size) -> Bool {
  swaps(case.ours, first, second) or swaps(case.theirs, first, second)
}

spec fn is_untouched(case: Case, item: Item) -> Bool {
  (a, b) = edits_of(case.ours)
  (c, d) = edits_of(case.theirs)
  not (touches(a, item.id) or touches(b, item.id) or touches(c, item.id) or touches(d, item.id))
}

// A swap doesn't count here, since it only changes the order of its own two items.
spec fn stays_put(case: Case, item: Item) -> Bool {
  is_in_base(case, item.id) and not moves(case.ours, item.id) and not moves(case.theirs, item.id)
}

// Where either side puts an item, if it inserts or moves it.
spec fn gap_in(case: Case, id: Size) -> Size? {
  gap_for(case.ours, id) else gap_for(case.theirs, id)
}

// The version that either side gives an item, or the first if neither gives it one.
spec fn kept_version(case: Case, id: Size) -> Size {
  if version_after(case.ours, id) != first_version {
    version_after(case.ours, id)
  } else {
    version_after(case.theirs, id)
  }
}

// A side wrote this item, or both left it.
spec fn is_kept(case: Case, item: Item) -> Bool {
  writes(case.ours, item)
    or writes(case.theirs, item)
    or (is_left_by(case, case.ours, item) and is_left_by(case, case.theirs, item))
}

// A replacement is at one place with another of the same item, or with an insertion beside it.
spec fn is_put_earlier(case: Case, first: Size, second: Size) -> Bool {
  (gap_in(case, first), gap_in(case, second)) is (some(gap), some(other))
    and gap < other
    and not meet_at_a_replacement(case)
}

spec fn is_one_sides_block(case: Case, first: Size, second: Size) -> Bool {
  (is_block(case.ours, first, second)
      and not inserts(case.theirs, first)
      and not inserts(case.theirs, second))
    or (is_block(case.theirs, first, second)
      and not inserts(case.ours, first)
      and not inserts(case.ours, second))
}

// A move passes just two items, and the other side deletes both, so its old place is its new one.
spec fn passes_only_deleted_items(case: Case, id: Size) -> Bool {
  (gap_in(case, id) is some(later)
      and later == id + 3
      and is_deleted(case, id + 1)
      and is_deleted(case, id + 2))
    or (gap_in(case, id) is some(earlier)
      and earlier == id - 2
      and is_deleted(case, id - 1)
      and is_deleted(case, id - 2))
}

// An edit of ours clashes with one of theirs, or the sides give one block opposite orders.
spec fn cannot_both_hold(case: Case) -> Bool {
  (a, b) = edits_of(case.ours)
  (c, d) = edits_of(case.theirs)
  clash(case, a, c)
    or clash(case, a, d)
    or clash(case, b, c)
    or clash(case, b, d)
    or (case.is_ordered
      and (inserted(a), inserted(b)) is (some(first), some(second))
      and is_block(case.ours, first, second)
      and is_block(case.theirs, second, first))
}

// Two different edits of one item, unless one is about its content and the other about its place.
// A swap doesn't clash with a deletion, since its other item may be the one that moved.
spec fn clash(case: Case, ours: SingleEdit, theirs: SingleEdit) -> Bool {
  if inserted(ours) is some(id)
      and inserted(theirs) == id
      and version_after(case.ours, id) != version_after(case.theirs, id) {
    return true
  }

  share_an_item(ours, theirs) and ours != theirs and match (ours, theirs) {
    (:change(_, _), :move(_, _) | :swap(_)) | (:move(_, _) | :swap(_), :change(_, _)) => false
    (:delete(_), :swap(_)) | (:swap(_), :delete(_)) => false
    (:insert(_, _), :insert(_, _)) => case.is_ordered and not meet_at_a_replacement(case)
    else => true
  }
}

spec fn share_an_item(one: SingleEdit, other: SingleEdit) -> Bool {
  (touched(one) is some(id) and touches(other, id))
    or (touched(other) is some(other_id) and touches(one, other_id))
}

// One side replaces an item, and the other replaces it too, or only inserts one beside it.
spec fn meet_at_a_replacement(case: Case) -> Bool {
  (replaced(case.ours) is some(id)
      and (replaced(case.theirs) == id or only_inserts_beside(case.theirs, id)))
    or (replaced(case.theirs) is some(other) and only_inserts_beside(case.ours, other))
}

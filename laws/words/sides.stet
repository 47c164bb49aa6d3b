// The laws' words for what a side does, whether it makes no edit, one or two.

part of proved

spec fn edits_of(side: Edit) -> (SingleEdit, SingleEdit) {
  match side {
    :two(first, second) => (first, second)
    :keep => (:keep, :keep)
    :insert(id, gap) | :insert_version(id, gap, _) => (:insert(id, gap), :keep)
    :delete(id) => (:delete(id), :keep)
    :change(id, version) => (:change(id, version), :keep)
    :move(id, gap) => (:move(id, gap), :keep)
    :swap(id) => (:swap(id), :keep)
  }
}

spec fn makes(side: Edit, made: SingleEdit) -> Bool {
  edits_of(side).0 == made or edits_of(side).1 == made
}

spec fn inserted(made: SingleEdit) -> Size? {
  if made is :insert(id, _) { id } else { none }
}

spec fn inserts(side: Edit, id: Int) -> Bool {
  (first, second) = edits_of(side)
  (inserted(first) is some(one) and one == id) or (inserted(second) is some(other) and other == id)
}

spec fn deletes(side: Edit, id: Int) -> Bool {
  (first, second) = edits_of(side)
  (first is :delete(one) and one == id) or (second is :delete(other) and other == id)
}

spec fn moves(side: Edit, id: Size) -> Bool {
  gap_for(side, id) is not none and not inserts(side, id)
}

spec fn swaps(side: Edit, first: Size, second: Int) -> Bool {
  makes(side, :swap(first)) and second == first + 1
}

spec fn version_after(side: Edit, id: Size) -> Size {
  if side is :insert_version(new, _, version) and new == id { return version }
  (first, second) = edits_of(side)
  if first is :change(changed, version) and changed == id { return version }
  if second is :change(changed, version) and changed == id { version } else { first_version }
}

// Where a side puts an item, if it inserts or moves it.
spec fn gap_for(side: Edit, id: Size) -> Size? {
  (first, second) = edits_of(side)
  if first is :insert(put, gap) | :move(put, gap) and put == id { return gap }
  if second is :insert(put, gap) | :move(put, gap) and put == id { gap } else { none }
}

// The side inserts these two at one place, in this order.
spec fn is_block(side: Edit, first: Size, second: Size) -> Bool {
  side is :two(:insert(one, gap), :insert(other, other_gap))
    and (one == first and other == second and gap == other_gap)
}

// The item that a side deletes and inserts another next to, where the document has an order.
spec fn replaced(side: Edit) -> Size? {
  match side {
    :two(:insert(_, gap), :delete(id)) | :two(:delete(id), :insert(_, gap))
      if id <= gap <= id + 1 => id
    else => none
  }
}

spec fn only_inserts(side: Edit, id: Size, gap: Size) -> Bool {
  edits_of(side) == (:insert(id, gap), :keep)
}

// The side's only edit is an insertion just before or after this item.
spec fn only_inserts_beside(side: Edit, id: Size) -> Bool {
  side is :insert(_, gap) | :insert_version(_, gap, _) and id <= gap <= id + 1
}

spec fn writes(side: Edit, item: Item) -> Bool {
  (inserts(side, item.id) and item.version == version_after(side, item.id))
    or makes(side, :change(item.id, item.version))
}

spec fn removes(side: Edit, item: Item) -> Bool {
  deletes(side, item.id)
    or (item.version == first_version and version_after(side, item.id) != first_version)
}

// The item that an edit names. A swap also touches the next one.
spec fn touched(made: SingleEdit) -> Size? {
  match made {
    :keep => none
    :insert(id, _) | :delete(id) | :change(id, _) | :move(id, _) | :swap(id) => id
  }
}

spec fn touches(made: SingleEdit, id: Size) -> Bool {
  touched(made) == some(id) or (made is :swap(first) and id == first + 1)
}

// The same edits, though two may be listed the other way round if they aren't a block, and a
// replacement may be on the other side of its old item.
spec fn is_same_side(one: Edit, other: Edit) -> Bool {
  (:two(a, b), :two(c, d)) = (one, other) else return one == other
  if replaced(one) is not none {
    return replaced(one) == replaced(other)
      and (inserted(a) else inserted(b)) == (inserted(c) else inserted(d))
  }

  is_a_block =
    (inserted(a), inserted(b)) is (some(first), some(second)) and is_block(one, first, second)
  one == other or (a == d and b == c and not is_a_block)
}

spec fn is_reordered_by(other: Edit, own: Edit, first: Size, second: Size) -> Bool {
  (moves(other, first) and not moves(own, first))
    or (moves(other, second) and not moves(own, second))
    or (swaps(other, first, second) and not swaps(own, first, second))
}

// The laws' words for what the base, ours and theirs hold.

part of proved

// The document is the case's base with this side's edits made, and with no other difference.
spec fn shows(case: Case, side: Edit, document: [Item]) -> Bool {
  (every item: Item { document.has(item) == is_left_by(case, side, item) })
    and document.all_distinct(item => item.id)
    and every at, later in document {
      every i in 0..at { comes_before(case, side, document[i].id, later.id) }
    }
}

// This side's document has the item.
spec fn is_left_by(case: Case, side: Edit, item: Item) -> Bool {
  writes(side, item)
    or (is_in_base(case, item.id) and item.version == first_version and not removes(side, item))
}

// An item that's put in a gap follows just the items that were before it, a block is in its own
// order, and two that are swapped are the other way round. The rest keep their order.
spec fn comes_before(case: Case, side: Edit, first: Size, second: Size) -> Bool {
  match (gap_for(side, first), gap_for(side, second)) {
    (some(gap), some(other)) => gap < other or is_block(side, first, second)
    (some(gap), none) => gap <= position_in_base(case, second)
    (none, some(gap)) => position_in_base(case, first) < gap
    (none, none) =>
      swaps(side, second, first) or (first < second and not swaps(side, first, second))
  }
}

// Both sides kept it, or either side added it.
spec fn is_wanted(base: [Item], ours: [Item], theirs: [Item], item: Item) -> Bool {
  if base.has(item) {
    ours.has(item) and theirs.has(item)
  } else {
    ours.has(item) or theirs.has(item)
  }
}

// The document has some version of first before some version of second.
spec fn is_before(document: [Item], first: Size, second: Size) -> Bool {
  any at, item in document {
    item.id == second and any i in 0..at { document[i].id == first }
  }
}

// The three documents that a merge is given show the edits that it's judged on.

part of proved

pub proof fn the_documents_show_the_edits(case: Case) {
  claim shows(case, :keep, case.base_items())
  claim shows(case, case.ours, case.our_items())
  claim shows(case, case.theirs, case.their_items())

  an_edit_is_shown(case, :keep, case.base_items())         // The base is what no edit leaves.
  an_edit_is_shown(case, case.ours, case.our_items())      // Our document shows our edit.
  an_edit_is_shown(case, case.theirs, case.their_items())  // Theirs shows theirs.
}

proof fn an_edit_is_shown(case: Case, made: Edit, document: [Item]) {
  require made == :keep or made == case.ours or made == case.theirs
  require made.produces(case.size, case.numbering(), document)

  claim shows(case, made, document)

  prove every item: Item {
    if is_left_by(case, made, item) { document[position_after(case, made, item.id)] == item }
  }
}

spec fn position_after(case: Case, made: Edit, item_id: Int) -> Int {
  at = position_in_base(case, item_id)
  match made {
    :keep | :change(_, _) | :two(_, _) => at
    :insert(id, gap) => if item_id == id { gap } else { at + Int(at >= gap) }
    :delete(id) => at - Int(item_id > id)
    :move(id, gap) if item_id == id => gap - Int(gap > at)
    :move(id, gap) => at - Int(item_id > id) + Int(at >= gap)
    :swap(id) => at + Int(item_id == id) - Int(item_id == id + 1)
  }
}

// The document is the case's base with this edit made, and with no other difference.
spec fn shows(case: Case, made: Edit, document: [Item]) -> Bool {
  (every item: Item { document.has(item) == is_left_by(case, made, item) })
    and document.all_distinct(item => item.id)
    and every at, later in document {
      every i in 0..at { comes_before(case, made, document[i].id, later.id) }
    }
}

spec fn is_left_by(case: Case, made: Edit, item: Item) -> Bool {
  writes(made, item)
    or (is_in_base(case, item.id) and item.version == first_version and not removes(made, item))
}

spec fn writes(made: Edit, item: Item) -> Bool {
  match made {
    :insert(id, _) => item == Item { id }
    :change(id, version) => item == Item { id, version }
    else => false
  }
}

// An item that's put in a gap follows just the items that were before it, and two that are swapped
// are the other way round. The rest keep their order.
spec fn comes_before(case: Case, made: Edit, first: Size, second: Size) -> Bool {
  match made {
    :insert(id, gap) | :move(id, gap) if id == first =>
      id != second and gap <= position_in_base(case, second)
    :insert(id, gap) | :move(id, gap) if id == second => position_in_base(case, first) < gap
    :swap(_) if swaps(made, first, second) => false
    :swap(_) if swaps(made, second, first) => true
    else => first < second
  }
}

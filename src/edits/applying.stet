// Makes a side's document from the base.

part of edits

import ../slots { Slot, gap_slot, item_slot }

// Returns the document that this edit makes of a base of this size. The default numbering is wrong
// for a base that skips an id, as one with no order may, so pass the case's `numbering()`.
pub fn Edit.applied(self, size: Size, ids: Numbering = Numbering {}) -> List<Item> {
  require @fits(size, ids)

  claim @produces(size, ids, result)

  var document = ids.base_items(size)
  (first, last) = @in_working_order(ids)
  first.apply(edit document, ids)
  last.apply(edit document, ids)
  document
}

// Edits are made from the end backward, so that each finds its place where the base has it.
fn Edit.in_working_order(self, ids: Numbering) -> (Step, Step) {
  (first, second) = @steps()
  if first.working_place(ids) > second.working_place(ids) {
    (first, second)
  } else {
    (second, first)
  }
}

fn Step.working_place(self, ids: Numbering) -> Slot {
  match self {
    :insert(_, gap, _) => gap_slot(gap)
    :delete(id) | :change(id, _) => item_slot(ids.position_of(id))
    // These come last, since they may shift any item.
    :keep | :move(_, _) | :swap(_) => -1
  }
}

fn Step.apply(self, edit document: List<Item>, ids: Numbering) {
  claim document.size == (old document).size + @growth()
  claim every at, item in document { @leaves_at(ids, old document, at, item) }

  match self {
    :keep => {}
    :insert(id, gap, version) =>
      document.insert(gap, Item { id, version: version else first_version })
    :delete(id) => _ = document.remove(ids.position_of(id))
    :change(id, version) => document[ids.position_of(id)].version = version
    :move(id, gap) => {
      item = document.remove(id)
      document.insert(if gap > id { gap - 1 } else { gap }, item)
    }
    :swap(id) => document.swap(id, id + 1)
  }
}

spec fn Step.leaves_at(self, ids: Numbering, before: [Item], at: Int, item: Item) -> Bool {
  if self is :insert(id, gap, version) and at == gap {
    return item == Item { id, version: version else first_version }
  }

  earlier = before.get(@position_before(ids, at)) else return false
  if self is :change(id, version) and at == ids.position_of(id) {
    item == Item { ..earlier, version }
  } else {
    item == earlier
  }
}

// What's at each position once this edit is made. laws/documents.stet says what that comes to.
pub spec fn Edit.produces(self, size: Size, ids: Numbering, document: [Item]) -> Bool {
  document.size == size + @steps().0.growth() + @steps().1.growth() and every at, item in document {
    item.id == @id_at(ids, at) and item.version == @version_of(item.id)
  }
}

spec fn Step.growth(self) -> Int { Int(self is :insert(_, _, _)) - Int(self is :delete(_)) }

pub spec fn Edit.id_at(self, ids: Numbering, at: Int) -> Int {
  (first, last) = @in_working_order(ids)
  if last is :insert(id, gap, _) and at == gap { return id }
  earlier_at = last.position_before(ids, at)
  if first is :insert(id, gap, _) and earlier_at == gap { return id }
  ids.nth_id(first.position_before(ids, earlier_at))
}

// Where the item that this edit leaves at a position was before it, unless it's new.
spec fn Step.position_before(self, ids: Numbering, at: Int) -> Int {
  match self {
    :keep | :change(_, _) => at
    :insert(_, gap, _) => at - Int(at > gap)
    :delete(id) => at + Int(at >= ids.position_of(id))
    :move(id, gap) if gap > id => if at == gap - 1 { id } else { at + Int(id <= at < gap) }
    :move(id, gap) => if at == gap { id } else { at - Int(gap < at <= id) }
    :swap(id) => if at == id { id + 1 } else if at == id + 1 { id } else { at }
  }
}

spec fn Edit.version_of(self, id: Int) -> Int {
  (first, second) = @steps()
  first.version_given(id) else second.version_given(id) else first_version
}

spec fn Step.version_given(self, item_id: Int) -> Size? {
  match self {
    :insert(id, _, some(version)) | :change(id, version) if id == item_id => version
    else => none
  }
}

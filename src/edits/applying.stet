// Makes a side's document from the base.

part of edits

import ../slots { Slot, gap_slot, item_slot }

// Returns the document that this edit makes of a base of this size. The default numbering is wrong
// for a base that skips an id, as one with no order may, so pass the case's `numbering()`.
pub fn Edit.applied(self, size: Size, ids: Numbering = Numbering {}) -> List<Item> {
  require @fits(size, ids)

  claim @produces(size, ids, result)

  var document = ids.base_items(size)
  (first, last) = @in_working_order(ids)
  first.apply(edit document, ids, @new_version())
  last.apply(edit document, ids, @new_version())
  document
}

// Edits are made from the end backward, so that each finds its place where the base has it.
fn Edit.in_working_order(self, ids: Numbering) -> (SingleEdit, SingleEdit) {
  (first, second) = @parts()
  if first.working_place(ids) > second.working_place(ids) {
    (first, second)
  } else {
    (second, first)
  }
}

fn SingleEdit.working_place(self, ids: Numbering) -> Slot {
  match self {
    :insert(_, gap) => gap_slot(gap)
    :delete(id) | :change(id, _) => item_slot(ids.position_of(id))
    // These come last, since they may shift any item.
    :keep | :move(_, _) | :swap(_) => -1
  }
}

fn SingleEdit.apply(self, edit document: List<Item>, ids: Numbering, new_version: Size) {
  claim document.size == (old document).size + @growth()
  claim every at, item in document { @leaves_at(ids, new_version, old document, at, item) }

  match self {
    :keep => {}
    :insert(id, gap) => document.insert(gap, Item { id, version: new_version })
    :delete(id) => _ = document.remove(ids.position_of(id))
    :change(id, version) => document[ids.position_of(id)].version = version
    :move(id, gap) => {
      item = document.remove(id)
      document.insert(if gap > id { gap - 1 } else { gap }, item)
    }
    :swap(id) => document.swap(id, id + 1)
  }
}

spec fn SingleEdit.leaves_at(
  self,
  ids: Numbering,
  new_version: Size,
  before: [Item],
  at: Int,
  item: Item,
) -> Bool {
  if self is :insert(id, gap) and at == gap { return item == Item { id, version: new_version } }
  earlier = before.get(@position_before(ids, at)) else return false
  if self is :change(id, version) and at == ids.position_of(id) {
    item == Item { ..earlier, version }
  } else {
    item == earlier
  }
}

// What's at each position once this edit is made. laws/documents.stet says what that comes to.
pub spec fn Edit.produces(self, size: Size, ids: Numbering, document: [Item]) -> Bool {
  document.size == size + @parts().0.growth() + @parts().1.growth() and every at, item in document {
    item.id == @id_at(ids, at) and item.version == @version_of(item.id)
  }
}

spec fn SingleEdit.growth(self) -> Int { Int(self is :insert(_, _)) - Int(self is :delete(_)) }

pub spec fn Edit.id_at(self, ids: Numbering, at: Int) -> Int {
  (first, last) = @in_working_order(ids)
  if last is :insert(id, gap) and at == gap { return id }
  earlier_at = last.position_before(ids, at)
  if first is :insert(id, gap) and earlier_at == gap { return id }
  ids.nth_id(first.position_before(ids, earlier_at))
}

// Where the item that this edit leaves at a position was before it, unless it's new.
spec fn SingleEdit.position_before(self, ids: Numbering, at: Int) -> Int {
  match self {
    :keep | :change(_, _) => at
    :insert(_, gap) => at - Int(at > gap)
    :delete(id) => at + Int(at >= ids.position_of(id))
    :move(id, gap) if gap > id => if at == gap - 1 { id } else { at + Int(id <= at < gap) }
    :move(id, gap) => if at == gap { id } else { at - Int(gap < at <= id) }
    :swap(id) => if at == id { id + 1 } else if at == id + 1 { id } else { at }
  }
}

spec fn Edit.version_of(self, id: Int) -> Int {
  if self is :insert_version(new, _, version) and new == id { return version }
  if @parts().0 is :change(changed, version) and changed == id { return version }
  if @parts().1 is :change(changed, version) and changed == id { version } else { first_version }
}

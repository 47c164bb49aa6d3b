// What one side does to the base document.
//
// A base of some size holds the items with ids 0 to size - 1, in that order, unless its numbering
// skips some. Gap n is the place after its first n items, so the last gap, whose number is the
// size, is the end. Edits name their places by the base's gaps, so that the two sides' can be
// compared.

import ./items { Item, first_version, letters_for }
import ./numbering { Numbering }

pub type Edit =
  | keep
  | insert(id: Size, gap: Size)
  | delete(id: Size)
  | change(id: Size, version: Size)
  | move(id: Size, gap: Size)
  // This item and the next one change places. It counts as a move.
  | swap(id: Size)

pub type EditKind = insert | delete | change | move | keep

pub fn Edit.kind(self) -> EditKind {
  match self {
    :keep => :keep
    :insert(_, _) => :insert
    :delete(_) => :delete
    :change(_, _) => :change
    :move(_, _) | :swap(_) => :move
  }
}

// The id of the item that this edit touches, or of the first of a swap's two.
pub fn Edit.item_id(self) -> Size? {
  match self {
    :keep => none
    :insert(id, _) | :delete(id) | :change(id, _) | :move(id, _) | :swap(id) => id
  }
}

internal fn Edit.new_id(self) -> Size? {
  if self is :insert(id, _) { id } else { none }
}

internal fn Edit.touches(self, id: Size) -> Bool {
  @item_id() == id or (self is :swap(first) and id == first + 1)
}

// Whether this edit can be made to a base of this size.
pub fn Edit.fits(self, size: Size, ids: Numbering = Numbering {}) -> Bool {
  match self {
    :keep => true
    // Each of the two sides may bring in one new item.
    :insert(id, gap) => id <= size + 1 and not ids.has(size, id) and gap <= size
    :delete(id) => ids.has(size, id)
    :change(id, version) => ids.has(size, id) and version != first_version
    // A move passes at least two items. If it passed just one, the documents wouldn't show which of
    // the two had moved, so that's a swap.
    :move(id, gap) =>
      ids.is_plain(size) and id < size and gap <= size and (gap <= id - 2 or gap >= id + 3)
    :swap(id) => ids.is_plain(size) and id + 1 < size
  }
}

// Whether two edits may make a case. They may not if one is a swap and it would matter which of its
// items had moved, since a merge would be graded on something that it can't know.
pub fn can_pair(one: Edit, other: Edit) -> Bool {
  match (one, other) {
    (:swap(first), made) | (made, :swap(first)) => stays_clear_of_swap(made, first)
    else => true
  }
}

fn stays_clear_of_swap(made: Edit, first: Size) -> Bool {
  match made {
    :keep | :change(_, _) => true
    :insert(_, gap) => not (first <= gap <= first + 2)
    :delete(id) => not (first <= id <= first + 1)
    :move(id, gap) => not (first <= id <= first + 1 or first <= gap <= first + 2)
    :swap(id) => id == first or (id - first).abs() > 2
  }
}

// Returns the document that this edit makes of a base of this size.
pub fn Edit.applied(self, size: Size, ids: Numbering = Numbering {}) -> List<Item> {
  require @fits(size, ids)

  claim @produces(size, ids, result)

  var document = ids.base_items(size)
  match self {
    :keep => {}
    :insert(id, gap) => document.insert(gap, Item { id })
    :delete(id) => _ = document.remove(ids.position_of(id))
    :change(id, version) => document[ids.position_of(id)].version = version
    :move(id, gap) => {
      item = document.remove(id)
      document.insert(if gap > id { gap - 1 } else { gap }, item)
    }
    :swap(id) => document.swap(id, id + 1)
  }

  document
}

// What's at each position once this edit is made. laws/documents.stet says what that comes to.
pub spec fn Edit.produces(self, size: Size, ids: Numbering, document: [Item]) -> Bool {
  document.size == size + Int(self is :insert(_, _)) - Int(self is :delete(_))
    and every at, item in document {
      item.id == @id_at(ids, at) and item.version == @version_of(item.id)
    }
}

pub spec fn Edit.id_at(self, ids: Numbering, at: Int) -> Int {
  match self {
    :keep | :change(_, _) => ids.nth_id(at)
    :insert(id, gap) => if at == gap { id } else { ids.nth_id(at - Int(at > gap)) }
    :delete(id) => ids.nth_id(at + Int(ids.nth_id(at) >= id))
    :move(id, gap) if gap > id => if at == gap - 1 {
      id
    } else if id <= at < gap {
      at + 1
    } else {
      at
    }
    :move(id, gap) => if at == gap { id } else if gap < at <= id { at - 1 } else { at }
    :swap(id) => if at == id { id + 1 } else if at == id + 1 { id } else { at }
  }
}

spec fn Edit.version_of(self, id: Int) -> Int {
  if self is :change(changed, version) and changed == id { version } else { first_version }
}

// Completes a sentence about one side, as in "ours moves A before D".
pub fn Edit.description(self, size: Size, ids: Numbering = Numbering {}) -> Text {
  match self {
    :keep => "changes nothing"
    :insert(id, gap) => "inserts {letters_for(id)} {gap_description(gap, size, ids, "at")}"
    :delete(id) => "deletes {letters_for(id)}"
    :change(id, version) => "changes {Item { id }} to {Item { id, version }}"
    :move(id, gap) => "moves {letters_for(id)} {gap_description(gap, size, ids, "to")}"
    :swap(id) => "swaps {letters_for(id)} and {letters_for(id + 1)}"
  }
}

fn gap_description(gap: Size, size: Size, ids: Numbering, preposition: Str) -> Text {
  if gap < size { "before {letters_for(ids.id_at(gap))}" } else { "{preposition} the end" }
}

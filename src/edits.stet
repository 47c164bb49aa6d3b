// What one side does to the base document.
//
// A base of some size holds the items with ids 0 to size - 1, in that order, unless its numbering
// skips some. Gap n is the place after its first n items, so the last gap, whose number is the
// size, is the end. Edits name their places by the base's gaps, so that the two sides' can be
// compared.

import ./items { Item, first_version, letters_for }
import ./numbering { Numbering }

// A position in the base that covers both its gaps and its items. Gap n is slot 2n and the item
// after it is slot 2n + 1, so a right merge has its items in order of their slots.
internal type Slot = Int

internal fn gap_slot(gap: Size) -> Slot { 2 * gap }
internal fn item_slot(position: Size) -> Slot { 2 * position + 1 }

pub type Edit =
  | keep
  | insert(id: Size, gap: Size)
  | delete(id: Size)
  | change(id: Size, version: Size)
  | move(id: Size, gap: Size)
  // This item and the next one change places. It counts as a move.
  | swap(id: Size)
  // Any two insertions, deletions or changes of different items, or a move or a swap and a change.
  // Both name their places by the base. Their order only matters for two insertions at one place.
  | two(first: SingleEdit, second: SingleEdit)
  // An insertion of any version but the first. It can't be one of two edits.
  | insert_version(id: Size, gap: Size, version: Size)

// One of a side's edits. Each means what it does as an Edit.
pub type SingleEdit =
  | keep
  | insert(id: Size, gap: Size)
  | delete(id: Size)
  | change(id: Size, version: Size)
  | move(id: Size, gap: Size)
  | swap(id: Size)

// A side's two edits, with `:keep` for any that it doesn't make. An insertion's version is given by
// `new_version`.
pub fn Edit.parts(self) -> (SingleEdit, SingleEdit) {
  match self {
    :keep => (:keep, :keep)
    :insert(id, gap) | :insert_version(id, gap, _) => (:insert(id, gap), :keep)
    :delete(id) => (:delete(id), :keep)
    :change(id, version) => (:change(id, version), :keep)
    :move(id, gap) => (:move(id, gap), :keep)
    :swap(id) => (:swap(id), :keep)
    :two(first, second) => (first, second)
  }
}

// The version of any item that this side inserts.
pub fn Edit.new_version(self) -> Size {
  if self is :insert_version(_, _, version) { version } else { first_version }
}

// The side that makes just this edit.
internal fn SingleEdit.alone(self) -> Edit {
  match self {
    :keep => :keep
    :insert(id, gap) => :insert(id, gap)
    :delete(id) => :delete(id)
    :change(id, version) => :change(id, version)
    :move(id, gap) => :move(id, gap)
    :swap(id) => :swap(id)
  }
}

internal fn Edit.makes(self, made: SingleEdit) -> Bool {
  (first, second) = @parts()
  first == made or second == made
}

// Whether any edit of one side and any of the other pass a test.
internal fn any_pair(
  one: Edit,
  other: Edit,
  passes: pure fn(SingleEdit, SingleEdit) -> Bool,
) -> Bool {
  (a, b) = one.parts()
  (c, d) = other.parts()
  passes(a, c) or passes(a, d) or passes(b, c) or passes(b, d)
}

pub type EditKind = insert | delete | change | move | two_edits | keep

pub fn Edit.kind(self) -> EditKind {
  match self {
    :keep => :keep
    :insert(_, _) | :insert_version(_, _, _) => :insert
    :delete(_) => :delete
    :change(_, _) => :change
    :move(_, _) | :swap(_) => :move
    :two(_, _) => :two_edits
  }
}

internal fn Edit.reorders(self) -> Bool {
  (first, second) = @parts()
  first is :move(_, _) | :swap(_) or second is :move(_, _) | :swap(_)
}

// The id of the item that this edit touches, or of the first if it touches several.
pub fn Edit.item_id(self) -> Size? { @parts().0.item_id() }

internal fn SingleEdit.item_id(self) -> Size? {
  match self {
    :keep => none
    :insert(id, _) | :delete(id) | :change(id, _) | :move(id, _) | :swap(id) => id
  }
}

internal fn SingleEdit.new_id(self) -> Size? {
  if self is :insert(id, _) { id } else { none }
}

internal fn SingleEdit.touches(self, id: Size) -> Bool {
  @item_id() == id or (self is :swap(first) and id == first + 1)
}

internal fn Edit.inserts(self, id: Size) -> Bool {
  (first, second) = @parts()
  first.new_id() == id or second.new_id() == id
}

// The ids of two new items that are put at one place, in their order.
internal fn Edit.block(self) -> (Size, Size)? {
  :two(:insert(first, gap), :insert(second, other_gap)) = self else return none
  if gap == other_gap { (first, second) } else { none }
}

// Where the base has an item that this side replaces, by deleting it and inserting another just
// before or after it. The documents don't show which, so the new item stands at both places.
internal fn Edit.replaced(self, ids: Numbering = Numbering {}) -> Size? {
  match self {
    :two(:insert(_, gap), :delete(id)) | :two(:delete(id), :insert(_, gap)) => {
      position = ids.position_of(id)
      if position <= gap <= position + 1 { position } else { none }
    }
    else => none
  }
}

// The same edit, with any replacement put before the item that it replaces, so that two can be
// compared. An insertion beside an item that the other side replaces is put there too. This is for
// a base that skips no ids.
internal fn Edit.settled(self, other: Edit = :keep) -> Edit {
  match self {
    :two(:insert(new, gap), :delete(id)) | :two(:delete(id), :insert(new, gap)) if gap == id + 1 =>
      :two(:insert(new, id), :delete(id))
    :insert(new, gap) if other.replaced() is some(id) and gap == id + 1 => :insert(new, id)
    :insert_version(new, gap, version) if other.replaced() is some(id) and gap == id + 1 =>
      :insert_version(new, id, version)
    else => self
  }
}

// Whether this edit can be made to a base of this size.
pub fn Edit.fits(self, size: Size, ids: Numbering = Numbering {}) -> Bool {
  (first, second) = @parts()
  first.fits(size, ids)
    and second.fits(size, ids)
    and (self is not :two(_, _) or go_together(first, second))
    and (self is not :insert_version(_, _, _) or @new_version() != first_version)
}

fn go_together(one: SingleEdit, other: SingleEdit) -> Bool {
  match (one, other) {
    (:keep, _) | (_, :keep) => false
    (:move(_, _) | :swap(_), made) | (made, :move(_, _) | :swap(_)) => made is :change(_, _)
    else => one.item_id() != other.item_id()
  }
}

fn SingleEdit.fits(self, size: Size, ids: Numbering) -> Bool {
  match self {
    :keep => true
    // Each of the two sides may bring in two new items.
    :insert(id, gap) => id <= size + 3 and not ids.has(size, id) and gap <= size
    :delete(id) => ids.has(size, id)
    :change(id, version) => ids.has(size, id) and version != first_version
    // A move passes at least two items. If it passed just one, the documents wouldn't show which of
    // the two had moved, so that's a swap.
    :move(id, gap) =>
      ids.is_plain(size) and id < size and gap <= size and (gap <= id - 2 or gap >= id + 3)
    :swap(id) => ids.is_plain(size) and id + 1 < size
  }
}

// Whether two sides may make a case that has an order. They may not if it would matter which of two
// swapped items had moved, or on which side of an old item its replacement was put, since a merge
// would be graded on something that it can't know. The two exceptions below are so common that they
// have a set reading instead.
pub fn can_pair(one: Edit, other: Edit) -> Bool {
  stays_clear_of(one, other) and stays_clear_of(other, one)
}

fn stays_clear_of(side: Edit, other: Edit) -> Bool {
  if other.replaced() is some(id) {
    // A lone insertion beside the old item counts as being at the replacement's place.
    return side.kind() == :insert or side.replaced() == id or not side.puts_within(id, id + 1)
  }

  // If one of two swapped items is deleted, the other is taken to have moved.
  if (side, other) is (:delete(_), :swap(_)) { return true }

  first = other.swapped() else return true
  (a, b) = side.parts()
  not side.puts_within(first, first + 2)
    and leaves_swap_alone(a, first)
    and leaves_swap_alone(b, first)
}

fn Edit.swapped(self) -> Size? {
  match @parts() {
    (:swap(id), _) | (_, :swap(id)) => id
    else => none
  }
}

// Whether this side inserts or moves an item to any gap from low to high.
fn Edit.puts_within(self, low: Int, high: Int) -> Bool {
  if @replaced() is some(id) { return low <= id + 1 and id <= high }
  (first, second) = @parts()
  (first is :insert(_, gap) | :move(_, gap) and low <= gap <= high)
    or (second is :insert(_, other) | :move(_, other) and low <= other <= high)
}

fn leaves_swap_alone(made: SingleEdit, first: Size) -> Bool {
  match made {
    :keep | :change(_, _) | :insert(_, _) => true
    :delete(id) | :move(id, _) => not (first <= id <= first + 1)
    :swap(id) => id == first or (id - first).abs() > 2
  }
}

// Returns the document that this edit makes of a base of this size.
pub fn Edit.applied(self, size: Size, ids: Numbering = Numbering {}) -> List<Item> {
  require @fits(size, ids)

  claim @produces(size, ids, result)

  var document = ids.base_items(size)
  (first, last) = @in_working_order(ids)
  first.apply(edit document, ids, @new_version())
  last.apply(edit document, ids, @new_version())
  document
}

// Edits are made from the end backward, so that each finds its place where the base has it.
fn Edit.in_working_order(self, ids: Numbering) -> (SingleEdit, SingleEdit) {
  (first, second) = @parts()
  if first.working_place(ids) > second.working_place(ids) {
    (first, second)
  } else {
    (second, first)
  }
}

fn SingleEdit.working_place(self, ids: Numbering) -> Slot {
  match self {
    :insert(_, gap) => gap_slot(gap)
    :delete(id) | :change(id, _) => item_slot(ids.position_of(id))
    // These come last, since they may shift any item.
    :keep | :move(_, _) | :swap(_) => -1
  }
}

fn SingleEdit.apply(self, edit document: List<Item>, ids: Numbering, new_version: Size) {
  claim document.size == (old document).size + @growth()
  claim every at, item in document { @leaves_at(ids, new_version, old document, at, item) }

  match self {
    :keep => {}
    :insert(id, gap) => document.insert(gap, Item { id, version: new_version })
    :delete(id) => _ = document.remove(ids.position_of(id))
    :change(id, version) => document[ids.position_of(id)].version = version
    :move(id, gap) => {
      item = document.remove(id)
      document.insert(if gap > id { gap - 1 } else { gap }, item)
    }
    :swap(id) => document.swap(id, id + 1)
  }
}

spec fn SingleEdit.leaves_at(
  self,
  ids: Numbering,
  new_version: Size,
  before: [Item],
  at: Int,
  item: Item,
) -> Bool {
  if self is :insert(id, gap) and at == gap { return item == Item { id, version: new_version } }
  earlier = before.get(@position_before(ids, at)) else return false
  if self is :change(id, version) and at == ids.position_of(id) {
    item == Item { ..earlier, version }
  } else {
    item == earlier
  }
}

// What's at each position once this edit is made. laws/documents.stet says what that comes to.
pub spec fn Edit.produces(self, size: Size, ids: Numbering, document: [Item]) -> Bool {
  document.size == size + @parts().0.growth() + @parts().1.growth() and every at, item in document {
    item.id == @id_at(ids, at) and item.version == @version_of(item.id)
  }
}

spec fn SingleEdit.growth(self) -> Int { Int(self is :insert(_, _)) - Int(self is :delete(_)) }

pub spec fn Edit.id_at(self, ids: Numbering, at: Int) -> Int {
  (first, last) = @in_working_order(ids)
  if last is :insert(id, gap) and at == gap { return id }
  earlier_at = last.position_before(ids, at)
  if first is :insert(id, gap) and earlier_at == gap { return id }
  ids.nth_id(first.position_before(ids, earlier_at))
}

// Where the item that this edit leaves at a position was before it, unless it's new.
spec fn SingleEdit.position_before(self, ids: Numbering, at: Int) -> Int {
  match self {
    :keep | :change(_, _) => at
    :insert(_, gap) => at - Int(at > gap)
    :delete(id) => at + Int(at >= ids.position_of(id))
    :move(id, gap) if gap > id => if at == gap - 1 { id } else { at + Int(id <= at < gap) }
    :move(id, gap) => if at == gap { id } else { at - Int(gap < at <= id) }
    :swap(id) => if at == id { id + 1 } else if at == id + 1 { id } else { at }
  }
}

spec fn Edit.version_of(self, id: Int) -> Int {
  if self is :insert_version(new, _, version) and new == id { return version }
  if @parts().0 is :change(changed, version) and changed == id { return version }
  if @parts().1 is :change(changed, version) and changed == id { version } else { first_version }
}

// Completes a sentence about one side, as in "ours moves A before D".
pub fn Edit.description(self, size: Size, ids: Numbering = Numbering {}) -> Text {
  if self is :insert_version(id, gap, version) {
    return "inserts {Item { id, version }} {gap_description(gap, size, ids, "at")}"
  }

  (first, second) = @parts()
  if second is :keep { return first.description(size, ids) }
  "{first.description(size, ids)}, and {second.description(size, ids)}"
}

fn SingleEdit.description(self, size: Size, ids: Numbering) -> Text {
  match self {
    :keep => "changes nothing"
    :insert(id, gap) => "inserts {letters_for(id)} {gap_description(gap, size, ids, "at")}"
    :delete(id) => "deletes {letters_for(id)}"
    :change(id, version) => "changes {Item { id }} to {Item { id, version }}"
    :move(id, gap) => "moves {letters_for(id)} {gap_description(gap, size, ids, "to")}"
    :swap(id) => "swaps {letters_for(id)} and {letters_for(id + 1)}"
  }
}

fn gap_description(gap: Size, size: Size, ids: Numbering, preposition: Str) -> Text {
  if gap < size { "before {letters_for(ids.id_at(gap))}" } else { "{preposition} the end" }
}

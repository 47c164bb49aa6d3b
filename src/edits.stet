// What one side does to the base document.
//
// A base of some size holds the items with ids 0 to size - 1, in that order, unless its numbering
// skips some. Gap n is the place after its first n items, so the last gap, whose number is the
// size, is the end. Edits name their places by the base's gaps, so that the two sides' can be
// compared.

part edits/applying, edits/wording

import ./items { Item, first_version }
import ./numbering { Numbering, max_new_items }

pub type Edit =
  | keep
  | insert(id: Size, gap: Size)
  | delete(id: Size)
  | change(id: Size, version: Size)
  | move(id: Size, gap: Size)
  // This item and the next one change places. It counts as a move.
  | swap(id: Size)
  // Any two insertions, deletions or changes of different items, or a move or a swap and a change.
  // Both name their places by the base. Their order only matters for two insertions at one place.
  | two(first: SingleEdit, second: SingleEdit)
  // An insertion of any version but the first. It can't be one of two edits.
  | insert_version(id: Size, gap: Size, version: Size)

// One of a side's edits. Each means what it does as an Edit.
pub type SingleEdit =
  | keep
  | insert(id: Size, gap: Size)
  | delete(id: Size)
  | change(id: Size, version: Size)
  | move(id: Size, gap: Size)
  | swap(id: Size)

// A side's two edits, with `:keep` for any that it doesn't make. An insertion's version is given by
// `new_version`.
pub fn Edit.parts(self) -> (SingleEdit, SingleEdit) {
  (first, second) = @steps()
  (first.part(), second.part())
}

// The version of any item that this side inserts.
pub fn Edit.new_version(self) -> Size {
  if self is :insert_version(_, _, version) { version } else { first_version }
}

// One of a side's edits, with all that's needed to make it. This is what the package works with.
// Callers match on SingleEdit, so that can't be given a field for an insertion's version.
internal type Step =
  | keep
  // If no version is named, the new item has the first.
  | insert(id: Size, gap: Size, version: Size?)
  | delete(id: Size)
  | change(id: Size, version: Size)
  | move(id: Size, gap: Size)
  | swap(id: Size)

// A side's two steps, with `:keep` for any that it doesn't make.
internal inline fn Edit.steps(self) -> (Step, Step) {
  match self {
    :keep => (:keep, :keep)
    :insert(id, gap) => (:insert(id, gap, none), :keep)
    :insert_version(id, gap, version) => (:insert(id, gap, version), :keep)
    :delete(id) => (:delete(id), :keep)
    :change(id, version) => (:change(id, version), :keep)
    :move(id, gap) => (:move(id, gap), :keep)
    :swap(id) => (:swap(id), :keep)
    :two(first, second) => (first.step(), second.step())
  }
}

// The side that takes these steps.
internal fn Edit.of(first: Step, second: Step = :keep) -> Edit {
  require second is :keep
    or not (first is :insert(_, _, some(_)) or second is :insert(_, _, some(_)))

  if second is not :keep { return :two(first.part(), second.part()) }
  match first {
    :keep => :keep
    :insert(id, gap, none) => :insert(id, gap)
    :insert(id, gap, some(version)) => :insert_version(id, gap, version)
    :delete(id) => :delete(id)
    :change(id, version) => :change(id, version)
    :move(id, gap) => :move(id, gap)
    :swap(id) => :swap(id)
  }
}

inline fn SingleEdit.step(self) -> Step {
  match self {
    :keep => :keep
    :insert(id, gap) => :insert(id, gap, none)
    :delete(id) => :delete(id)
    :change(id, version) => :change(id, version)
    :move(id, gap) => :move(id, gap)
    :swap(id) => :swap(id)
  }
}

fn Step.part(self) -> SingleEdit {
  match self {
    :keep => :keep
    :insert(id, gap, _) => :insert(id, gap)
    :delete(id) => :delete(id)
    :change(id, version) => :change(id, version)
    :move(id, gap) => :move(id, gap)
    :swap(id) => :swap(id)
  }
}

internal fn Edit.makes(self, made: Step) -> Bool {
  (first, second) = @steps()
  first == made or second == made
}

// Whether any of one side's steps and any of the other's pass a test.
internal fn any_pair(
  one: (Step, Step),
  other: (Step, Step),
  passes: pure fn(Step, Step) -> Bool,
) -> Bool {
  ((a, b), (c, d)) = (one, other)
  passes(a, c) or passes(a, d) or passes(b, c) or passes(b, d)
}

pub type EditKind = insert | delete | change | move | two_edits | keep

pub fn Edit.kind(self) -> EditKind {
  match self {
    :keep => :keep
    :insert(_, _) | :insert_version(_, _, _) => :insert
    :delete(_) => :delete
    :change(_, _) => :change
    :move(_, _) | :swap(_) => :move
    :two(_, _) => :two_edits
  }
}

internal fn Edit.reorders(self) -> Bool {
  self is :move(_, _) | :swap(_) | :two(:move(_, _) | :swap(_), _) | :two(_, :move(_, _) | :swap(_))
}

// The id of the item that this edit touches, or of the first if it touches several.
pub fn Edit.item_id(self) -> Size? { @steps().0.item_id() }

internal fn Step.item_id(self) -> Size? {
  match self {
    :keep => none
    :insert(id, _, _) | :delete(id) | :change(id, _) | :move(id, _) | :swap(id) => id
  }
}

// The ids of the items that this side inserts. A case's numbering asks for these so often that it's
// worth not making the steps.
internal fn Edit.new_ids(self) -> (Size?, Size?) {
  match self {
    :insert(id, _) | :insert_version(id, _, _) => (id, none)
    :two(first, second) => (first.new_id(), second.new_id())
    :keep | :delete(_) | :change(_, _) | :move(_, _) | :swap(_) => (none, none)
  }
}

fn SingleEdit.new_id(self) -> Size? {
  if self is :insert(id, _) { id } else { none }
}

internal fn Step.touches(self, id: Size) -> Bool {
  @item_id() == id or (self is :swap(first) and id == first + 1)
}

internal fn Edit.inserts(self, id: Size) -> Bool {
  (first, second) = @new_ids()
  first == id or second == id
}

// The ids of two new items that are put at one place, in their order.
internal fn Edit.block(self) -> (Size, Size)? {
  :two(:insert(first, gap), :insert(second, other_gap)) = self else return none
  if gap == other_gap { (first, second) } else { none }
}

// Where the base has an item that this side replaces, by deleting it and inserting another just
// before or after it. The documents don't show which, so the new item stands at both places.
internal fn Edit.replaced(self, ids: Numbering = Numbering {}) -> Size? {
  match self {
    :two(:insert(_, gap), :delete(id)) | :two(:delete(id), :insert(_, gap)) => {
      position = ids.position_of(id)
      if position <= gap <= position + 1 { position } else { none }
    }
    else => none
  }
}

// Whether this edit can be made to a base of this size. The default numbering is wrong for a base
// that skips an id, as one with no order may, so pass the case's `numbering()`.
pub fn Edit.fits(self, size: Size, ids: Numbering = Numbering {}) -> Bool {
  (first, second) = @steps()
  first.fits(size, ids)
    and second.fits(size, ids)
    and (self is not :two(_, _) or go_together(first, second))
}

fn go_together(one: Step, other: Step) -> Bool {
  match (one, other) {
    (:keep, _) | (_, :keep) => false
    (:move(_, _) | :swap(_), made) | (made, :move(_, _) | :swap(_)) => made is :change(_, _)
    else => one.item_id() != other.item_id()
  }
}

fn Step.fits(self, size: Size, ids: Numbering) -> Bool {
  match self {
    :keep => true
    :insert(id, gap, version) => id < size + max_new_items
      and not ids.has(size, id)
      and gap <= size
      and version != first_version
    :delete(id) => ids.has(size, id)
    :change(id, version) => ids.has(size, id) and version != first_version
    // A move passes at least two items. If it passed just one, the documents wouldn't show which of
    // the two had moved, so that's a swap.
    :move(id, gap) =>
      ids.is_plain(size) and id < size and gap <= size and (gap <= id - 2 or gap >= id + 3)
    :swap(id) => ids.is_plain(size) and id + 1 < size
  }
}

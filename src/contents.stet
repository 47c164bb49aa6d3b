// What the scripted sides write: which ids their new items get, and which versions they give items.
//
// There's one rule, that ids and versions are taken in turn. A side only writes a later one if some
// side writes the one before it, since the case would otherwise repeat another under new names.
//
// This is all before any ids are sorted, so new ids count up from the size of the base.

import ./edits { Edit, Step }
import ./items { Item, first_version }

// A merge may compare two versions, so a change can go in either direction.
internal const higher_version = first_version + 1
internal const lower_version = first_version - 1

// What a side writes, and what the other side has to write for this one to be in turn.
internal type Contents { written: [Item?; 2], needed: [Item?; 2] }

internal fn Contents.new(size: Size, side: Edit) -> Contents {
  (first, second) = side.steps()
  written = [written_by(first), written_by(second)]
  Contents {
    written,
    needed: [needed_for(size, written[0], written), needed_for(size, written[1], written)],
  }
}

fn written_by(made: Step) -> Item? {
  match made {
    :insert(id, _, version) => Item { id, version: version else first_version }
    :change(id, version) => Item { id, version }
    :keep | :delete(_) | :move(_, _) | :swap(_) => none
  }
}

fn needed_for(size: Size, item: Item?, written: [Item?]) -> Item? {
  before = try turn_before(size, try item)
  if written.has(before) { none } else { before }
}

// What has to be written for this to be in turn. The first new item needs nothing, and nor does a
// change to the lower or the higher version.
fn turn_before(size: Size, item: Item) -> Item? {
  last_free_version = if item.id < size { higher_version } else { first_version }
  if item.version > last_free_version { return Item { ..item, version: item.version - 1 } }
  if item.id > size { Item { id: item.id - 1 } } else { none }
}

internal fn are_in_turn(one: Contents, other: Contents) -> Bool {
  one.follows(other) and other.follows(one)
}

fn Contents.follows(self, other: Contents) -> Bool {
  @needed.all(item => item is none or other.written.has(item))
}

internal type Difference = id | version

// A side's single edit with the next id or the next version, if that's in turn against the other.
internal fn rival(size: Size, side: Edit, other: Edit, difference: Difference) -> Edit? {
  next: Edit = match (side, difference) {
    (:insert(id, gap), :id) => :insert(id + 1, gap)
    (:insert(id, gap), :version) => :insert_version(id, gap, higher_version)
    (:change(id, version), :version) if version == higher_version => :change(id, version + 1)
    else => return none
  }

  if are_in_turn(Contents(size, next), Contents(size, other)) { next } else { none }
}

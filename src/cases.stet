// Two sides' edits to one base, and what all of them together are meant to produce.

part cases/contradictions, cases/distances, cases/placements, cases/orders, proofs/cases

import ./edits { Edit, Step, any_pair }
import ./items { Item, first_version }
import ./numbering { Numbering, max_new_items }
import ./pairing { is_allowed, numbering_for }
import ./slots { Slot, gap_slot, item_slot }

// In a document that isn't ordered, such as a map, nothing moves, and the items that are read from
// a result may be in any order. (With `grade_text`, a builder that sorts still demands a sorted
// text.) A new item may also have a lower id than some of the base's, and the base's ids then skip
// it.
pub data Case { size: Size, ours: Edit, theirs: Edit, is_ordered: Bool = true }
  where is_allowed(size, ours, theirs, is_ordered)

// Which ids the base has, for an edit's `fits`, `applied` and `description`.
pub fn Case.numbering(self) -> Numbering { numbering_for(@ours, @theirs) }

pub fn Case.base_items(self) -> List<Item> { @numbering().base_items(@size) }
pub fn Case.our_items(self) -> List<Item> { @ours.applied(@size, @numbering()) }
pub fn Case.their_items(self) -> List<Item> { @theirs.applied(@size, @numbering()) }

// A side's steps, with an insertion just after a replaced item put just before it. Those two gaps
// count as one place, for the replacement and for a lone insertion beside it, and this lets them
// compare as equal. Gaps only matter in a case with an order, whose base skips no ids.
inline fn aligned_steps(side: Edit, other: Edit) -> (Step, Step) {
  (first, second) = side.steps()
  replaced = (if side.kind() == :insert { other.replaced() } else { side.replaced() })
    else return (first, second)
  (put_before(replaced, first), put_before(replaced, second))
}

fn put_before(replaced: Size, made: Step) -> Step {
  match made {
    :insert(id, gap, version) if gap == replaced + 1 => :insert(id, replaced, version)
    else => made
  }
}

fn Case.is_shared(self, id: Size) -> Bool { @ours.inserts(id) and @theirs.inserts(id) }

// Whether either side inserts these two at one place, in this order.
fn Case.is_block(self, first: Size, second: Size) -> Bool {
  @ours.block() == (first, second) or @theirs.block() == (first, second)
}

// Whether the base has this version of this item.
internal fn Case.is_original(self, item: Item) -> Bool {
  @base_position(item.id) is not none and item.version == first_version
}

// Whether either side moves this item, other than by a swap.
internal fn Case.moves(self, id: Size) -> Bool { moves_item(@ours, id) or moves_item(@theirs, id) }

fn moves_item(side: Edit, id: Size) -> Bool {
  (first, second) = side.steps()
  (first is :move(moved, _) and moved == id) or (second is :move(other, _) and other == id)
}

// Whether either side swaps these two items, which the base has in this order.
internal fn Case.swaps(self, first: Size, second: Size) -> Bool {
  second == first + 1 and (@ours.makes(:swap(first)) or @theirs.makes(:swap(first)))
}

// Where the base has an item, or none if it doesn't.
fn Case.base_position(self, id: Size) -> Size? {
  // This is asked for each pair of items whose order is judged, and then no id is skipped.
  if @is_ordered {
    return if id < @size { id } else { none }
  }

  ids = @numbering()
  if ids.has(@size, id) { ids.position_of(id) } else { none }
}

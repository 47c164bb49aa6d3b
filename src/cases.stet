// Two sides' edits to one base, and what all of them together are meant to produce.

part proofs/cases

import ./edits { Edit, SingleEdit, any_pair }
import ./items { Item, first_version }
import ./numbering { Numbering }
import ./pairing { is_allowed, numbering_for }
import ./slots { Slot, gap_slot, item_slot }
import ./verdicts { is_faithful, is_inside }

// In a document that isn't ordered, such as a map, nothing moves, and the items that are read from
// a result may be in any order. (With `grade_text`, a builder that sorts still demands a sorted
// text.) A new item may also have a lower id than some of the base's, and the base's ids then skip
// it.
pub data Case { size: Size, ours: Edit, theirs: Edit, is_ordered: Bool = true }
  where is_allowed(size, ours, theirs, is_ordered)

// How close two edits come. `:apart(n)` has n of the base's items between them, so 0 is adjacent.
pub type Distance = one_sided | same_item | same_place | apart(Size)

pub Distance is Shown {
  fn text(self) -> Text {
    match self {
      :one_sided => "one side only"
      :same_item => "same item"
      :same_place => "same place"
      :apart(0) => "adjacent"
      :apart(items) => "{items.with_noun("item", "items")} apart"
    }
  }
}

// Sorts distances from the nearest to the farthest, after the cases that have none.
internal fn Distance.rank(self) -> Int {
  match self {
    :one_sided => -3
    :same_item => -2
    :same_place => -1
    :apart(items) => items
  }
}

data Placement { version: Size, slot: Slot }

// Which ids the base has, for an edit's `fits`, `applied` and `description`.
pub fn Case.numbering(self) -> Numbering { numbering_for(@ours, @theirs) }

pub fn Case.base_items(self) -> List<Item> { @numbering().base_items(@size) }
pub fn Case.our_items(self) -> List<Item> { @ours.applied(@size, @numbering()) }
pub fn Case.their_items(self) -> List<Item> { @theirs.applied(@size, @numbering()) }

// Whether no document could hold all the edits, so that the only right answer is a conflict.
pub fn Case.is_contradictory(self) -> Bool {
  if @is_ordered and @ours.block() is some((first, second)) and @theirs.block() == (second, first) {
    return true
  }

  are_versions_alike = @ours.new_version() == @theirs.new_version()
  if not are_versions_alike and any_pair(@ours, @theirs, insert_one_item) { return true }

  any_pair(
    @ours.settled(@theirs),
    @theirs.settled(@ours),
    (a, b) => contradicts(a, b, @is_ordered) or contradicts(b, a, @is_ordered),
  )
}

// The distance of the nearest two edits, one from each side. A move counts from where it starts or
// where it ends, whichever is closer to the other edit, and a swap from the nearer of its items.
pub fn Case.distance(self) -> Distance {
  if @ours is :keep or @theirs is :keep { return :one_sided }
  if any_pair(@ours, @theirs, (a, b) => touches_item_of(a, b) or touches_item_of(b, a)) {
    return :same_item
  }

  their_slots = touched_slots(@theirs, @numbering())
  distances = touched_slots(@ours, @numbering())
    .flat_map(ours => their_slots.map(theirs => slot_distance(ours, theirs)))
  distances.min_by(distance => distance.rank()) else panic("an edit touches a slot")
}

// Lists every document that a clean merge may return. There are none for contradictory edits, and
// twice as many for each gap in which either side's items may come first. If the case isn't
// ordered, there's one, which stands for all of its orders.
pub fn Case.accepted(self) -> List<List<Item>> {
  claim result.is_empty() == @is_contradictory()
  claim @is_ordered or result.size <= 1
  claim every merged in result { is_faithful(self, merged) }
  claim if @is_ordered and not @is_contradictory() {
    every merged: List<Item> {
      if is_faithful(self, merged) { result.has(merged) }
    }
  }

  if @is_contradictory() { return [] }

  survivors = @survivors()
  if not @is_ordered { return [survivors] }

  ways = @ways_to_break_ties()
  var orders = List<List<Item>>()
  for done, ties in ways {
    invariant every i in 0..done {
      any order in orders { @is_arranged(order, ways[i]) }
    }

    orders.push_unique(@arranged(survivors, ties))
  }

  prove every merged: List<Item> {
    if is_faithful(self, merged) { orders.has(merged) }
  } by {
    a_right_merge_is_listed(self, merged, ways, orders)
  }

  orders
}

fn Case.arranged(self, survivors: [Item], ties: Ties) -> List<Item> {
  proved require @has_a_right_order()
  proved require every item: Item { survivors.has(item) == @survives(item) }
  proved require survivors.all_distinct(item => item.id)

  claim @is_arranged(result, ties), is_faithful(self, result)

  order = survivors.sorted_by(item => @sort_key(item.id, @slot_of(item.id), ties))
  prove every one in survivors {
    every other in survivors {
      if one != other {
        @sorts_before(one, other, ties) != @sorts_before(other, one, ties)
      }
    }
  } by {
    keys_give_a_right_order(self, ties, one, other)
  }

  proof an_arrangement_is_right(self, order, ties)
  order
}

// Where either side's items may come first, this says whether those with the lower id do. There can
// be two such gaps, if each side inserts in both.
data Ties { is_lower_first_early: Bool, is_lower_first_late: Bool }

fn Case.ways_to_break_ties(self) -> List<Ties> {
  lower = Ties { is_lower_first_early: true, is_lower_first_late: true }
  higher = Ties { is_lower_first_early: false, is_lower_first_late: false }
  if @early_gap() is none { return [lower, higher] }
  [
    lower,
    Ties { ..lower, is_lower_first_late: false },
    Ties { ..higher, is_lower_first_late: true },
    higher,
  ]
}

// The earlier of the gaps, if our side makes two insertions.
fn Case.early_gap(self) -> Size? {
  if @ours is :two(:insert(_, one), :insert(_, other)) { min(one, other) } else { none }
}

// Within a slot, items go by their side of an item that both sides insert, then by the ties, and
// then by their turn in a block.
fn Case.sort_key(self, id: Size, slot: Slot, ties: Ties) -> (Slot, Int, Int, Int) {
  is_early = @early_gap() is some(gap) and slot == gap_slot(gap)
  is_lower_first = if is_early { ties.is_lower_first_early } else { ties.is_lower_first_late }
  rank = if is_lower_first { Int(id) } else { -id }
  (first, second) =
    block_with(@ours, id) else block_with(@theirs, id) else return (slot, 0, rank, 0)
  (partner, turn) = if id == first { (second, -1) } else { (first, 1) }
  if @is_shared(partner) { return (slot, turn, rank, 0) }
  (slot, 0, if is_lower_first { Int(first) } else { -first }, turn)
}

fn block_with(side: Edit, id: Size) -> (Size, Size)? {
  block = try side.block()
  if block.0 == id or block.1 == id { block } else { none }
}

fn Case.is_shared(self, id: Size) -> Bool { @ours.inserts(id) and @theirs.inserts(id) }

// The items that a clean merge has to hold, in order of their ids.
internal fn Case.survivors(self) -> List<Item> {
  claim every item in result { @survives(item) }
  claim every item: Item {
    if @survives(item) { result.has(item) }
  }

  claim result.strictly_sorted((one, other) => one.id < other.id)

  var survivors = List<Item>()
  for id in 0..@size + 4 {
    invariant every item: Item {
      if item.id < id and @survives(item) { survivors.has(item) }
    }

    if @placement(id) is some(placement) { survivors.push(Item { id, version: placement.version }) }
  }

  survivors
}

// Whether a clean merge has to hold this version of this item.
pub fn Case.survives(self, item: Item) -> Bool {
  @placement(item.id) is some(placement) and placement.version == item.version
}

// Whether both items survive, and a clean merge has to have them in this order.
internal fn Case.must_precede(self, first: Item, second: Item) -> Bool {
  if not @is_ordered { return false }
  (some(one), some(other)) = (@placement(first.id), @placement(second.id)) else return false
  one.version == first.version
    and other.version == second.version
    and (one.slot < other.slot or @is_block(first.id, second.id))
}

// Whether either side inserts these two at one place, in this order.
fn Case.is_block(self, first: Size, second: Size) -> Bool {
  @ours.block() == (first, second) or @theirs.block() == (first, second)
}

// Whether the other side puts this item at a block's place, where it may come before or after the
// block but not inside it. A block needn't stay whole if the sides share one of its items.
internal fn Case.must_stay_outside(self, item: Item, first: Item, second: Item) -> Bool {
  claim if result {
    first.version == first_version and second.version == first_version
  }

  @is_block(first.id, second.id)
    and @must_precede(first, second)
    and not (@is_shared(first.id) or @is_shared(second.id))
    and (item != first and item != second and @survives(item))
    and @slot_of(item.id) == @slot_of(first.id)
}

// Whether the base has this version of this item.
internal fn Case.is_original(self, item: Item) -> Bool {
  @base_position(item.id) is not none and item.version == first_version
}

// Whether either side moves this item, other than by a swap.
internal fn Case.moves(self, id: Size) -> Bool { moves_item(@ours, id) or moves_item(@theirs, id) }

fn moves_item(side: Edit, id: Size) -> Bool {
  (first, second) = side.parts()
  (first is :move(moved, _) and moved == id) or (second is :move(other, _) and other == id)
}

// Whether either side swaps these two items, which the base has in this order.
internal fn Case.swaps(self, first: Size, second: Size) -> Bool {
  second == first + 1 and (@ours.makes(:swap(first)) or @theirs.makes(:swap(first)))
}

// Whether a clean merge has to hold this item in the place that the base has for it, or in that of
// the neighbor that it's swapped with.
internal fn Case.stays(self, item: Item) -> Bool {
  @base_position(item.id) is not none and not @moves(item.id) and @survives(item)
}

// Where the base has an item, or none if it doesn't.
fn Case.base_position(self, id: Size) -> Size? {
  // This is asked for each pair of items whose order is judged, and then no id is skipped.
  if @is_ordered {
    return if id < @size { id } else { none }
  }

  ids = @numbering()
  if ids.has(@size, id) { ids.position_of(id) } else { none }
}

fn Case.slot_of(self, id: Size) -> Slot {
  @placement(id)?.slot else panic("only an item that survives has a slot")
}

internal spec fn Case.has_slot(self, id: Size, slot: Int) -> Bool {
  @placement(id) is some(placement) and placement.slot == slot
}

// What becomes of an item after all the edits, or none if it isn't in the merged document.
fn Case.placement(self, id: Size) -> Placement? {
  original = if @base_position(id) is some(position) {
    Placement { version: first_version, slot: item_slot(position) }
  } else {
    none
  }

  after_ours = placement_after_side(@ours.settled(@theirs), id, original)
  placement_after_side(@theirs.settled(@ours), id, after_ours)
}

fn placement_after_side(side: Edit, id: Size, before: Placement?) -> Placement? {
  (first, second) = side.parts()
  new_version = side.new_version()
  placement_after(second, new_version, id, placement_after(first, new_version, id, before))
}

fn placement_after(
  made: SingleEdit,
  new_version: Size,
  item_id: Size,
  before: Placement?,
) -> Placement? {
  match made {
    :insert(id, gap) if id == item_id => Placement { version: new_version, slot: gap_slot(gap) }
    :delete(id) if id == item_id => none
    :change(id, version) if id == item_id => Placement { ..try before, version }
    :move(id, gap) if id == item_id => Placement { ..try before, slot: gap_slot(gap) }
    :swap(id) if id == item_id => Placement { ..try before, slot: item_slot(id + 1) }
    :swap(id) if id + 1 == item_id => Placement { ..try before, slot: item_slot(id) }
    else => before
  }
}

fn touches_item_of(made: SingleEdit, other: SingleEdit) -> Bool {
  other.item_id() is some(id) and made.touches(id)
}

fn touched_slots(side: Edit, ids: Numbering) -> List<Slot> {
  if side.replaced(ids) is some(position) {
    return [gap_slot(position), item_slot(position), gap_slot(position + 1)]
  }

  (first, second) = side.parts()
  slots_of(first, ids) + slots_of(second, ids)
}

fn slots_of(made: SingleEdit, ids: Numbering) -> List<Slot> {
  match made {
    :keep => []
    :insert(_, gap) => [gap_slot(gap)]
    :delete(id) | :change(id, _) => [item_slot(ids.position_of(id))]
    :move(id, gap) => [item_slot(id), gap_slot(gap)]
    :swap(id) => [item_slot(id), item_slot(id + 1)]
  }
}

fn slot_distance(one: Slot, other: Slot) -> Distance {
  if one == other { return :same_place }
  :apart(Size(max(one, other) / 2 - (min(one, other) + 1) / 2))
}

fn insert_one_item(one: SingleEdit, other: SingleEdit) -> Bool {
  (one, other) is (:insert(id, _), :insert(other_id, _)) and id == other_id
}

fn contradicts(one: SingleEdit, other: SingleEdit, is_ordered: Bool) -> Bool {
  match (one, other) {
    (:delete(a), :change(b, _)) | (:delete(a), :move(b, _)) => a == b
    (:change(a, version), :change(b, other_version)) => a == b and version != other_version
    (:move(a, gap), :move(b, other_gap)) => a == b and gap != other_gap
    (:insert(a, gap), :insert(b, other_gap)) => is_ordered and a == b and gap != other_gap
    else => false
  }
}

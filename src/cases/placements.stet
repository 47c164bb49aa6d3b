// What becomes of each item in a right merge: whether it survives, in which version, and where.

part of cases

data Placement { version: Size, slot: Slot }

// The items that a clean merge has to hold, in order of their ids.
internal fn Case.survivors(self) -> List<Item> {
  claim every item in result { @survives(item) }
  claim every item: Item {
    if @survives(item) { result.has(item) }
  }

  claim result.strictly_sorted((one, other) => one.id < other.id)

  var survivors = List<Item>()
  for id in 0..@size + max_new_items {
    invariant every item: Item {
      if item.id < id and @survives(item) { survivors.has(item) }
    }

    if @placement(id) is some(placement) { survivors.push(Item { id, version: placement.version }) }
  }

  survivors
}

// Whether a clean merge has to hold this version of this item.
pub fn Case.survives(self, item: Item) -> Bool {
  @placement(item.id) is some(placement) and placement.version == item.version
}

// Whether both items survive, and a clean merge has to have them in this order.
internal fn Case.must_precede(self, first: Item, second: Item) -> Bool {
  if not @is_ordered { return false }
  (some(one), some(other)) = (@placement(first.id), @placement(second.id)) else return false
  one.version == first.version
    and other.version == second.version
    and (one.slot < other.slot or @is_block(first.id, second.id))
}

// Whether the other side puts this item at a block's place, where it may come before or after the
// block but not inside it. A block needn't stay whole if the sides share one of its items.
internal fn Case.must_stay_outside(self, item: Item, first: Item, second: Item) -> Bool {
  claim if result {
    first.version == first_version and second.version == first_version
  }

  @is_block(first.id, second.id)
    and @must_precede(first, second)
    and not (@is_shared(first.id) or @is_shared(second.id))
    and (item != first and item != second and @survives(item))
    and @slot_of(item.id) == @slot_of(first.id)
}

// Whether a clean merge has to hold this item in the place that the base has for it, or in that of
// the neighbor that it's swapped with.
internal fn Case.stays(self, item: Item) -> Bool {
  @base_position(item.id) is not none and not @moves(item.id) and @survives(item)
}

fn Case.slot_of(self, id: Size) -> Slot {
  @placement(id)?.slot else panic("only an item that survives has a slot")
}

internal spec fn Case.has_slot(self, id: Size, slot: Int) -> Bool {
  @placement(id) is some(placement) and placement.slot == slot
}

// What becomes of an item after all the edits, or none if it isn't in the merged document.
fn Case.placement(self, id: Size) -> Placement? {
  original = if @base_position(id) is some(position) {
    Placement { version: first_version, slot: item_slot(position) }
  } else {
    none
  }

  after_ours = placement_after_both(aligned_steps(@ours, @theirs), id, original)
  placement_after_both(aligned_steps(@theirs, @ours), id, after_ours)
}

fn placement_after_both(steps: (Step, Step), id: Size, before: Placement?) -> Placement? {
  placement_after(steps.1, id, placement_after(steps.0, id, before))
}

fn placement_after(made: Step, item_id: Size, before: Placement?) -> Placement? {
  match made {
    :insert(id, gap, version) if id == item_id => Placement {
      version: version else first_version,
      slot: gap_slot(gap),
    }
    :delete(id) if id == item_id => none
    :change(id, version) if id == item_id => Placement { ..try before, version }
    :move(id, gap) if id == item_id => Placement { ..try before, slot: gap_slot(gap) }
    :swap(id) if id == item_id => Placement { ..try before, slot: item_slot(id + 1) }
    :swap(id) if id + 1 == item_id => Placement { ..try before, slot: item_slot(id) }
    else => before
  }
}

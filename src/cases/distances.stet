// How close the two sides' edits come.

part of cases

// How close two edits come. `:apart(n)` has n of the base's items between them, so 0 is adjacent.
pub type Distance = one_sided | same_item | same_place | apart(Size)

pub Distance is Shown {
  fn text(self) -> Text {
    match self {
      :one_sided => "one side only"
      :same_item => "same item"
      :same_place => "same place"
      :apart(0) => "adjacent"
      :apart(items) => "{items.with_noun("item", "items")} apart"
    }
  }
}

// Sorts distances from the nearest to the farthest, after the cases that have none.
internal fn Distance.rank(self) -> Int {
  match self {
    :one_sided => -3
    :same_item => -2
    :same_place => -1
    :apart(items) => items
  }
}

// The distance of the nearest two edits, one from each side. A move counts from where it starts or
// where it ends, whichever is closer to the other edit, and a swap from the nearer of its items.
pub fn Case.distance(self) -> Distance {
  if @ours is :keep or @theirs is :keep { return :one_sided }
  if any_pair(
    @ours.steps(),
    @theirs.steps(),
    (a, b) => touches_item_of(a, b) or touches_item_of(b, a),
  ) {
    return :same_item
  }

  their_slots = touched_slots(@theirs, @numbering())
  distances = touched_slots(@ours, @numbering())
    .flat_map(ours => their_slots.map(theirs => slot_distance(ours, theirs)))
  distances.min_by(distance => distance.rank()) else panic("an edit touches a slot")
}

fn touches_item_of(made: Step, other: Step) -> Bool {
  other.item_id() is some(id) and made.touches(id)
}

fn touched_slots(side: Edit, ids: Numbering) -> List<Slot> {
  if side.replaced(ids) is some(position) {
    return [gap_slot(position), item_slot(position), gap_slot(position + 1)]
  }

  (first, second) = side.steps()
  slots_of(first, ids) + slots_of(second, ids)
}

fn slots_of(made: Step, ids: Numbering) -> List<Slot> {
  match made {
    :keep => []
    :insert(_, gap, _) => [gap_slot(gap)]
    :delete(id) | :change(id, _) => [item_slot(ids.position_of(id))]
    :move(id, gap) => [item_slot(id), gap_slot(gap)]
    :swap(id) => [item_slot(id), item_slot(id + 1)]
  }
}

fn slot_distance(one: Slot, other: Slot) -> Distance {
  if one == other { return :same_place }
  :apart(Size(max(one, other) / 2 - (min(one, other) + 1) / 2))
}

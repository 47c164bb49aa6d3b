// Which ids a base's items have. They count up from 0, and skip the ids of the case's new items. So
// if a side inserts B, a base of two items is A C.

import ./items { Item }

// The skipped ids, with the lower first. There are at most two, since each side makes one edit.
pub data Numbering { low: Size? = none, high: Size? = none }
  where high is not some(_) or (low is some(lower) and high is some(higher) and lower < higher)

internal fn Numbering.skipping(one: Size?, other: Size?) -> Numbering {
  if one is some(a) and other is some(b) and a != b {
    Numbering { low: min(a, b), high: max(a, b) }
  } else {
    Numbering { low: one else other }
  }
}

internal fn Numbering.base_items(self, size: Size) -> List<Item> {
  List.filled_by(size, position => Item { id: @id_at(position) })
}

// Whether a base of this size has an item with this id.
internal fn Numbering.has(self, size: Size, id: Size) -> Bool {
  @low != id and @high != id and @position_of(id) < size
}

// Whether each item of a base of this size has its position as its id.
internal fn Numbering.is_plain(self, size: Size) -> Bool { not is_below(@low, size) }

internal fn Numbering.id_at(self, position: Size) -> Size {
  id = position + Int(is_below(@low, position + 1))
  id + Int(is_below(@high, id + 1))
}

internal fn Numbering.position_of(self, id: Size) -> Size {
  id - Int(is_below(@low, id)) - Int(is_below(@high, id))
}

fn is_below(skipped: Size?, limit: Int) -> Bool { skipped is some(id) and id < limit }

// `id_at`, for claims, whose positions have no limit.
internal spec fn Numbering.nth_id(self, position: Int) -> Int {
  id = position + Int(@low is some(low) and low <= position)
  id + Int(@high is some(high) and high <= id)
}

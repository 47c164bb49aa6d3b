// Which ids a base's items have. They count up from 0, and skip the ids of the case's new items. So
// if a side inserts B, a base of two items is A C.

import ./items { Item, first_version }

// The most new items that a case may have. Each side makes at most two edits.
internal const max_new_items = 4

// The skipped ids, with the lowest first, and one field for each of `max_new_items`.
//
// They're fields and not a list because a numbering is worked out for every case, and for every
// item of one with no order, and a list would be allocated each time. The proofs also get plain
// arithmetic where a list would need induction. Callers can name the fields, too.
pub data Numbering {
  low: Size? = none,
  high: Size? = none,
  higher: Size? = none,
  highest: Size? = none,
} where may_follow(low, high) and may_follow(high, higher) and may_follow(higher, highest)

fn may_follow(earlier: Size?, later: Size?) -> Bool {
  later is not some(_) or (later is some(id) and is_below(earlier, id))
}

// The numbering that skips this id too, if there is one.
internal fn Numbering.skipping(self, skipped: Size?) -> Numbering {
  require @highest is none

  id = skipped else return self
  if @skips(id) { return self }
  if not is_below(@low, id) {
    Numbering { low: id, high: @low, higher: @high, highest: @higher }
  } else if not is_below(@high, id) {
    Numbering { ..self, high: id, higher: @high, highest: @higher }
  } else if not is_below(@higher, id) {
    Numbering { ..self, higher: id, highest: @higher }
  } else {
    Numbering { ..self, highest: id }
  }
}

internal fn Numbering.skips(self, id: Size) -> Bool {
  @low == id or @high == id or @higher == id or @highest == id
}

internal fn Numbering.skips_any_from(self, id: Int) -> Bool {
  (@highest else @higher else @high else @low) is some(last) and last >= id
}

internal fn Numbering.base_items(self, size: Size) -> List<Item> {
  claim result.size == size
  claim every position, item in result {
    item.id == @nth_id(position) and item.version == first_version
  }

  claim every position, item in result { not @skips(item.id) and @position_of(item.id) == position }

  List.filled_by(size, position => Item { id: @id_at(position) })
}

// Whether a base of this size has an item with this id.
internal fn Numbering.has(self, size: Size, id: Size) -> Bool {
  not @skips(id) and @position_of(id) < size
}

// Whether each item of a base of this size has its position as its id.
internal fn Numbering.is_plain(self, size: Size) -> Bool { not is_below(@low, size) }

internal fn Numbering.id_at(self, position: Size) -> Size {
  claim result == @nth_id(position), not @skips(result), @position_of(result) == position

  var id = position
  for skipped in [@low, @high, @higher, @highest] { id += Int(is_below(skipped, id + 1)) }
  id
}

internal fn Numbering.position_of(self, id: Size) -> Size {
  claim if not @skips(id) { @nth_id(result) == id }

  id
    - Int(is_below(@low, id))
    - Int(is_below(@high, id))
    - Int(is_below(@higher, id))
    - Int(is_below(@highest, id))
}

fn is_below(skipped: Size?, limit: Int) -> Bool { skipped is some(id) and id < limit }

// `id_at`, for claims, whose positions have no limit.
internal spec fn Numbering.nth_id(self, position: Int) -> Int {
  opaque

  claim @is_nth(position, result)

  past(@highest, past(@higher, past(@high, past(@low, position))))
}

spec fn past(skipped: Size?, id: Int) -> Int { id + Int(skipped is some(other) and other <= id) }

// Whether the base would have this id at this position, if it were long enough.
pub spec fn Numbering.is_nth(self, position: Int, id: Int) -> Bool {
  not (is_at(@low, id) or is_at(@high, id) or is_at(@higher, id) or is_at(@highest, id))
    and position
      == id - below(@low, id) - below(@high, id) - below(@higher, id) - below(@highest, id)
}

spec fn is_at(skipped: Size?, id: Int) -> Bool { skipped is some(other) and other == id }
spec fn below(skipped: Size?, id: Int) -> Int { Int(skipped is some(other) and other < id) }

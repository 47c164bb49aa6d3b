// Lists the right merges, by breaking the ties between items at one place in each possible way.

part of cases

import ../verdicts { is_faithful, is_inside }

// Lists every document that a clean merge may return. There are none for contradictory edits, and
// twice as many for each gap in which either side's items may come first. If the case isn't
// ordered, there's one, which stands for all of its orders.
pub fn Case.accepted(self) -> List<List<Item>> {
  claim result.is_empty() == @is_contradictory()
  claim @is_ordered or result.size <= 1
  claim every merged in result { is_faithful(self, merged) }
  claim if @is_ordered and not @is_contradictory() {
    every merged: List<Item> {
      if is_faithful(self, merged) { result.has(merged) }
    }
  }

  if @is_contradictory() { return [] }

  survivors = @survivors()
  if not @is_ordered { return [survivors] }

  ways = @ways_to_break_ties()
  var orders = List<List<Item>>()
  for done, ties in ways {
    invariant every i in 0..done {
      any order in orders { @is_arranged(order, ways[i]) }
    }

    orders.push_unique(@arranged(survivors, ties))
  }

  prove every merged: List<Item> {
    if is_faithful(self, merged) { orders.has(merged) }
  } by {
    a_right_merge_is_listed(self, merged, ways, orders)
  }

  orders
}

fn Case.arranged(self, survivors: [Item], ties: Ties) -> List<Item> {
  proved require @has_a_right_order()
  proved require every item: Item { survivors.has(item) == @survives(item) }
  proved require survivors.all_distinct(item => item.id)

  claim @is_arranged(result, ties), is_faithful(self, result)

  order = survivors.sorted_by(item => @sort_key(item.id, @slot_of(item.id), ties))
  prove every one in survivors {
    every other in survivors {
      if one != other {
        @sorts_before(one, other, ties) != @sorts_before(other, one, ties)
      }
    }
  } by {
    keys_give_a_right_order(self, ties, one, other)
  }

  proof an_arrangement_is_right(self, order, ties)
  order
}

// Where either side's items may come first, this says whether those with the lower id do. There can
// be two such gaps, if each side inserts in both.
data Ties { is_lower_first_early: Bool, is_lower_first_late: Bool }

fn Case.ways_to_break_ties(self) -> List<Ties> {
  lower = Ties { is_lower_first_early: true, is_lower_first_late: true }
  higher = Ties { is_lower_first_early: false, is_lower_first_late: false }
  if @early_gap() is none { return [lower, higher] }
  [
    lower,
    Ties { ..lower, is_lower_first_late: false },
    Ties { ..higher, is_lower_first_late: true },
    higher,
  ]
}

// The earlier of the gaps, if our side makes two insertions.
fn Case.early_gap(self) -> Size? {
  if @ours is :two(:insert(_, one), :insert(_, other)) { min(one, other) } else { none }
}

// Within a slot, items go by their side of an item that both sides insert, then by the ties, and
// then by their turn in a block.
fn Case.sort_key(self, id: Size, slot: Slot, ties: Ties) -> (Slot, Int, Int, Int) {
  is_early = @early_gap() is some(gap) and slot == gap_slot(gap)
  is_lower_first = if is_early { ties.is_lower_first_early } else { ties.is_lower_first_late }
  rank = if is_lower_first { Int(id) } else { -id }
  (first, second) =
    block_with(@ours, id) else block_with(@theirs, id) else return (slot, 0, rank, 0)
  (partner, turn) = if id == first { (second, -1) } else { (first, 1) }
  if @is_shared(partner) { return (slot, turn, rank, 0) }
  (slot, 0, if is_lower_first { Int(first) } else { -first }, turn)
}

fn block_with(side: Edit, id: Size) -> (Size, Size)? {
  block = try side.block()
  if block.0 == id or block.1 == id { block } else { none }
}

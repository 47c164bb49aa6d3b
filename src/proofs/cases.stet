// Why `Case.accepted` lists every right merge, and no other.

part of cases

// The list has just the survivors, in the order of their keys.
spec fn Case.is_arranged(self, order: [Item], ties: Ties) -> Bool {
  (every item: Item { order.has(item) == @survives(item) })
    and order.strictly_sorted((one, other) => @sorts_before(one, other, ties))
}

spec fn Case.sorts_before(self, one: Item, other: Item, ties: Ties) -> Bool {
  opaque

  @survives(one)
    and @survives(other)
    and @sort_key(one.id, @slot_of(one.id), ties) < @sort_key(other.id, @slot_of(other.id), ties)
}

spec fn Case.has_a_right_order(self) -> Bool { @is_ordered and not @is_contradictory() }

proof fn keys_give_a_right_order(case: Case, ties: Ties, one: Item, other: Item) {
  require case.has_a_right_order(), case.survives(one), case.survives(other), one != other

  claim case.sorts_before(one, other, ties) != case.sorts_before(other, one, ties)
  claim if case.must_precede(one, other) { case.sorts_before(one, other, ties) }
}

proof fn keys_split_no_block(case: Case, ties: Ties, item: Item, first: Item, second: Item) {
  require case.has_a_right_order(), case.must_stay_outside(item, first, second)

  claim case.sorts_before(item, first, ties) or case.sorts_before(second, item, ties)
}

proof fn an_arrangement_is_right(case: Case, order: [Item], ties: Ties) {
  require case.has_a_right_order(), case.is_arranged(order, ties)

  claim is_faithful(case, order)

  prove every one in order {
    every other in order {
      if one != other and case.must_precede(one, other) { case.sorts_before(one, other, ties) }
    }
  } by {
    keys_give_a_right_order(case, ties, one, other)
  }

  prove every item: Item {
    every first: Item {
      every second: Item { not is_inside(case, order, item, first, second) }
    }
  } by {
    if case.must_stay_outside(item, first, second) {
      keys_split_no_block(case, ties, item, first, second)
    }
  }
}

proof fn a_right_merge_is_listed(case: Case, merged: [Item], ways: [Ties], orders: [List<Item>]) {
  require case.has_a_right_order(), is_faithful(case, merged), ways == case.ways_to_break_ties()
  require every ties in ways {
    any order in orders { case.is_arranged(order, ties) }
  }

  claim orders.has(merged)

  (a, b, c, d) = case.spots(merged)
  a_right_merge_allows(case, merged, a, b, c)  // Our two items stand as a right merge allows,
  a_right_merge_allows(case, merged, a, b, d)  // against each of theirs.
  a_right_merge_allows(case, merged, c, d, a)  // The same goes for their two items,
  a_right_merge_allows(case, merged, c, d, b)  // against each of ours.
  some_ties_match(case, ways, a, b, c, d)
  prove every ties in ways {
    if case.matches(ties, a, b, c, d) { case.is_arranged(merged, ties) }
  } by {
    matching_ties_arrange_all(case, merged, ties, a, b, c, d)
  }

  prove every ties in ways {
    every order in orders {
      if case.is_arranged(merged, ties) and case.is_arranged(order, ties) { order == merged }
    }
  } by {
    same_members_sorted(merged, order, (one, other) => case.sorts_before(one, other, ties))
  }
}

// One of the case's four edits, and where a merge has its item. Only an item that's inserted or
// moved can be in a tie, so the rest of the proof is about just these.
spec data Spot { made: Step, at: Int }

spec fn Spot.put(self) -> (Size, Size)? {
  if @made is :insert(id, gap, _) | :move(id, gap) { (id, gap) } else { none }
}

spec fn Spot.is_of(self, item: Item) -> Bool { @put() is some((id, _)) and id == item.id }

spec fn Case.spots(self, merged: [Item]) -> (Spot, Spot, Spot, Spot) {
  (a, b) = aligned_steps(@ours, @theirs)
  (c, d) = aligned_steps(@theirs, @ours)
  (@spot(merged, a), @spot(merged, b), @spot(merged, c), @spot(merged, d))
}

spec fn Case.spot(self, merged: [Item], made: Step) -> Spot {
  Spot { made, at: merged.find(@item_for(made)) else -1 }
}

spec fn Case.item_for(self, made: Step) -> Item {
  opaque

  id = made.item_id() else 0
  Item { id, version: @placement(id)?.version else first_version }
}

spec fn Case.has_edits(self, a: Spot, b: Spot, c: Spot, d: Spot) -> Bool {
  (a.made, b.made) == aligned_steps(@ours, @theirs)
    and (c.made, d.made) == aligned_steps(@theirs, @ours)
}

spec fn Case.has_spot(self, merged: [Item], spot: Spot) -> Bool {
  ((a, b), (c, d)) = (aligned_steps(@ours, @theirs), aligned_steps(@theirs, @ours))
  (spot.made == a or spot.made == b or spot.made == c or spot.made == d)
    and spot == @spot(merged, spot.made)
}

proof fn what_is_put_survives(case: Case, merged: [Item], spot: Spot) {
  require case.has_a_right_order(), case.has_spot(merged, spot)

  claim if spot.put() is some((id, gap)) {
    case.item_for(spot.made).id == id
      and case.survives(case.item_for(spot.made))
      and case.slot_of(id) == gap_slot(gap)
  }
}

// Whether a right merge may have one side's two items and one of the other's at these spots.
spec fn Case.allows(self, a: Spot, b: Spot, other: Spot) -> Bool {
  @allows_pair(a, b)
    and @allows_pair(a, other)
    and @allows_pair(b, other)
    and not (@keeps_out(a, b, other) and a.at < other.at < b.at)
}

spec fn Case.allows_pair(self, one: Spot, other: Spot) -> Bool {
  (some((id, gap)), some((other_id, other_gap))) = (one.put(), other.put()) else return true
  (id == other_id) == (one.at == other.at)
    and (id != other_id or gap == other_gap)
    and (one.at < other.at or not (gap < other_gap or @is_block(id, other_id)))
    and (other.at < one.at or not (other_gap < gap or @is_block(other_id, id)))
}

spec fn Case.keeps_out(self, a: Spot, b: Spot, other: Spot) -> Bool {
  (some((first, gap)), some((second, _)), some((_, other_gap))) =
    (a.put(), b.put(), other.put()) else return false
  @is_block(first, second) and not @is_shared(first) and not @is_shared(second) and gap == other_gap
}

proof fn a_right_merge_allows(case: Case, merged: [Item], a: Spot, b: Spot, other: Spot) {
  require case.has_a_right_order(), is_faithful(case, merged)
  require case.has_spot(merged, a), case.has_spot(merged, b), case.has_spot(merged, other)

  claim case.allows(a, b, other)

  a_right_merge_allows_a_pair(case, merged, a, b)
  a_right_merge_allows_a_pair(case, merged, a, other)
  a_right_merge_allows_a_pair(case, merged, b, other)
  what_is_put_survives(case, merged, a)
  what_is_put_survives(case, merged, b)
  what_is_put_survives(case, merged, other)
  prove not is_inside(
    case,
    merged,
    case.item_for(other.made),
    case.item_for(a.made),
    case.item_for(b.made),
  )
}

proof fn a_right_merge_allows_a_pair(case: Case, merged: [Item], one: Spot, other: Spot) {
  require case.has_a_right_order(), is_faithful(case, merged)
  require case.has_spot(merged, one), case.has_spot(merged, other)

  claim case.allows_pair(one, other)

  what_is_put_survives(case, merged, one)
  what_is_put_survives(case, merged, other)
}

// Whether these ties put each of our two items on the same side of each of theirs as the spots do.
spec fn Case.matches(self, ties: Ties, a: Spot, b: Spot, c: Spot, d: Spot) -> Bool {
  @matches_pair(ties, a, c)
    and @matches_pair(ties, a, d)
    and @matches_pair(ties, b, c)
    and @matches_pair(ties, b, d)
}

spec fn Case.matches_pair(self, ties: Ties, one: Spot, other: Spot) -> Bool {
  (some((id, gap)), some((other_id, other_gap))) = (one.put(), other.put()) else return true
  (@sort_key(id, gap_slot(gap), ties) < @sort_key(other_id, gap_slot(other_gap), ties))
    == (one.at < other.at)
}

proof fn some_ties_match(case: Case, ways: [Ties], a: Spot, b: Spot, c: Spot, d: Spot) {
  require ways == case.ways_to_break_ties(), case.has_edits(a, b, c, d)
  require case.allows(a, b, c), case.allows(a, b, d), case.allows(c, d, a), case.allows(c, d, b)

  claim any ties in ways { case.matches(ties, a, b, c, d) }

  if case.early_gap() is none {
    prove a.put() is none or b.put() is none
    prove case.matches(ways[0], a, b, c, d) or case.matches(ways[1], a, b, c, d)
  } else {
    prove case.matches(ways[0], a, b, c, d)
      or case.matches(ways[1], a, b, c, d)
      or case.matches(ways[2], a, b, c, d)
      or case.matches(ways[3], a, b, c, d)
  }
}

proof fn matching_ties_arrange_all(
  case: Case,
  merged: [Item],
  ties: Ties,
  a: Spot,
  b: Spot,
  c: Spot,
  d: Spot,
) {
  require case.has_a_right_order(), is_faithful(case, merged), case.matches(ties, a, b, c, d)
  require (a, b, c, d) == case.spots(merged)

  claim case.is_arranged(merged, ties)

  prove every at, later in merged {
    every i in 0..at {
      case.sorts_before(merged[i], later, ties) and not case.sorts_before(later, merged[i], ties)
    }
  } by {
    keys_give_a_right_order(case, ties, merged[i], later)
    if not case.must_precede(merged[i], later) {
      prove merged.find(merged[i]) == some(i), merged.find(later) == some(at)
      only_what_is_put_can_tie(case, merged[i], later, a, b, c, d)

      // So they're one of our two items and one of theirs.
      a_matched_pair_is_sorted(case, merged, ties, a, c, merged[i], later)
      a_matched_pair_is_sorted(case, merged, ties, a, d, merged[i], later)
      a_matched_pair_is_sorted(case, merged, ties, b, c, merged[i], later)
      a_matched_pair_is_sorted(case, merged, ties, b, d, merged[i], later)
    }
  }
}

proof fn a_matched_pair_is_sorted(
  case: Case,
  merged: [Item],
  ties: Ties,
  ours: Spot,
  theirs: Spot,
  earlier: Item,
  later: Item,
) {
  require case.has_a_right_order(), case.matches_pair(ties, ours, theirs)
  require case.has_spot(merged, ours), case.has_spot(merged, theirs)
  require case.survives(earlier), case.survives(later)
  require merged.find(earlier) is some(one) and merged.find(later) is some(other) and one < other

  claim if ours.is_of(earlier) and theirs.is_of(later) { case.sorts_before(earlier, later, ties) }
  claim if ours.is_of(later) and theirs.is_of(earlier) {
    not case.sorts_before(later, earlier, ties)
  }

  what_is_put_survives(case, merged, ours)
  what_is_put_survives(case, merged, theirs)  // So each has its gap's slot.
}

proof fn only_what_is_put_can_tie(
  case: Case,
  one: Item,
  other: Item,
  a: Spot,
  b: Spot,
  c: Spot,
  d: Spot,
) {
  require case.has_a_right_order(), case.has_edits(a, b, c, d)
  require case.survives(one), case.survives(other), one != other
  require not case.must_precede(one, other), not case.must_precede(other, one)

  claim ((a.is_of(one) or b.is_of(one)) and (c.is_of(other) or d.is_of(other)))
    or ((a.is_of(other) or b.is_of(other)) and (c.is_of(one) or d.is_of(one)))

  prove one.id != other.id, case.slot_of(one.id) == case.slot_of(other.id)

  each_survivor_has_its_slot(case, one)
  each_survivor_has_its_slot(case, other)
  prove puts(case.ours, one.id) or puts(case.theirs, one.id),
    puts(case.ours, other.id) or puts(case.theirs, other.id)

  // If one side put both in that gap, they would be a block.
  prove not (puts(case.ours, one.id) and puts(case.ours, other.id)),
    not (puts(case.theirs, one.id) and puts(case.theirs, other.id))
}

spec fn puts(side: Edit, id: Size) -> Bool { gap_of(side.steps(), id) is not none }

spec fn gap_of(steps: (Step, Step), id: Size) -> Size? {
  (first, second) = steps
  if first is :insert(put, gap, _) | :move(put, gap) and put == id { return gap }
  if second is :insert(put, gap, _) | :move(put, gap) and put == id { gap } else { none }
}

proof fn each_survivor_has_its_slot(case: Case, item: Item) {
  require case.has_a_right_order(), case.survives(item)

  claim if gap_of(aligned_steps(case.ours, case.theirs), item.id) is some(gap) {
    case.slot_of(item.id) == 2 * gap
  }

  claim if gap_of(aligned_steps(case.theirs, case.ours), item.id) is some(gap) {
    case.slot_of(item.id) == 2 * gap
  }

  claim if not puts(case.ours, item.id) and not puts(case.theirs, item.id) {
    case.slot_of(item.id)
      == 2 * item.id
        + 1
        + 2 * Int(case.ours.makes(:swap(item.id)) or case.theirs.makes(:swap(item.id)))
        - 2 * Int(item.id > 0 and case.swaps(item.id - 1, item.id))
  }
}

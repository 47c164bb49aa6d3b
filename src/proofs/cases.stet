// Why `Case.accepted` leaves out no right merge.

part of cases

// The order that a right merge has to have, with ids to break a tie.
spec fn Case.sorts_before(self, one: Item, other: Item, is_lower_id_first: Bool) -> Bool {
  @must_precede(one, other)
    or (not @must_precede(other, one)
      and if is_lower_id_first { one.id < other.id } else { one.id > other.id })
}

// Only two items can share a slot, so there are at most two right orders.
proof fn only_a_tie_is_free(case: Case, merged: [Item], one_way: [Item], other_way: [Item]) {
  require case.is_ordered, not case.is_contradictory()
  require is_faithful(case, merged), is_faithful(case, one_way), is_faithful(case, other_way)
  require one_way.strictly_sorted((one, other) => case.sorts_before(one, other, true))
  require other_way.strictly_sorted((one, other) => case.sorts_before(one, other, false))

  claim merged == one_way or merged == other_way

  if merged.strictly_sorted((one, other) => case.sorts_before(one, other, true)) {
    same_members_sorted(merged, one_way, (one, other) => case.sorts_before(one, other, true))
  } else {
    prove merged.strictly_sorted((one, other) => case.sorts_before(one, other, false))
    same_members_sorted(merged, other_way, (one, other) => case.sorts_before(one, other, false))
  }
}

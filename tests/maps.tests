// Grades merges of documents that have no order.

import mergeintent { Case, Item, Options, Report, Unreadable, grade, judge }

type Versions = Map<Size, Size>

const unordered = Options { max_items: 4, is_ordered: false }

fn to_map(items: [Item]) -> Versions { Map.of(items, item => (item.id, item.version)) }

// The items come back in an order of the map's own.
fn from_map(map: Versions) -> List<Item>? {
  map.keys().sorted().reversed().map(id => Item { id, version: map[id] })
}

fn merge_by_key(base: Versions, ours: Versions, theirs: Versions) -> Versions? {
  var merged = Versions()
  for id in Set.of(ours.keys() + theirs.keys()) {
    (original, our_version, their_version) = (base.get(id), ours.get(id), theirs.get(id))
    if original != our_version and original != their_version and our_version != their_version {
      return none
    }

    chosen = if our_version == original { their_version } else { our_version }
    if chosen is some(version) { merged[id] = version }
  }

  merged
}

fn overlay(_base: Versions, ours: Versions, theirs: Versions) -> Versions? {
  var merged = copy ours
  for id, version in theirs { merged[id] = version }
  merged
}

test "a merge by key is perfect when order doesn't matter" {
  set_time_limit(120s)
  report = grade(to_map, from_map, merge_by_key, Options { is_ordered: false })
  expect report.total.correct == report.total.cases() and report.rows.size == 14
  expect report.row(:move, :move) is none
}

fn differing_keys(base: Versions, side: Versions) -> List<Size> {
  Set.of(base.keys() + side.keys()).keys().sorted().filter(id => base.get(id) != side.get(id))
}

fn with_entry_from(side: Versions, id: Size, take map: Versions) -> Versions {
  if side.get(id) is some(version) { map[id] = version } else { _ = map.swap_remove(id) }
  map
}

fn first_difference(base: Versions, side: Versions) -> Versions {
  id = differing_keys(base, side).first() else return base
  with_entry_from(side, id, base)
}

fn merge_first_differences(base: Versions, ours: Versions, theirs: Versions) -> Versions? {
  merge_by_key(base, first_difference(base, ours), first_difference(base, theirs))
}

// Only the last key that either side touches can be a conflict.
fn forget_conflicts(base: Versions, ours: Versions, theirs: Versions) -> Versions? {
  (our_keys, their_keys) = (differing_keys(base, ours), differing_keys(base, theirs))
  var merged = copy ours, has_conflict = false
  for id in (our_keys + their_keys).sorted() {
    has_conflict = our_keys.has(id) and their_keys.has(id) and ours.get(id) != theirs.get(id)
    if not our_keys.has(id) { merged = with_entry_from(theirs, id, merged) }
  }

  if has_conflict { none } else { merged }
}

const single_edits = Options { is_ordered: false, max_items_for_two_edits: none }

test "a merge that applies only each side's first difference is caught, but only by two edits" {
  set_time_limit(120s)
  expect grade(to_map, from_map, merge_first_differences, single_edits).total.correct == 6795
  report = grade(to_map, from_map, merge_first_differences, Options { is_ordered: false })
  row = report.row(:two_edits, :keep) else panic("two edits are tried alone")
  expect row.tally.damaged == row.tally.cases()
  expect report.total.cases_with(:lost_work) > 0 and report.total.cases_with(:resurrected) > 0
}

test "a merge that forgets a conflict when a later key merges is caught, but only by two edits" {
  set_time_limit(120s)
  expect grade(to_map, from_map, forget_conflicts, single_edits).total.correct == 6795
  total = grade(to_map, from_map, forget_conflicts, Options { is_ordered: false }).total
  expect total.damaged > 0 and total.cases_with(:missed_conflict) == total.damaged
}

// Where both sides add a key, it keeps our value and asks nobody.
fn keep_our_new_value(base: Versions, ours: Versions, theirs: Versions) -> Versions? {
  var settled = copy theirs
  for id, version in ours {
    if theirs.has(id) and not base.has(id) { settled[id] = version }
  }

  merge_by_key(base, ours, settled)
}

test "a merge that keeps our value for a key that both sides add misses conflicts" {
  set_time_limit(120s)
  report = grade(to_map, from_map, keep_our_new_value, Options { is_ordered: false })
  row = report.row(:insert, :insert) else panic("insertions are paired")
  expect row.tally.cases_with(:missed_conflict) == 642
  expect row.tally.cases() == 1845 and report.total.damaged == 642
  expect "{row.examples[0]}" == """
    Silent damage: insert + insert, same item
      base    empty
      ours    A1     (inserts A at the end)
      theirs  A2     (inserts A2 at the end)
      merged  A1
      wanted  a conflict
      - contradictory edits were merged without a conflict
    """
}

const quick = Options { is_ordered: false, max_cases_per_row: 100 }

test "a merge by key is perfect with a limit on each row too" {
  report = grade(to_map, from_map, merge_by_key, quick)
  expect report.total.correct == report.total.cases() and report.rows.size == 14
  expect report.table().ends_with("\nTried {report.total.cases()} of 173362 cases")
}

test "both merges that only two edits catch are still caught with a limit on each row" {
  expect grade(to_map, from_map, merge_first_differences, quick).total.cases_with(:lost_work) > 0
  expect grade(to_map, from_map, forget_conflicts, quick).total.cases_with(:missed_conflict) > 0
}

// Where one side deletes an entry, the other's change to it is dropped.
fn deletion_wins(base: Versions, ours: Versions, theirs: Versions) -> Versions? {
  var our_rest = copy ours, their_rest = copy theirs
  our_rest.retain((id, _) => theirs.has(id) or not base.has(id))
  their_rest.retain((id, _) => ours.has(id) or not base.has(id))
  merge_by_key(base, our_rest, their_rest)
}

// Where both sides change an entry, theirs is dropped.
fn our_change_wins(base: Versions, ours: Versions, theirs: Versions) -> Versions? {
  var settled = copy theirs
  for id, original in base {
    version = ours.get(id) else continue
    if version != original and theirs.has(id) { settled[id] = version }
  }

  merge_by_key(base, ours, settled)
}

test "a merge that settles one kind of contradiction is caught at the lowest limits" {
  options = Options { ..single_edits, max_cases_per_row: Size(each(10..=12)) }
  expect grade(to_map, from_map, deletion_wins, single_edits).total.cases_with(:missed_conflict)
    == 144
  expect grade(to_map, from_map, deletion_wins, options).total.cases_with(:missed_conflict) > 0
  expect grade(to_map, from_map, keep_our_new_value, options).total.cases_with(:missed_conflict) > 0
}

test "a merge in which our change beats theirs is caught at the lowest limits, on large bases too" {
  set_time_limit(120s)
  options = Options { is_ordered: false, max_items: 32, max_cases_per_row: Size(each(10..=12)) }
  expect grade(to_map, from_map, our_change_wins, options).total.cases_with(:missed_conflict) > 0
}

test "laying one map over the other brings back what was deleted" {
  report = grade(to_map, from_map, overlay, unordered)
  row = report.row(:delete, :keep) else panic("a deletion is tried alone")
  expect row.tally.cases_with(:resurrected) == row.tally.cases()
  expect "{row.examples[0]}".contains("wanted  empty, in any order")
  expect report.total.cases_with(:misordered) == 0
}

// Where both sides write an entry, it keeps ours if that's the greater, and asks nobody.
fn favor_greater(base: Versions, ours: Versions, theirs: Versions) -> Versions? {
  var settled = copy theirs
  for id, version in ours {
    if base.get(id) == some(version) { continue }
    if theirs.get(id) is some(other) and base.get(id) != some(other) and version > other {
      settled[id] = version
    }
  }

  merge_by_key(base, ours, settled)
}

test "a contradiction that's only missed when ours is the greater is reported" {
  report =
    grade(to_map, from_map, favor_greater, Options { ..unordered, max_items_for_two_edits: none })

  // For each item, that's version 3 against 2, and 2 against 0. For a new one, it's 2 against 1 at
  // each pair of places, and again with a sorted id at each place but the end.
  expect report.total.cases_with(:missed_conflict)
    == 2 * (1 + 2 + 3 + 4) + (1 + 4 + 9 + 16 + 25) + (1 + 2 + 3 + 4)
  expect report.total.damaged == report.total.cases_with(:missed_conflict)
}

fn in_order_added(map: Versions) -> List<Item>? { map.map((id, version) => Item { id, version }) }

test "laying one map over the other loses a move, wherever a deleted entry comes back" {
  report = grade(to_map, in_order_added, overlay, Options { max_items: 4 })
  row = report.row(:delete, :move) else panic("deletions are paired with moves")

  // The result has our order, so the move is lost in just the cases where it's theirs. A swap
  // can't be lost if one of its two items is deleted, which each side may do to each swap.
  mergeable = row.tally.cases() - row.tally.cases_with(:missed_conflict)
  expect row.tally.cases_with(:lost_work) == (mergeable - 2 * 2 * (1 + 2 + 3)) / 2
}

test "a map isn't graded as if it had an order" {
  expect grade(to_map, from_map, merge_by_key) fails Unreadable { .. }
}

test "a reader that drops an item is caught when order doesn't matter too" {
  expect grade(to_map, _ => some([]), merge_by_key, unordered) fails Unreadable { .. }
}

test "one item that's inserted in two places is a contradiction only if order matters" {
  is_ordered = each(true, false)
  case = Case { size: 1, ours: :insert(1, 0), theirs: :insert(1, 1), is_ordered }
  expect judge(case, :conflict) == if is_ordered { :correct } else { :cautious }
}

// Grades merges that are right but for one habit that loses work, with the default sizes.

import mergeintent { EditKind, Item, Options, Report, judge }
import ../src/helpers { Documents, Items, documents_of }
import ./grading_helpers { grade_spoiled, harms_found }

// Takes a side that only swaps two neighbors to have changed nothing.
fn without_swap(base: Items, side: Items) -> Items {
  is_swap = side.size == base.size
    and Set.of(side) == Set.of(base)
    and base.count(item => side.find(item) != base.find(item)) == 2
  if is_swap { base } else { side }
}

test "a merge that ignores a swap of two neighbors loses work" {
  report = grade_spoiled(Options {}, ((base, ours, theirs), right) => {
    if without_swap(base, ours) != ours { return without_swap(base, theirs) }
    if without_swap(base, theirs) != theirs { ours } else { right }
  })

  expect harms_found(report.total) == [:lost_work]
  row = report.row(:move, :keep) else panic("a move is tried alone")
  expect row.tally.cases_with(:lost_work) == 2 * (1 + 2 + 3 + 4 + 5 + 6 + 7)
  expect "{row.examples[0]}" == """
    Silent damage: move alone, one side only
      base    A1 B1
      ours    A1 B1  (changes nothing)
      theirs  B1 A1  (swaps A and B)
      merged  A1 B1
      wanted  B1 A1
      - A and B are back in their old order
    """
}

fn damaged_rows(report: Report<Items>) -> List<(EditKind, EditKind)> {
  report.rows.filter(row => row.tally.damaged > 0).map(row => row.kinds)
}

// Whether one side only swaps two neighbors, and the other only deletes one of them.
fn is_swap_against_deletion(base: Items, side: Items, other: Items) -> Bool {
  without_swap(base, side) != side and base.any(item => {
    side.find(item) != base.find(item) and other == base.filter(kept => kept != item)
  })
}

test "a merge that lets a swap undo a deletion brings the item back" {
  report = grade_spoiled(Options {}, ((base, ours, theirs), right) => {
    if is_swap_against_deletion(base, ours, theirs) { return ours }
    if is_swap_against_deletion(base, theirs, ours) { theirs } else { right }
  })

  expect report.total.cases_with(:resurrected) == 112
  expect harms_found(report.total) == [:resurrected] and damaged_rows(report) == [(:delete, :move)]
}

// Whether one side only replaces an item, and the other only inserts one just before or after it.
fn is_replacement_against_insertion(base: Items, side: Items, other: Items) -> Bool {
  at = side.find_where(item => item.id >= base.size) else return false
  other_at = other.find_where(item => item.id >= base.size) else return false
  side.size == base.size
    and side == base[..at] + [side[at]] + base[at + 1..]
    and other[..other_at] + other[other_at + 1..] == base
    and at <= other_at <= at + 1
}

test "a merge that lets a replacement swallow a new item beside it loses work" {
  report = grade_spoiled(Options {}, ((base, ours, theirs), right) => {
    if is_replacement_against_insertion(base, ours, theirs) { return ours }
    if is_replacement_against_insertion(base, theirs, ours) { theirs } else { right }
  })

  expect report.total.cases_with(:lost_work) == 120
  expect harms_found(report.total) == [:lost_work]
    and damaged_rows(report) == [(:insert, :two_edits)]
}

// Each item gets the greatest version that either side has of it.
fn with_greatest_versions(merged: [Item], sides: [Item]) -> Items {
  merged.map(item => {
    sides.filter(other => other.id == item.id).max_by(other => other.version) else item
  })
}

test "a merge that keeps the greater of two versions loses a downgrade" {
  report = grade_spoiled(Options { is_ordered: each(true, false) }, ((_, ours, theirs), right) => {
    right.map(merged => with_greatest_versions(merged, ours + theirs))
  })

  expect harms_found(report.total) == [:lost_work, :resurrected]
  row = report.row(:change, :keep) else panic("a change is tried alone")
  expect row.tally.cases_with(:lost_work) == row.tally.cases() / 2
  expect "{row.examples[0]}".contains("(changes A1 to A0)")
}

test "a merge of maps that only keeps a new key if it sorts last loses work" {
  report = grade_spoiled(Options { is_ordered: false }, ((base, _, _), right) => {
    ids = base.map(item => item.id)
    right.map(merged => merged.filter(item => ids.has(item.id) or ids.all(id => id < item.id)))
  })

  expect harms_found(report.total) == [:lost_work]
  examples = report.rows.flat_map(row => row.examples)

  // An insertion is paired with each kind of edit but a move, and five rows have two edits.
  expect examples.size == 4 + 5
  for trial in examples {
    expect documents_of(trial.case) == (trial.base, trial.ours, trial.theirs)
    expect judge(trial.case, trial.answer) == trial.verdict
  }
}

// If a side changes two items, the number of the base's items between them, and the second change.
fn second_change(base: Items, side: Items) -> (Int, Item)? {
  changes =
    side.filter(item => version_in(base, item.id) is some(version) and version != item.version)
  [first, second] = changes else return none
  (base.count(item => first.id < item.id < second.id), second)
}

// Grades a merge that undoes a side's second change if it's at one of these distances from the
// first.
fn grade_dropping_second_changes(options: Options, is_dropped: fn(Int) -> Bool) -> Report<Items> {
  grade_spoiled(options, ((base, ours, theirs), right) => {
    (between, second) = second_change(base, ours) else second_change(base, theirs) else return right
    if not is_dropped(between) { return right }
    right.map(merged => merged.map(item => if item == second {
      Item { id: item.id }
    } else {
      item
    }))
  })
}

test "a merge that drops a far second change loses work" {
  set_time_limit(120s)
  report = grade_dropping_second_changes(
    Options { is_ordered: each(true, false) },
    between => between >= 4,
  )
  expect harms_found(report.total) == [:lost_work, :resurrected]
}

test "a second change is tried at every distance that the largest base has room for" {
  set_time_limit(120s)
  options = Options { is_ordered: each(true, false), max_items_for_two_edits: Size(each(0, 3)) }
  distance = each(0..=options.max_items - 2)
  report = grade_dropping_second_changes(options, between => between == distance)
  expect report.total.cases_with(:lost_work) > 0
}

// What becomes of one item: for the base, ours and theirs, the rank of its version, or none if it's
// absent. The base's ranks 0 if it has the item, and the sides' other versions rank from 1 up.
fn fate(base: Size?, ours: Size?, theirs: Size?) -> List<Int?> {
  written = Set.of([ours, theirs].filter_map(version => version).filter(version => base != version))
  [base, ours, theirs].map(found => found.map(version => {
    if base == version { 0 } else { written.count(other => other <= version) }
  }))
}

fn fates_in(documents: Documents) -> List<List<Int?>> {
  (base, ours, theirs) = documents
  (base + ours + theirs).map(item => {
    fate(version_in(base, item.id), version_in(ours, item.id), version_in(theirs, item.id))
  })
}

fn version_in(items: [Item], id: Size) -> Size? {
  items.first_where(item => item.id == id)?.version
}

// The fates come from what three documents can hold, and not from the edits that the script knows.
test "whatever becomes of an item, a merge that gets just that wrong is damaged" {
  set_time_limit(120s)
  versions: List<Size?> = [none, 1, 2, 3]
  (base, ours, theirs) = (each(versions[..2]), each(versions), each(versions))
  if base is none and ours is none and theirs is none { return }

  options = Options { max_items: 2, is_ordered: each(true, false), max_items_for_two_edits: none }
  report = grade_spoiled(options, (documents, right) => {
    if fates_in(documents).has(fate(base, ours, theirs)) { [Item { id: 99 }].list() } else { right }
  })

  expect report.total.damaged > 0
  if ours != base and theirs != base and ours != theirs {
    expect harms_found(report.total) == [:missed_conflict]
  }
}

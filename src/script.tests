import ./edits { EditKind, SingleEdit }
import ./helpers { Documents, cases_for, documents_of, neighbors }
import ./items { Item }

const single = Options { max_items_for_two_edits: none }

test "an empty base has only insertions" {
  pairs = cases_for(Options { ..single, max_items: 0 }).map(case => (case.ours, case.theirs))
  expect pairs == [
    (:keep, :insert(0, 0)),
    (:insert(0, 0), :keep),
    (:insert(0, 0), :insert(0, 0)),
    (:insert(0, 0), :insert(1, 0)),
    (:insert(1, 0), :insert(0, 0)),
    (:insert(0, 0), :insert_version(0, 0, 2)),
    (:insert_version(0, 0, 2), :insert(0, 0)),
  ]
}

test "every pair of edits is scripted" {
  // Four items allow 5 insertions, 4 deletions, 8 changes and 6 moves, and a side may do nothing.
  // Each upgrade that both sides make has a rival on either side, and each pair of insertions two.
  // Each of the 3 swaps is paired with itself, and either way round with no edit, 2 insertions, 4
  // deletions and 8 changes. The middle one is also clear of the 2 moves from end to end.
  found = cases_for(Options { ..single, min_items: 4, max_items: 4 })
  expect found.size == 24 * 24 - 1 + 2 * (2 * 5 * 5 + 4) + 3 * (1 + 2 * 15) + 2 * 2
  expect found.has(Case { size: 4, ours: :change(1, 2), theirs: :change(1, 3) })
}

// Otherwise one answer would be right for one case and wrong for another.
test "no two cases show a merge the same three documents" {
  set_time_limit(120s)
  var seen = Set<Documents>()
  each_case(Options { is_ordered: each(true, false) }, case => {
    documents = documents_of(case)
    expect not seen.has(documents)
    seen.add(documents)
  })

  expect seen.size > 100_000
}

// Every edit of a base, as the README words it, with both of the new items and contents it may use.
fn possible_edits(size: Size, is_ordered: Bool) -> List<Edit> {
  var edits: List<Edit> = [:keep]
  for gap in 0..=size {
    edits += [:insert(size, gap), :insert(size + 1, gap), :insert_version(size, gap, 2)]
  }

  for id in 0..size {
    edits += [:delete(id), :change(id, 0), :change(id, 2), :change(id, 3)]
    for gap in 0..=size {
      items_passed = if gap > id { gap - id - 1 } else { id - gap }
      if is_ordered and items_passed >= 2 { edits.push(:move(id, gap)) }
    }

    if is_ordered and id + 1 < size { edits.push(:swap(id)) }
  }

  edits
}

// Whether this edit uses the second new item or content, though the other hasn't taken the first.
fn skips_a_name(size: Size, made: Edit, other: Edit) -> Bool {
  match made {
    :insert(id, _) => id > size and not (other is :insert(other_id, _) and other_id == size)
    :insert_version(id, _, _) => not (other is :insert(other_id, _) and other_id == id)
    :change(id, 3) => other != :change(id, 2)
    else => false
  }
}

// Whether this is a swap, and the other edit isn't clear of it.
fn is_disturbed_swap(size: Size, made: Edit, other: Edit) -> Bool {
  :swap(first) = made else return false
  pair = [Item { id: first }, Item { id: first + 1 }]
  match other {
    :keep | :change(_, _) => false
    :two(_, _) => panic("these are single edits")
    :delete(id) => pair.has(Item { id })
    :swap(id) => other != made and min(id, first) + 2 >= max(id, first)
    :insert(id, _) | :insert_version(id, _, _) | :move(id, _) => {
      // It's put just before, between or just after them if it's next to either.
      items = other.applied(size)
      at = items.find_where(item => item.id == id) else panic("the item is put somewhere")
      items[max(at - 1, 0)..].first_items(if at == 0 { 2 } else { 3 }).any(item => pair.has(item))
    }
  }
}

// A swap that's a side's only edit is tried against any deletion.
fn is_left_out(size: Size, made: Edit, other: Edit) -> Bool {
  is_disturbed_swap(size, made, other) and other is not :delete(_)
}

test "each size has every pair of edits just once, with or without an order" {
  (size, is_ordered) = (Size(each(0..=8)), each(true, false))
  edits = possible_edits(size, is_ordered)
  var wanted = Set<Case>()
  for ours in edits {
    for theirs in edits {
      if ours is :keep and theirs is :keep { continue }
      if skips_a_name(size, ours, theirs) or skips_a_name(size, theirs, ours) { continue }
      if is_left_out(size, ours, theirs) or is_left_out(size, theirs, ours) { continue }
      wanted.add(Case { size, ours, theirs, is_ordered })
    }
  }

  found = cases_for(Options { ..single, min_items: size, max_items: size, is_ordered })
  expect Set.of(found).size == found.size and Set.of(found).has_all(wanted)

  // The only others are those same cases with sorted ids, where order doesn't matter.
  var shown = Set.of(wanted.keys().map(case => documents_of(case)))
  if not is_ordered {
    shown.extend(wanted.keys().flat_map(case => documents_with_sorted_ids(case)))
  }

  expect Set.of(found.map(case => documents_of(case))) == shown and found.size == shown.size
}

// The side that makes just this edit.
fn alone(made: SingleEdit) -> Edit {
  match made {
    :keep => :keep
    :insert(id, gap) => :insert(id, gap)
    :delete(id) => :delete(id)
    :change(id, version) => :change(id, version)
    :move(id, gap) => :move(id, gap)
    :swap(id) => :swap(id)
  }
}

// Lays out all the items of a case in each order that its insertions allow, and numbers them so.
fn documents_with_sorted_ids(case: Case) -> List<Documents> {
  [ours, theirs] = [case.ours, case.theirs].map(made => if made.kind() == :insert {
    alone(made.parts().0)
  } else {
    :keep
  }) else panic("there are two sides")

  Case { size: case.size, ours, theirs }.accepted()
    .map(layout => numbered_by(layout.map(item => item.id), documents_of(case)))
}

// Gives each item the position that its id has in the layout.
fn numbered_by(layout: [Size], documents: Documents) -> Documents {
  [base, ours, theirs] = [documents.0, documents.1, documents.2].map(items => items.map(item => {
    Item { ..item, id: layout.find(item.id) else panic("every item is laid out") }
  })) else panic("there are three documents")

  (base, ours, theirs)
}

test "by default, bases of 0 to 8 items are scripted, from the smallest up" {
  sizes = cases_for(Options {}).map(case => case.size)
  expect sizes.size == 193_884 and sizes.is_sorted() and Set.of(sizes).size == 9
}

fn has_two_edits(case: Case) -> Bool { case.ours is :two(_, _) or case.theirs is :two(_, _) }

test "two edits only add cases, and can be turned off" {
  is_ordered = each(true, false)
  without = cases_for(Options { ..single, is_ordered })
  expect without.size == if is_ordered { 16_659 } else { 6795 }
  expect cases_for(Options { is_ordered }).filter(case => not has_two_edits(case)) == without
}

fn cases_in_row(one: EditKind, other: EditKind) -> Int {
  cases_for(single)
    .count(case => Set.of([case.ours.kind(), case.theirs.kind()]) == Set.of([one, other]))
}

test cases_in_row {
  :insert, :insert => 1425
  :delete, :move   => 1848
}

fn sizes_with_two_edits(options: Options) -> List<Size> {
  Set.of(cases_for(options).filter(case => has_two_edits(case)).map(case => case.size)).keys()
}

test sizes_with_two_edits {
  Options {}                                => [0, 1, 2, 3, 4, 5, 6, 7, 8]
  Options { max_items_for_two_edits: 0 }    => [0, 2, 3, 4, 5, 6, 7, 8]
  Options { min_items: 1, max_items: 2 }    => [1, 2]
  Options { min_items: 6 }                  => [6, 7, 8]
  Options { max_items_for_two_edits: none } => []
}

// Every side that the README pairs with two edits, in each way that it can be written.
fn possible_sides(size: Size, is_ordered: Bool) -> List<Edit> {
  var singles = possible_edits(size, is_ordered)
    .filter(made => made is not :change(_, 0) | :insert_version(_, _, _))
  for gap in 0..=size { singles += [:insert(size + 2, gap), :insert(size + 3, gap)] }

  var sides = copy singles
  for one in singles {
    for other in singles {
      kinds = [one.kind(), other.kind()]
      is_pair = if kinds.has(:move) {
        kinds.has(:change)
      } else {
        not kinds.has(:keep) and one.item_id() != other.item_id()
      }

      if is_pair { sides.push(:two(one.parts().0, other.parts().0)) }
    }
  }

  sides
}

// What a side's document shows, with the neighbors of each item that it inserts or moves.
data Side { made: Edit, items: List<Item>, places: List<(Int, Int)> }

fn side_of(size: Size, made: Edit) -> Side {
  items = made.applied(size)
  places = [made.parts().0, made.parts().1].filter_map(part => {
    if part is :insert(id, _) | :move(id, _) { neighbors(size, items, id) } else { none }
  })

  Side { made, items, places }
}

// Whether the documents leave it open where one side's edit is, in a way that matters to the other.
fn is_unclear(size: Size, side: Side, other: Side) -> Bool {
  for part in [side.made.parts().0, side.made.parts().1] {
    :swap(first) = part else continue
    for made in [other.made.parts().0, other.made.parts().1] {
      if is_disturbed_swap(size, :swap(first), alone(made)) { return true }
    }

    if other.places.any(place => place.0 == first + 1 or place.1 == first) { return true }
  }

  // An insertion that's a side's only edit is tried against any replacement.
  if side.made.kind() == :insert or other.made.kind() == :insert { return false }
  side.places.any(one => other.places.any(two => one != two and one.0 < two.1 and two.0 < one.1))
}

// Whether new ids count up from the size, and a third version is only set against a second.
fn takes_the_first_names(size: Size, ours: [Item], theirs: [Item]) -> Bool {
  [(ours, theirs), (theirs, ours)].all(((side, other)) => side.all(item => {
    before = Item { id: max(item.id - 1, 0) }
    (item.id <= size or side.has(before) or other.has(before))
      and (item.version != 3 or other.has(Item { ..item, version: 2 }))
  }))
}

// Lays out all the items with each new one where it's put, and numbers them so, if that leaves both
// sides sorted. Items at one place go by their ids, and those are tried in every order.
fn sorted_documents(base: List<Item>, ours: Side, theirs: Side) -> List<Documents> {
  var places = Set.of(base.map(item => (2 * item.id + 1, item.id)))
  for part in [ours.made, theirs.made].flat_map(made => [made.parts().0, made.parts().1].list()) {
    if part is :insert(id, gap) { places.add((2 * gap, id)) }
  }

  layout = places.keys().sorted().map(place => place.1)
  documents = numbered_by(layout, (base, ours.items, theirs.items))
  is_sorted =
    [documents.0, documents.1, documents.2].all(items => items.map(item => item.id).is_sorted())
  if is_sorted and Set.of(layout).size == layout.size { [documents] } else { [] }
}

// The documents of each case with two edits that the README allows these sides to make.
fn documents_with_two_edits(size: Size, is_ordered: Bool, edits: [Edit]) -> Set<Documents> {
  base = Edit.keep.applied(size)
  sides = edits.map(made => side_of(size, made))
  var wanted = Set<Documents>()
  for ours in sides {
    for theirs in sides {
      if ours.made.kind() != :two_edits and theirs.made.kind() != :two_edits { continue }
      if not takes_the_first_names(size, ours.items, theirs.items) { continue }
      if is_ordered and (is_unclear(size, ours, theirs) or is_unclear(size, theirs, ours)) {
        continue
      }

      wanted.add((base, ours.items, theirs.items))
      if not is_ordered { wanted.extend(sorted_documents(base, ours, theirs)) }
    }
  }

  wanted
}

test "each size has every pair of sides with two edits, with or without an order" {
  set_time_limit(120s)
  (size, is_ordered) = (Size(each(0..=5)), each(true, false))
  wanted = documents_with_two_edits(size, is_ordered, possible_sides(size, is_ordered))
  found = cases_for(Options { min_items: size, max_items: size, is_ordered })
    .filter(case => has_two_edits(case))
  expect Set.of(found.map(case => documents_of(case))) == wanted and found.size == wanted.size
}

test "a larger base has one side with two edits, against every side of no or one edit" {
  set_time_limit(120s)
  (size, is_ordered) = (Size(each(2..=8)), each(true, false))
  ends = Edit.two(:change(0, 2), :change(size - 1, 2))
  sides = possible_sides(size, is_ordered).filter(side => side == ends or side is not :two(_, _))
  wanted = documents_with_two_edits(size, is_ordered, sides)
    .keys()
    .filter(documents => documents.1 != documents.2)  // That would be the side against itself.

  options = Options {
    min_items: size,
    max_items: size,
    is_ordered,
    max_items_for_two_edits: Size(each(0, size - 1)),
  }

  found = cases_for(options).filter(case => has_two_edits(case))
  expect Set.of(found.map(case => documents_of(case))) == Set.of(wanted)
    and found.size == wanted.size
}

import ./items { Item }

fn cases_for(options: Options) -> List<Case> {
  var found = List<Case>()
  each_case(options, case => found.push(case))
  found
}

test "an empty base has only insertions" {
  pairs = cases_for(Options { max_items: 0 }).map(case => (case.ours, case.theirs))
  expect pairs == [
    (:keep, :insert(0, 0)),
    (:insert(0, 0), :keep),
    (:insert(0, 0), :insert(0, 0)),
    (:insert(0, 0), :insert(1, 0)),
    (:insert(1, 0), :insert(0, 0)),
  ]
}

test "every pair of edits is scripted" {
  // Four items allow 5 insertions, 4 deletions, 8 changes and 6 moves, and a side may do nothing.
  // Each pair of insertions, and each upgrade that both sides make, has a rival on either side.
  // Each of the 3 swaps is paired with itself, and either way round with no edit, 2 insertions, 2
  // deletions and 8 changes. The middle one is also clear of the 2 moves from end to end.
  found = cases_for(Options { min_items: 4, max_items: 4 })
  expect found.size == 24 * 24 - 1 + 2 * (5 * 5 + 4) + 3 * (1 + 2 * 13) + 2 * 2
  expect found.has(Case { size: 4, ours: :change(1, 2), theirs: :change(1, 3) })
}

// Otherwise one answer would be right for one case and wrong for another.
test "no two cases show a merge the same three documents" {
  var seen = Set<(List<Item>, List<Item>, List<Item>)>()
  each_case(Options {}, case => {
    documents = (case.base_items(), case.our_items(), case.their_items())
    expect not seen.has(documents)
    seen.add(documents)
  })

  expect seen.size > 10_000
}

// Every edit of a base, as the README words it, with both of the new items and contents it may use.
fn possible_edits(size: Size, is_ordered: Bool) -> List<Edit> {
  var edits: List<Edit> = [:keep]
  for gap in 0..=size { edits += [:insert(size, gap), :insert(size + 1, gap)] }
  for id in 0..size {
    edits += [:delete(id), :change(id, 0), :change(id, 2), :change(id, 3)]
    for gap in 0..=size {
      items_passed = if gap > id { gap - id - 1 } else { id - gap }
      if is_ordered and items_passed >= 2 { edits.push(:move(id, gap)) }
    }

    if is_ordered and id + 1 < size { edits.push(:swap(id)) }
  }

  edits
}

// Whether this edit uses the second new item or content, though the other hasn't taken the first.
fn skips_a_name(size: Size, made: Edit, other: Edit) -> Bool {
  match made {
    :insert(id, _) => id > size and not (other is :insert(other_id, _) and other_id == size)
    :change(id, 3) => other != :change(id, 2)
    else => false
  }
}

// Whether this is a swap that the README doesn't pair with the other edit.
fn is_disturbed_swap(size: Size, made: Edit, other: Edit) -> Bool {
  :swap(first) = made else return false
  pair = [Item { id: first }, Item { id: first + 1 }]
  match other {
    :keep | :change(_, _) => false
    :two(_, _) => panic("these are single edits")
    :delete(id) => pair.has(Item { id })
    :swap(id) => other != made and min(id, first) + 2 >= max(id, first)
    :insert(id, _) | :move(id, _) => {
      // It's put just before, between or just after them if it's next to either.
      items = other.applied(size)
      at = items.find(Item { id }) else panic("the item is put somewhere")
      items[max(at - 1, 0)..].first_items(if at == 0 { 2 } else { 3 }).any(item => pair.has(item))
    }
  }
}

test "each size has every pair of edits just once, with or without an order" {
  (size, is_ordered) = (Size(each(0..=8)), each(true, false))
  edits = possible_edits(size, is_ordered)
  var wanted = Set<Case>()
  for ours in edits {
    for theirs in edits {
      if ours is :keep and theirs is :keep { continue }
      if skips_a_name(size, ours, theirs) or skips_a_name(size, theirs, ours) { continue }
      if is_disturbed_swap(size, ours, theirs) or is_disturbed_swap(size, theirs, ours) { continue }
      wanted.add(Case { size, ours, theirs, is_ordered })
    }
  }

  found = cases_for(Options { min_items: size, max_items: size, is_ordered })
  expect Set.of(found).size == found.size and Set.of(found).has_all(wanted)

  // The only others are those same cases with sorted ids, where order doesn't matter.
  var shown = Set.of(wanted.keys().map(case => documents_of(case)))
  if not is_ordered {
    shown.extend(wanted.keys().flat_map(case => documents_with_sorted_ids(case)))
  }

  expect Set.of(found.map(case => documents_of(case))) == shown and found.size == shown.size
}

fn documents_of(case: Case) -> List<List<Item>> {
  [case.base_items(), case.our_items(), case.their_items()]
}

// Lays out all the items of a case in each order that its insertions allow, and numbers them so.
fn documents_with_sorted_ids(case: Case) -> List<List<List<Item>>> {
  [ours, theirs] = [case.ours, case.theirs].map(made => if made is :insert(_, _) {
    made
  } else {
    :keep
  }) else panic("there are two sides")

  Case { size: case.size, ours, theirs }.accepted().map(layout => {
    documents_of(case).map(items => items.map(item => {
      Item { ..item, id: layout.find(Item { id: item.id }) else panic("every item is laid out") }
    }))
  })
}

test "by default, bases of 0 to 8 items are scripted, from the smallest up" {
  sizes = cases_for(Options {}).map(case => case.size)
  expect sizes.size == 15_977 and sizes.is_sorted() and Set.of(sizes).size == 9
}

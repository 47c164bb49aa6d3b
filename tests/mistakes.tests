// A mistake in the builder or the reader has to stop the run, and never count against the merge.

import mergeintent { Item, Options, Unreadable, grade, grade_text }

type Mistake = forgets_versions | shifts_ids | drops_last | repeats_last | overwrites_last

fn spoiled(items: [Item], mistake: Mistake) -> List<Item> {
  last = items.last() else return []
  rest = items[..items.size - 1]
  match mistake {
    :forgets_versions => items.map(item => Item { id: item.id })
    :shifts_ids => items.map(item => Item { ..item, id: item.id + 1 })
    :drops_last => copy rest
    :repeats_last => items + [last]
    :overwrites_last => rest + [items[0]]
  }
}

test "a reader's or a builder's mistake stops the run, whether or not order matters" {
  (mistake, is_in_reader) = (each(Mistake.all), each(true, false))
  expect grade(
    items => if is_in_reader { copy items } else { spoiled(items, mistake) },
    list => some(if is_in_reader { spoiled(list, mistake) } else { copy list }),
    (_, _, _) => none,
    Options { max_items: 2, is_ordered: each(true, false) },
  ) fails Unreadable { .. }
}

test "a builder that forgets versions is stopped before the merge sees a change" {
  is_ordered = each(true, false)
  var merges = 0
  expect grade_text(
    items => items.map(item => "{item.name()}1\n").join(""),
    (_, _, _) => {
      merges += 1
      none
    },
    Options { min_items: 1, max_items: 1, is_ordered },
  ) fails Unreadable {
    built_from: [Item { id: 0, version: 2 }],
    read_back: some([Item { id: 0, version: 1 }]),
  }

  // Only two insertions and a deletion are scripted before the change. Without an order, the first
  // insertion is also tried with an id that sorts first.
  expect merges == if is_ordered { 3 } else { 4 }
}

// Keeps whatever either side added, unless that's two versions of one item. This is right for one
// edit a side of an empty base.
fn union(_base: List<Item>, ours: List<Item>, theirs: List<Item>) -> List<Item>? {
  if ours.any(one => theirs.any(other => one.id == other.id and one != other)) { return none }
  ours + theirs.filter(item => not ours.has(item))
}

test "a reader's mistake that only a right merge would show isn't blamed on it" {
  // No base or side has two items here, but the merge of two insertions does.
  options = Options { max_items: 0, is_ordered: each(true, false), max_items_for_two_edits: none }
  both = [Item { id: 0 }, Item { id: 1 }].list()
  expect grade(items => copy items, list => some(copy list), union, options).total.damaged == 0
  expect grade(
    items => copy items,
    list => some(copy list.first_items(1)),
    union,
    options,
  ) fails Unreadable { built_from: (both), .. }
  expect grade(
    items => copy items,
    list => if list.size > 1 { none } else { copy list },
    union,
    options,
  ) fails Unreadable { read_back: none, .. }
}

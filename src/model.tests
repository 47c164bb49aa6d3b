// Compares the judge with a model that's written from the spec. The model knows nothing of gaps or
// slots. It looks at the three documents, and at which item each side touched and how.

import ./cases { Case }
import ./edits { Edit }
import ./items { Item }
import ./script { Options, each_case }
import ./tallies { Harm, harms_in }
import ./verdicts { judge }

// The model takes a swap to be a move of one of its items, and the judge has to agree either way.
type Mover = first | second

fn touched(made: Edit, mover: Mover = :first) -> Size? {
  match made {
    :keep => none
    :two(_, _) => panic("this model is of single edits")
    :insert(id, _) | :delete(id) | :change(id, _) | :move(id, _) => id
    :swap(id) => if mover is :first { id } else { id + 1 }
  }
}

fn is_contradiction(case: Case) -> Bool {
  kinds = [case.ours.kind(), case.theirs.kind()]
  touched(case.ours) == touched(case.theirs)
    and case.our_items() != case.their_items()
    and not (kinds.has(:change) and kinds.has(:move))
}

// What both sides kept, and what either side added.
fn wanted_items(case: Case) -> Set<Item> {
  (base, ours, theirs) = (case.base_items(), case.our_items(), case.their_items())
  Set.of(
    (ours + theirs).filter(item => not base.has(item) or (ours.has(item) and theirs.has(item)))
  )
}

// Whether the merge keeps one side's order, apart from an item that only the other side moved.
fn keeps_order(merged: [Item], side: [Item], own: Edit, other: Edit, mover: Mover) -> Bool {
  exempt = if other.kind() == :move and other != own { touched(other, mover) } else { none }
  side_ids = side.map(item => item.id).filter(id => some(id) != exempt)
  merged_ids = merged.map(item => item.id)
  side_ids.filter(id => merged_ids.has(id)) == merged_ids.filter(id => side_ids.has(id))
}

fn is_right(case: Case, merged: [Item]) -> Bool {
  wanted = wanted_items(case)
  if is_contradiction(case) or merged.size != wanted.size or Set.of(merged) != wanted {
    return false
  }

  keeps_both = Mover.all.map(mover => {
    keeps_order(merged, case.our_items(), case.ours, case.theirs, mover)
      and keeps_order(merged, case.their_items(), case.theirs, case.ours, mover)
  })

  expect keeps_both[0] == keeps_both[1]
  keeps_both[0]
}

fn permutations(items: [Item]) -> List<List<Item>> {
  var found: List<List<Item>> = [[]]
  for item in items {
    var longer = List<List<Item>>()
    for order in found {
      for at in 0..=order.size { longer.push(order[..at] + [item] + order[at..]) }
    }

    found = longer
  }

  found
}

test "the model and the judge accept the same orders" {
  set_time_limit(120s)
  each_case(Options { max_items_for_two_edits: none, max_items: 4 }, case => {
    var right = Set<List<Item>>()
    for merged in permutations(wanted_items(case).keys()) {
      expect (judge(case, :clean(merged)) == :correct) == is_right(case, merged)
      if is_right(case, merged) { right.add(merged) }
    }

    expect Set.of(case.accepted()) == right
    expect right.is_empty() == is_contradiction(case)
  })
}

test "the model and the judge agree on larger documents" {
  set_time_limit(120s)
  each_case(Options { min_items: 7, max_items: 7 }, case => {
    expect judge(case, :conflict) == if is_contradiction(case) { :correct } else { :cautious }
    expect case.accepted().is_empty() == is_contradiction(case)
    for merged in case.accepted() + [case.base_items(), case.our_items(), case.their_items()] {
      expect (judge(case, :clean(merged)) == :correct) == is_right(case, merged)
    }

    expect case.accepted().all(merged => is_right(case, merged))
  })
}

test "a right merge is spoiled by dropping or adding any one item" {
  each_case(Options { max_items_for_two_edits: none, max_items: 4 }, case => {
    known = Set.of(case.base_items() + case.our_items() + case.their_items() + [Item { id: 99 }])
    for merged in case.accepted() {
      for at, item in merged {
        expect judge(case, :clean(merged[..at] + merged[at + 1..])) == :damaged([:lost(item)])
      }

      for item in known {
        for at in 0..=merged.size {
          expect judge(case, :clean(merged[..at] + [item] + merged[at..])) is :damaged([_])
        }
      }
    }
  })
}

// The columns for an item that's added to a right merge, going only by the documents that have it.
fn harms_of_adding(case: Case, item: Item) -> List<Harm> {
  if case.base_items().has(item) and not wanted_items(case).has(item) {
    [:resurrected]
  } else {
    [:corrupted]
  }
}

test "each slip in a right merge is counted in its own column, and in no other" {
  each_case(
    Options { max_items_for_two_edits: none, max_items: 4, is_ordered: each(true, false) },
    case => {
      for merged in case.accepted() {
        for id in 0..case.size + 3 {
          for version in 0..=3 {
            item = Item { id, version }
            expect harms_in(judge(case, :clean(merged + [item]))) == harms_of_adding(case, item)
          }
        }

        for at in 0..merged.size {
          expect harms_in(judge(case, :clean(merged[..at] + merged[at + 1..]))) == [:lost_work]
        }
      }
    },
  )
}

test "wrong order is misordered, unless it's a move that wasn't made" {
  set_time_limit(120s)
  each_case(Options { max_items_for_two_edits: none, max_items: 4 }, case => {
    if is_contradiction(case) { return }
    movers =
      [case.ours, case.theirs].filter(made => made is :move(_, _)).filter_map(made => touched(made))
    for merged in permutations(wanted_items(case).keys()) {
      if is_right(case, merged) { continue }
      harms = harms_in(judge(case, :clean(merged)))
      is_move_dropped = movers.any(mover => is_in_old_place(case, merged, mover, movers))
        or [case.ours, case.theirs].any(made => is_unmade_swap(merged, made))
      expect harms == [:misordered] or harms == [:lost_work] or harms == [:lost_work, :misordered]
      expect harms.has(:lost_work) == is_move_dropped
    }
  })
}

// Whether the same items are before this one as in the base, of those that nobody moved.
fn is_in_old_place(case: Case, merged: [Item], id: Size, movers: [Size]) -> Bool {
  ids = merged
    .map(item => item.id)
    .filter(other => other == id or (other < case.size and not movers.has(other)))
  at = ids.find(id) else panic("a moved item is wanted")
  Set.of(ids[..at]) == Set.of(ids.filter(other => other < id))
}

fn is_unmade_swap(merged: [Item], made: Edit) -> Bool {
  :swap(first) = made else return false
  merged.map(item => item.id).filter(id => first <= id <= first + 1).is_sorted()
}

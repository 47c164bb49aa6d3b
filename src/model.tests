// Compares the judge with a model that's written from the spec. The model knows nothing of gaps or
// slots. It looks at the three documents, and at which item each side moved.

import ./cases { Case }
import ./edits { Edit, SingleEdit }
import ./helpers { neighbors }
import ./items { Item }
import ./script { Options, each_case }
import ./tallies { Harm, harms_in }
import ./verdicts { judge }

// The model takes a swap to be a move of one of its items, and the judge has to agree either way.
type Mover = first | second

data Side { made: Edit, items: List<Item> }

fn sides(case: Case) -> (Side, Side) {
  (
    Side { made: case.ours, items: case.our_items() },
    Side { made: case.theirs, items: case.their_items() },
  )
}

fn Side.item(self, id: Size) -> Item? { @items.first_where(item => item.id == id) }

fn Side.moved(self, mover: Mover) -> Size? {
  match @made.parts() {
    (:move(id, _), _) | (_, :move(id, _)) => id
    (:swap(id), _) | (_, :swap(id)) => if mover is :first { id } else { id + 1 }
    else => none
  }
}

// The ids of the items that a side inserts or moves, in its order, if the document has an order.
fn Side.placed(self, case: Case, mover: Mover = :first) -> List<Size> {
  @items
    .map(item => item.id)
    .filter(id => case.is_ordered and (id >= case.size or @moved(mover) == id))
}

fn Side.place(self, case: Case, id: Size) -> (Int, Int) { neighbors(case.size, @items, id) }

fn is_contradiction(case: Case) -> Bool {
  (ours, theirs) = sides(case)
  for item in case.base_items() {
    (mine, yours) = (ours.item(item.id), theirs.item(item.id))
    if mine != item and yours != item and mine != yours { return true }

    // If one of two swapped items is deleted, it's the other that moved.
    is_moved = [ours, theirs].any(side => Mover.all.all(mover => side.moved(mover) == item.id))
    if is_moved and (mine is none or yours is none) { return true }
  }

  base_ids = case.base_items().map(item => item.id)
  added = ours.items.filter(item => not base_ids.has(item.id))
  if added.any(item => theirs.item(item.id) is some(other) and other != item) { return true }

  (our_ids, their_ids) = (ours.placed(case), theirs.placed(case))
  shared = our_ids.filter(id => their_ids.has(id))
  shared != their_ids.filter(id => our_ids.has(id))
    or shared.any(id => not overlap(ours.place(case, id), theirs.place(case, id)))
}

// A replacement's place covers those just before and just after its old item.
fn overlap(one: (Int, Int), other: (Int, Int)) -> Bool { one.0 < other.1 and other.0 < one.1 }

// What both sides kept, and what either side added.
fn wanted_items(case: Case) -> Set<Item> {
  (base, ours, theirs) = (case.base_items(), case.our_items(), case.their_items())
  Set.of(
    (ours + theirs).filter(item => not base.has(item) or (ours.has(item) and theirs.has(item)))
  )
}

// Whether the merge keeps one side's order, apart from an item that only the other side moved.
fn keeps_order(merged: [Size], side: Side, other: Side, mover: Mover) -> Bool {
  exempt = if other.moved(mover) != side.moved(mover) { other.moved(mover) } else { none }
  side_ids = side.items.map(item => item.id).filter(id => some(id) != exempt)
  side_ids.filter(id => merged.has(id)) == merged.filter(id => side_ids.has(id))
}

// Whether what one side puts at a place comes before what the other puts at a later one.
fn keeps_places(case: Case, merged: [Size], side: Side, other: Side, mover: Mover) -> Bool {
  side.placed(case, mover).all(one => other.placed(case, mover).all(two => {
    side.place(case, one).1 > other.place(case, two).0
      or position(merged, one) < position(merged, two)
  }))
}

fn keeps_block(case: Case, merged: [Size], side: Side, other: Side) -> Bool {
  [first, second] = side.placed(case) else return true
  side.place(case, first) != side.place(case, second)
    or other.item(first) is not none
    or other.item(second) is not none
    or position(merged, second) == position(merged, first) + 1
}

fn position(ids: [Size], id: Size) -> Size { ids.find(id) else panic("the item is wanted") }

fn is_right(case: Case, merged: [Item]) -> Bool {
  wanted = wanted_items(case)
  if is_contradiction(case) or merged.size != wanted.size or Set.of(merged) != wanted {
    return false
  }

  (ours, theirs) = sides(case)
  ids = merged.map(item => item.id)
  keeps_both = Mover.all.map(mover => [(ours, theirs), (theirs, ours)].all(((side, other)) => {
    keeps_order(ids, side, other, mover)
      and keeps_places(case, ids, side, other, mover)
      and keeps_block(case, ids, side, other)
  }))

  expect keeps_both[0] == keeps_both[1]
  keeps_both[0]
}

fn permutations(items: [Item]) -> List<List<Item>> {
  var found: List<List<Item>> = [[]]
  for item in items {
    var longer = List<List<Item>>()
    for order in found {
      for at in 0..=order.size { longer.push(order[..at] + [item] + order[at..]) }
    }

    found = longer
  }

  found
}

const small = Options { max_items: 4, max_items_for_two_edits: 1 }

test "the model and the judge accept the same orders" {
  set_time_limit(120s)
  each_case(small, case => {
    var right = Set<List<Item>>()
    for merged in permutations(wanted_items(case).keys()) {
      is_right_merge = is_right(case, merged)
      expect (judge(case, :clean(merged)) == :correct) == is_right_merge
      if is_right_merge { right.add(merged) }
    }

    expect Set.of(case.accepted()) == right
    expect right.is_empty() == is_contradiction(case)
  })
}

test "the model and the judge agree on larger documents" {
  set_time_limit(120s)
  each_case(Options { min_items: 7, max_items: 7 }, case => {
    expect judge(case, :conflict) == if is_contradiction(case) { :correct } else { :cautious }
    expect case.accepted().is_empty() == is_contradiction(case)
    for merged in case.accepted() + [case.base_items(), case.our_items(), case.their_items()] {
      expect (judge(case, :clean(merged)) == :correct) == is_right(case, merged)
    }

    expect case.accepted().all(merged => is_right(case, merged))
  })
}

// Each list that moving one item makes of this one, which is among them.
fn with_one_moved(items: [Item]) -> List<List<Item>> {
  var found = Set<List<Item>>()
  for from, item in items {
    rest = items[..from] + items[from + 1..]
    for to in 0..items.size { found.add(rest[..to] + [item] + rest[to..]) }
  }

  found.keys()
}

test "the model and the judge agree on every case with two edits" {
  set_time_limit(300s)
  size = Size(each(0..=5))
  each_case(Options { min_items: size, max_items: size }, case => {
    accepted = case.accepted()
    expect accepted.is_empty() == is_contradiction(case)
    expect accepted.all(
      merged => is_right(case, merged) and judge(case, :clean(merged)) == :correct
    )
    expect accepted == Case { ..case, ours: case.theirs, theirs: case.ours }.accepted()
  })
}

test "a right merge of two edits with one item moved is judged as the model judges it" {
  set_time_limit(300s)
  size = Size(each(2..=3))
  each_case(Options { min_items: size, max_items: size }, case => {
    accepted = case.accepted()
    for merged in with_one_moved(accepted.first() else []) {
      expect is_right(case, merged) == accepted.has(merged)
      if accepted.has(merged) { continue }
      expect_disorder(case, merged)
    }
  })
}

test "the model and the judge find the same contradictions where order doesn't matter" {
  set_time_limit(120s)
  each_case(Options { is_ordered: false }, case => {
    expect case.accepted().map(items => Set.of(items))
      == if is_contradiction(case) { [] } else { [wanted_items(case)].list() }
  })
}

test "a right merge is spoiled by dropping or adding any one item" {
  each_case(small, case => {
    known = Set.of(case.base_items() + case.our_items() + case.their_items() + [Item { id: 99 }])
    for merged in case.accepted() {
      for at, item in merged {
        expect judge(case, :clean(merged[..at] + merged[at + 1..])) == :damaged([:lost(item)])
      }

      for item in known {
        for at in 0..=merged.size {
          expect judge(case, :clean(merged[..at] + [item] + merged[at..])) is :damaged([_])
        }
      }
    }
  })
}

// The columns for an item that's added to a right merge, going only by the documents that have it.
fn harms_of_adding(case: Case, item: Item) -> List<Harm> {
  if case.base_items().has(item) and not wanted_items(case).has(item) {
    [:resurrected]
  } else {
    [:corrupted]
  }
}

test "each slip in a right merge is counted in its own column, and in no other" {
  each_case(Options { ..small, is_ordered: each(true, false) }, case => {
    for merged in case.accepted() {
      for id in 0..case.size + 5 {
        for version in 0..=3 {
          item = Item { id, version }
          expect harms_in(judge(case, :clean(merged + [item]))) == harms_of_adding(case, item)
        }
      }

      for at in 0..merged.size {
        expect harms_in(judge(case, :clean(merged[..at] + merged[at + 1..]))) == [:lost_work]
      }
    }
  })
}

test "wrong order is misordered, unless it's a move that wasn't made" {
  set_time_limit(120s)
  each_case(small, case => {
    if is_contradiction(case) { return }
    for merged in permutations(wanted_items(case).keys()) {
      if not is_right(case, merged) { expect_disorder(case, merged) }
    }
  })
}

fn expect_disorder(case: Case, merged: [Item]) {
  edits = [case.ours.parts().0, case.ours.parts().1, case.theirs.parts().0, case.theirs.parts().1]
  movers = edits.filter_map(made => if made is :move(id, _) { id } else { none })
  harms = harms_in(judge(case, :clean(merged)))

  // If all that a move passes is deleted, the item's old place is the right one.
  is_move_dropped = edits.any(made => is_unmade_swap(merged, made)) or movers.any(mover => {
    is_in_old_place(case, merged, mover, movers)
      and not is_in_old_place(case, case.accepted()[0], mover, movers)
  })

  expect harms == [:misordered] or harms == [:lost_work] or harms == [:lost_work, :misordered]
  expect harms.has(:lost_work) == is_move_dropped
}

// Whether the same items are before this one as in the base, of those that nobody moved.
fn is_in_old_place(case: Case, merged: [Item], id: Size, movers: [Size]) -> Bool {
  ids = merged
    .map(item => item.id)
    .filter(other => other == id or (other < case.size and not movers.has(other)))
  at = ids.find(id) else panic("a moved item is wanted")
  Set.of(ids[..at]) == Set.of(ids.filter(other => other < id))
}

fn is_unmade_swap(merged: [Item], made: SingleEdit) -> Bool {
  :swap(first) = made else return false
  merged.map(item => item.id).filter(id => first <= id <= first + 1) == [first, first + 1]
}

// Judges a merge's answer to one case.

import ./cases { Case }
import ./items { Item, items_text, letters_for }

// What a merge returned. A clean result is `:garbled` if it can't be read as a list of items.
pub type Answer = conflict | clean(List<Item>) | garbled

pub Answer is Shown {
  fn text(self) -> Text {
    match self {
      :conflict => "a conflict"
      :garbled => "garbled"
      :clean(items) => items_text(items)
    }
  }
}

pub type Verdict =
  // A clean merge that holds every edit, or a conflict over edits that contradict each other.
  | correct
  // A conflict over edits that could have been combined. It costs someone's time, but loses
  // nothing.
  | cautious
  // A clean merge that's wrong, with each thing that's wrong with it.
  | damaged(List<Damage>)

pub Verdict is Shown {
  fn text(self) -> Text {
    :damaged(found) = self else return @title()
    "{@title()}: {found.map(damage => "{damage}").join("; ")}"
  }
}

internal fn Verdict.title(self) -> Str {
  match self {
    :correct => "Correct"
    :cautious => "Cautious conflict"
    :damaged(_) => "Silent damage"
  }
}

pub type Damage =
  | missed_conflict
  | lost(Item)
  | lost_move(Item)
  // These two are still in the base's order.
  | lost_swap(first: Item, second: Item)
  | resurrected(Item)
  | duplicated(Item)
  | misordered(first: Item, second: Item)
  // This item is between the two that the other side inserted together.
  | split_block(item: Item, first: Item, second: Item)
  | invented(Item)
  | garbled

pub Damage is Shown {
  fn text(self) -> Text {
    match self {
      :missed_conflict => "contradictory edits were merged without a conflict"
      :lost(item) => "{item} is missing"
      :lost_move(item) => "{letters_for(item.id)} is back where it was before the move"
      :lost_swap(first, second) =>
        "{letters_for(first.id)} and {letters_for(second.id)} are back in their old order"
      :resurrected(item) => "{item} was removed, but is back"
      :duplicated(item) => "{item} appears more than once"
      :misordered(first, second) => "{first} should come before {second}"
      :split_block(item, first, second) => "{item} is inside the block {first} {second}"
      :invented(item) => "{item} is in none of the three documents"
      :garbled => "the result isn't a well-formed document"
    }
  }
}

pub fn judge(case: Case, answer: Answer) -> Verdict {
  claim if answer is :clean(merged) {
    (result is :correct) == (not case.is_contradictory() and is_faithful(case, merged))
  }

  // Damage is always named, what's named is so, and nothing that's wrong goes unnamed.
  claim result != :damaged([])
  claim if answer is :clean(merged) and not case.is_contradictory() and result is :damaged(found) {
    (every damage in found { is_true_of(case, merged, damage) })
      and names_missing_items(case, merged, found)
      and names_extra_items(case, merged, found)
      and names_broken_order(case, merged, found)
      and names_split_blocks(case, merged, found)
  }

  if case.is_contradictory() {
    return if answer is :conflict { :correct } else { :damaged([:missed_conflict]) }
  }

  match answer {
    :conflict => :cautious
    :garbled => :damaged([:garbled])
    :clean(merged) => {
      damage = missing_items(case, merged)
        + extra_items(case, merged)
        + broken_order(case, merged)
        + split_blocks(case, merged)
      if damage.is_empty() { :correct } else { :damaged(damage) }
    }
  }
}

fn missing_items(case: Case, merged: [Item]) -> List<Damage> {
  claim result.is_empty() == lacks_nothing(case, merged)
  claim every damage in result { is_true_of(case, merged, damage) }
  claim names_missing_items(case, merged, result)

  case.survivors().filter(item => not merged.has(item)).map(item => Damage.lost(item))
}

fn extra_items(case: Case, merged: [Item]) -> List<Damage> {
  claim result.is_empty() == adds_nothing(case, merged)
  claim every damage in result { is_true_of(case, merged, damage) }
  claim names_extra_items(case, merged, result)

  var found = List<Damage>()
  for at, item in merged {
    if not case.survives(item) {
      found.push_unique(if case.is_original(item) { :resurrected(item) } else { :invented(item) })
    } else if merged[..at].has(item) {
      found.push_unique(:duplicated(item))
    }
  }

  found
}

fn broken_order(case: Case, merged: [Item]) -> List<Damage> {
  claim if adds_nothing(case, merged) { result.is_empty() == is_in_order(case, merged) }
  claim every damage in result { is_true_of(case, merged, damage) }
  claim names_broken_order(case, merged, result)

  pairs = reversed_pairs(case, merged)
  found = pairs.map(((first, second)) => order_damage(case, merged, first, second))
  prove every at, pair in pairs { names_pair(case, merged, found, pair.0, pair.1) } by {
    prove found.has(found[at])
  }

  prove names_broken_order(case, merged, found)

  // A move that wasn't made reverses several pairs, and is only reported once.
  without_repeats(found)
}

fn without_repeats(found: [Damage]) -> List<Damage> {
  claim every damage: Damage { result.has(damage) == found.has(damage) }

  Set.of(found).keys()
}

// Lists the pairs of items that are the wrong way round, each in its right order. An item that's
// repeated is only on the wrong side of another if all of its copies are.
fn reversed_pairs(case: Case, merged: [Item]) -> List<(Item, Item)> {
  claim every pair in result { is_reversed(case, merged, pair.0, pair.1) }
  claim every first: Item {
    every second: Item {
      if is_reversed(case, merged, first, second) { result.has((first, second)) }
    }
  }

  if not case.is_ordered { return [] }

  is_last_copy = List.filled_by(merged.size, at => not merged[at + 1..].has(merged[at]))
  var pairs = List<(Item, Item)>()
  for at, later in merged {
    if merged[..at].has(later) { continue }
    for earlier_at, earlier in merged[..at] {
      invariant every first in merged[..at] {
        every second: Item {
          if is_reversed(case, merged, first, second) { pairs.has((first, second)) }
        }
      }

      invariant every second: Item {
        if is_reversed(case, merged, later, second) and not merged[earlier_at..].has(second) {
          pairs.has((later, second))
        }
      }

      if is_last_copy[earlier_at] and case.must_precede(later, earlier) {
        pairs.push((later, earlier))
      }
    }
  }

  pairs
}

// Says why second came before first. A move that wasn't made is lost work, and not just disorder.
fn order_damage(case: Case, merged: [Item], first: Item, second: Item) -> Damage {
  if case.swaps(second.id, first.id) { return :lost_swap(second, first) }
  if is_unmoved(case, merged, first) { return :lost_move(first) }
  if is_unmoved(case, merged, second) { return :lost_move(second) }
  :misordered(first, second)
}

// Whether an item that should have moved is still in its old place among those that shouldn't have.
fn is_unmoved(case: Case, merged: [Item], item: Item) -> Bool {
  claim result == is_in_old_place(case, merged, item)

  if not case.moves(item.id) { return false }
  for at, found in merged {
    if found != item { continue }
    if merged[..at].any(other => case.stays(other) and other.id > item.id) { return false }
    if merged[at..].any(other => case.stays(other) and other.id < item.id) { return false }
  }

  true
}

fn split_blocks(case: Case, merged: [Item]) -> List<Damage> {
  claim result.is_empty() == keeps_blocks(case, merged)
  claim every damage in result { is_true_of(case, merged, damage) }
  claim names_split_blocks(case, merged, result)

  items_inside(case, merged, case.ours.block()) + items_inside(case, merged, case.theirs.block())
}

fn items_inside(case: Case, merged: [Item], block: (Size, Size)?) -> List<Damage> {
  claim every damage in result {
    damage is :split_block(item, first, second) and is_inside(case, merged, item, first, second)
  }

  claim every item: Item {
    every first: Item {
      every second: Item {
        if block == (first.id, second.id) and is_inside(case, merged, item, first, second) {
          result.has(:split_block(item, first, second))
        }
      }
    }
  }

  ids = block else return []
  (first, second) = (Item { id: ids.0 }, Item { id: ids.1 })
  inside = merged.filter(
    item => case.must_stay_outside(item, first, second)
      and comes_first(merged, first, item)
      and comes_first(merged, item, second)
  )
  prove every item: Item {
    if is_inside(case, merged, item, first, second) { inside.has(item) }
  }

  without_repeats(inside.map(item => Damage.split_block(item, first, second)))
}

// Whether both items are there, with each copy of first before each copy of second.
fn comes_first(merged: [Item], first: Item, second: Item) -> Bool {
  claim if first != second { result == is_wholly_before(merged, first, second) }

  merged.find_last_where(item => item == first) is some(last)
    and merged.find(second) is some(at)
    and last < at
}

// What the judge asks of a clean merge. proved.stet derives the spec's rules from it.
pub spec fn is_faithful(case: Case, merged: [Item]) -> Bool {
  lacks_nothing(case, merged)
    and adds_nothing(case, merged)
    and is_in_order(case, merged)
    and keeps_blocks(case, merged)
}

spec fn lacks_nothing(case: Case, merged: [Item]) -> Bool {
  every item: Item {
    if case.survives(item) { merged.has(item) }
  }
}

spec fn adds_nothing(case: Case, merged: [Item]) -> Bool {
  every at, item in merged {
    case.survives(item) and every i in 0..at { merged[i] != item }
  }
}

pub spec fn is_in_order(case: Case, merged: [Item]) -> Bool {
  every at, later in merged {
    every i in 0..at { not case.must_precede(later, merged[i]) }
  }
}

pub spec fn keeps_blocks(case: Case, merged: [Item]) -> Bool {
  every item: Item {
    every first: Item {
      every second: Item { not is_inside(case, merged, item, first, second) }
    }
  }
}

// What each kind of damage says of a clean merge, when the edits don't contradict each other.
spec fn is_true_of(case: Case, merged: [Item], damage: Damage) -> Bool {
  match damage {
    :lost(item) => case.survives(item) and not merged.has(item)
    :lost_move(item) => case.survives(item)
      and merged.has(item)
      and is_in_old_place(case, merged, item)
      and any other in merged {
        is_reversed(case, merged, item, other) or is_reversed(case, merged, other, item)
      }
    :lost_swap(first, second) =>
      case.swaps(first.id, second.id) and is_reversed(case, merged, second, first)
    :resurrected(item) => merged.has(item) and not case.survives(item) and case.is_original(item)
    :invented(item) => merged.has(item) and not case.survives(item) and not case.is_original(item)
    :duplicated(item) => case.survives(item)
      and any at, other in merged { other == item and merged[..at].has(item) }
    :misordered(first, second) =>
      is_reversed(case, merged, first, second) and not case.swaps(second.id, first.id)
    :split_block(item, first, second) => is_inside(case, merged, item, first, second)
    :missed_conflict | :garbled => false
  }
}

// Each copy of second is before each copy of first, though it should be after.
pub spec fn is_reversed(case: Case, merged: [Item], first: Item, second: Item) -> Bool {
  case.must_precede(first, second) and is_wholly_before(merged, second, first)
}

// Each copy of the item is inside a block that it should be outside.
pub spec fn is_inside(case: Case, merged: [Item], item: Item, first: Item, second: Item) -> Bool {
  case.must_stay_outside(item, first, second)
    and is_wholly_before(merged, first, item)
    and is_wholly_before(merged, item, second)
}

pub spec fn is_wholly_before(merged: [Item], first: Item, second: Item) -> Bool {
  merged.has(first) and merged.has(second) and every at, item in merged {
    every i in 0..at { not (merged[i] == second and item == first) }
  }
}

pub spec fn is_in_old_place(case: Case, merged: [Item], item: Item) -> Bool {
  case.moves(item.id) and every at, found in merged {
    every other_at, other in merged {
      if found == item and case.stays(other) { (other_at < at) == (other.id < item.id) }
    }
  }
}

spec fn names_missing_items(case: Case, merged: [Item], found: [Damage]) -> Bool {
  every item: Item {
    if case.survives(item) and not merged.has(item) { found.has(:lost(item)) }
  }
}

spec fn names_extra_items(case: Case, merged: [Item], found: [Damage]) -> Bool {
  every at, item in merged {
    if not case.survives(item) {
      found.has(if case.is_original(item) { :resurrected(item) } else { :invented(item) })
    } else {
      not merged[..at].has(item) or found.has(:duplicated(item))
    }
  }
}

spec fn names_broken_order(case: Case, merged: [Item], found: [Damage]) -> Bool {
  every first: Item {
    every second: Item {
      if is_reversed(case, merged, first, second) { names_pair(case, merged, found, first, second) }
    }
  }
}

spec fn names_split_blocks(case: Case, merged: [Item], found: [Damage]) -> Bool {
  every item: Item {
    every first: Item {
      every second: Item {
        if is_inside(case, merged, item, first, second) {
          found.has(:split_block(item, first, second))
        }
      }
    }
  }
}

spec fn names_pair(case: Case, merged: [Item], found: [Damage], first: Item, second: Item) -> Bool {
  if case.swaps(second.id, first.id) { return found.has(:lost_swap(second, first)) }
  if is_in_old_place(case, merged, first) { return found.has(:lost_move(first)) }
  if is_in_old_place(case, merged, second) { return found.has(:lost_move(second)) }
  found.has(:misordered(first, second))
}

// These let the laws name what's internal to this folder.
pub spec fn must_precede(case: Case, first: Item, second: Item) -> Bool {
  case.must_precede(first, second)
}

pub spec fn must_stay_outside(case: Case, item: Item, first: Item, second: Item) -> Bool {
  case.must_stay_outside(item, first, second)
}

pub spec fn is_original(case: Case, item: Item) -> Bool { case.is_original(item) }

pub spec fn has_slot(case: Case, id: Size, slot: Int) -> Bool { case.has_slot(id, slot) }

// Scripts every pair of edits to small documents. Nothing is random, so grades can be compared.
//
// This file pairs the sides up. sides.stet lists them, contents.stet says which ids and versions go
// together, pairing.stet which edits do, and sorted_ids.stet gives the further cases for a map.
//
// The order of the cases is partly an accident, but it has to stay. A report's examples are the
// first of their kinds, and a limit on each row picks cases by their turn.

import ./cases { Case }
import ./contents { Contents, Difference, are_in_turn, higher_version, rival }
import ./edits { Edit }
import ./pairing { can_pair }
import ./sides { short_sides_for_two_edits, sides_for_single_edits, sides_for_two_edits }
import ./sorted_ids { with_sorted_ids }

pub data Options {
  // The sizes of base document to try. A larger one lets edits be farther apart, but the number of
  // cases for one size grows with its fourth power.
  min_items: Size = 0,
  max_items: Size = 8,
  // Turn this off for maps and sets. Then no moves are scripted, new items also get ids that sort
  // among the base's, and the items that are read from a result may be in any order. But
  // `grade_text` wants just what the builder writes, so a builder that sorts demands a sorted
  // result.
  is_ordered: Bool = true,
  // The largest base on which a side also makes any two edits, or none to try no such cases. It
  // adds no sizes to those above. The number of these cases for one size grows with up to its sixth
  // power, so a larger base has just one such side, which changes its first item and its last.
  max_items_for_two_edits: Size? = 5,
  // The most cases to try in each row of the report, or none to try them all. A larger row gets
  // this many or one fewer, spread through it, so a run with a limit can miss rare damage.
  max_cases_per_row: Size? = none,
} where min_items <= max_items and if max_cases_per_row is some(limit) { limit >= 10 }

// Calls visit with each case, starting from the smallest base, and stops if it fails. That
// includes the cases that a limit on each row leaves out.
pub fn each_case<E>(options: Options, visit: fn(Case) fails E) fails E {
  for size in options.min_items..=options.max_items {
    each_case_with_single_edits(size, options.is_ordered, visit)
    largest = options.max_items_for_two_edits else continue
    if size <= largest {
      each_case_with_two_edits(size, options.is_ordered, visit)
    } else if size >= 2 {
      each_case_with_both_ends_changed(size, options.is_ordered, visit)
    }
  }
}

fn each_case_with_single_edits<E>(size: Size, is_ordered: Bool, visit: fn(Case) fails E) fails E {
  sides = sides_for_single_edits(size, is_ordered)
  for ours in sides {
    for theirs in sides {
      if ours is :keep and theirs is :keep { continue }
      each_case_of_single_edits(size, ours, theirs, is_ordered, visit)
    }
  }
}

// Visits the cases, if any, for two sides that each make no edit or one.
fn each_case_of_single_edits<E>(
  size: Size,
  ours: Edit,
  theirs: Edit,
  is_ordered: Bool,
  visit: fn(Case) fails E,
) fails E {
  if is_ordered and not can_pair(ours, theirs) { return }
  visit(Case { size, ours, theirs, is_ordered })

  // Both sides draw on one list, so like edits of one item would always write the same content.
  has_rivals = ours.kind() == theirs.kind() and ours.item_id() == theirs.item_id()
  if has_rivals {
    // Over the whole script, these are the pairs that `each_rival_pair` gives for ids. That they
    // come in another order is an accident.
    if rival(size, theirs, ours, :id) is some(other) {
      visit(Case { size, ours, theirs: other, is_ordered })
      visit(Case { size, ours: other, theirs: ours, is_ordered })
    }

    each_rival_pair(size, ours, theirs, :version, (one, other) => {
      visit(Case { size, ours: one, theirs: other, is_ordered })
    })
  }

  if is_ordered { return }
  visit_sorted(size, ours, theirs, visit)
  if not has_rivals { return }

  // It's also an accident that versions come before ids here.
  for difference in [Difference.version, :id] {
    each_rival_pair(size, ours, theirs, difference, (one, other) => {
      visit_sorted(size, one, other, visit)
    })
  }
}

// A merge may compare two ids or two versions, so each side gets a turn at the greater.
fn each_rival_pair<E>(
  size: Size,
  ours: Edit,
  theirs: Edit,
  difference: Difference,
  visit: fn(Edit, Edit) fails E,
) fails E {
  if rival(size, theirs, ours, difference) is some(side) { visit(ours, side) }
  if rival(size, ours, theirs, difference) is some(side) { visit(side, theirs) }
}

fn visit_sorted<E>(size: Size, ours: Edit, theirs: Edit, visit: fn(Case) fails E) fails E {
  if with_sorted_ids(size, ours, theirs) is some(case) { visit(case) }
}

fn each_case_with_two_edits<E>(size: Size, is_ordered: Bool, visit: fn(Case) fails E) fails E {
  sides = sides_for_two_edits(size, is_ordered)
  contents = sides.map(side => Contents(size, side))
  for our_at, ours in sides {
    for their_at, theirs in sides {
      if ours is not :two(_, _) and theirs is not :two(_, _) { continue }
      if not are_in_turn(contents[our_at], contents[their_at]) { continue }
      each_case_of_two_edits(size, ours, theirs, is_ordered, visit)
    }
  }
}

// A merge may mishandle a second change that's far from the first, which no small base can show.
fn each_case_with_both_ends_changed<E>(size: Size, is_ordered: Bool, visit: fn(Case) fails E)
    fails E {
  ends = Edit.two(:change(0, higher_version), :change(size - 1, higher_version))
  for other in short_sides_for_two_edits(size, is_ordered) {
    if not are_in_turn(Contents(size, ends), Contents(size, other)) { continue }
    each_case_of_two_edits(size, ends, other, is_ordered, visit)
    each_case_of_two_edits(size, other, ends, is_ordered, visit)
  }
}

// Visits the cases, if any, for two sides of which at least one makes two edits.
fn each_case_of_two_edits<E>(
  size: Size,
  ours: Edit,
  theirs: Edit,
  is_ordered: Bool,
  visit: fn(Case) fails E,
) fails E {
  if is_ordered and not can_pair(ours, theirs) { return }

  // A replacement makes the same document on either side of the old item, until its id is sorted.
  if not inserts_after_replaced(ours) and not inserts_after_replaced(theirs) {
    visit(Case { size, ours, theirs, is_ordered })
  }

  if not is_ordered { visit_sorted(size, ours, theirs, visit) }
}

// Whether a side replaces an item, and names the gap after it for the new one.
fn inserts_after_replaced(side: Edit) -> Bool {
  side is :two(:insert(_, gap), :delete(id)) | :two(:delete(id), :insert(_, gap)) and gap == id + 1
}

// Scripts every pair of edits to small documents. Nothing is random, so grades can be compared.

import ./cases { Case }
import ./contents { Contents, Difference, are_in_turn, higher_version, lower_version, rival }
import ./edits { Edit, SingleEdit }
import ./numbering { max_new_items }
import ./pairing { can_pair }
import ./sorted_ids { with_sorted_ids }

pub data Options {
  // The sizes of base document to try. A larger one lets edits be farther apart, but the number of
  // cases for one size grows with its fourth power.
  min_items: Size = 0,
  max_items: Size = 8,
  // Turn this off for maps and sets. Then no moves are scripted, new items also get ids that sort
  // among the base's, and the items that are read from a result may be in any order. But
  // `grade_text` wants just what the builder writes, so a builder that sorts demands a sorted
  // result.
  is_ordered: Bool = true,
  // The largest base on which a side also makes any two edits, or none to try no such cases. The
  // limits above apply too. The number of these cases for one size grows with up to its sixth
  // power, so a larger base has just one such side, which changes its first item and its last.
  max_items_for_two_edits: Size? = 5,
  // The most cases to try in each row of the report, or none to try them all. A larger row gets
  // this many or one fewer, spread through it, so a run with a limit can miss rare damage.
  max_cases_per_row: Size? = none,
} where min_items <= max_items and if max_cases_per_row is some(limit) { limit >= 10 }

// Calls visit with each case, starting from the smallest base, and stops if it fails. That
// includes the cases that a limit on each row leaves out.
pub fn each_case<E>(options: Options, visit: fn(Case) fails E) fails E {
  for size in options.min_items..=options.max_items {
    each_case_with_single_edits(size, options.is_ordered, visit)
    limit = options.max_items_for_two_edits else continue
    if size <= limit {
      each_case_with_two_edits(size, options.is_ordered, visit)
    } else if size >= 2 {
      each_case_with_both_ends_changed(size, options.is_ordered, visit)
    }
  }
}

fn each_case_with_single_edits<E>(size: Size, is_ordered: Bool, visit: fn(Case) fails E) fails E {
  sides = all_edits(size).filter(made => is_ordered or made.kind() != :move)
  for ours in sides {
    for theirs in sides {
      if ours is :keep and theirs is :keep { continue }
      each_case_of_single_edits(size, ours, theirs, is_ordered, visit)
    }
  }
}

// Visits the cases, if any, for two sides that each make no edit or one.
fn each_case_of_single_edits<E>(
  size: Size,
  ours: Edit,
  theirs: Edit,
  is_ordered: Bool,
  visit: fn(Case) fails E,
) fails E {
  if is_ordered and not can_pair(ours, theirs) { return }
  visit(Case { size, ours, theirs, is_ordered })

  // Two edits of one item come from one list, so they would always write the same content.
  has_rivals = ours.item_id() == theirs.item_id()
  if has_rivals {
    // Over the whole script, these are the pairs that `each_rival_pair` gives for ids. That they
    // come in another order is an accident.
    if rival(size, theirs, ours, :id) is some(other) {
      visit(Case { size, ours, theirs: other, is_ordered })
      visit(Case { size, ours: other, theirs: ours, is_ordered })
    }

    each_rival_pair(size, ours, theirs, :version, (one, other) => {
      visit(Case { size, ours: one, theirs: other, is_ordered })
    })
  }

  if is_ordered { return }
  visit_sorted(size, ours, theirs, visit)
  if not has_rivals { return }

  // It's also an accident that versions come before ids here.
  for difference in [Difference.version, :id] {
    each_rival_pair(size, ours, theirs, difference, (one, other) => {
      visit_sorted(size, one, other, visit)
    })
  }
}

// A merge may compare two ids or two versions, so each side gets a turn at the greater.
fn each_rival_pair<E>(
  size: Size,
  ours: Edit,
  theirs: Edit,
  difference: Difference,
  visit: fn(Edit, Edit) fails E,
) fails E {
  if rival(size, theirs, ours, difference) is some(side) { visit(ours, side) }
  if rival(size, ours, theirs, difference) is some(side) { visit(side, theirs) }
}

fn visit_sorted<E>(size: Size, ours: Edit, theirs: Edit, visit: fn(Case) fails E) fails E {
  if with_sorted_ids(size, ours, theirs) is some(case) { visit(case) }
}

fn all_edits(size: Size) -> List<Edit> {
  var edits: List<Edit> = [:keep]
  for gap in 0..=size { edits.push(:insert(size, gap)) }
  for id in 0..size {
    edits.push(:delete(id))
    edits.push(:change(id, higher_version))
    edits.push(:change(id, lower_version))
    for gap in 0..=size { edits.push(:move(id, gap)) }
    edits.push(:swap(id))
  }

  edits.filter(made => made.fits(size))
}

fn each_case_with_two_edits<E>(size: Size, is_ordered: Bool, visit: fn(Case) fails E) fails E {
  sides = all_sides(size).filter(side => is_ordered or not side.reorders())
  contents = sides.map(side => Contents(size, side))
  for our_at, ours in sides {
    for their_at, theirs in sides {
      if ours is not :two(_, _) and theirs is not :two(_, _) { continue }
      if not are_in_turn(contents[our_at], contents[their_at]) { continue }
      each_case_of_two_edits(size, ours, theirs, is_ordered, visit)
    }
  }
}

// A merge may mishandle a second change that's far from the first, which no small base can show.
fn each_case_with_both_ends_changed<E>(size: Size, is_ordered: Bool, visit: fn(Case) fails E)
    fails E {
  ends = Edit.two(:change(0, higher_version), :change(size - 1, higher_version))
  for other in short_sides(size).filter(side => is_ordered or not side.reorders()) {
    if not are_in_turn(Contents(size, ends), Contents(size, other)) { continue }
    each_case_of_two_edits(size, ends, other, is_ordered, visit)
    each_case_of_two_edits(size, other, ends, is_ordered, visit)
  }
}

// Visits the cases, if any, for two sides of which at least one makes two edits.
fn each_case_of_two_edits<E>(
  size: Size,
  ours: Edit,
  theirs: Edit,
  is_ordered: Bool,
  visit: fn(Case) fails E,
) fails E {
  if is_ordered and not can_pair(ours, theirs) { return }

  // A replacement makes the same document on either side of the old item.
  if not inserts_after_replaced(ours) and not inserts_after_replaced(theirs) {
    visit(Case { size, ours, theirs, is_ordered })
  }

  if not is_ordered { visit_sorted(size, ours, theirs, visit) }
}

// Whether a side replaces an item, and names the gap after it for the new one.
fn inserts_after_replaced(side: Edit) -> Bool {
  side is :two(:insert(_, gap), :delete(id)) | :two(:delete(id), :insert(_, gap)) and gap == id + 1
}

// Every side of no, one or two edits, with each id and higher version that it may need.
fn all_sides(size: Size) -> List<Edit> {
  singles = single_edits(size)
  var sides = short_sides(size)
  for first_at, first in singles {
    for second_at, second in singles {
      // Two edits are listed just one way, unless their order shows in the document.
      side = Edit.two(first, second)
      if first_at < second_at or side.block() is not none { sides.push(side) }
    }
  }

  sides.filter(side => side.fits(size))
}

// Those of them that make no edit or one.
fn short_sides(size: Size) -> List<Edit> {
  [Edit.keep].list() + single_edits(size).map(made => made.alone()).filter(side => side.fits(size))
}

// These are in the base's order, which is how an example lists them. Some don't fit the base.
fn single_edits(size: Size) -> List<SingleEdit> {
  var edits = List<SingleEdit>()
  for at in 0..=size {
    for id in size..size + max_new_items { edits.push(:insert(id, at)) }
    for gap in 0..=size { edits.push(:move(at, gap)) }
    edits += [:swap(at), :delete(at), :change(at, higher_version), :change(at, higher_version + 1)]
  }

  edits
}

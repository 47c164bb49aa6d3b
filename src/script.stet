// Scripts every pair of edits to small documents. Nothing is random, so grades can be compared.

import ./cases { Case }
import ./contents { Contents, Difference, are_in_turn, higher_version, lower_version, rival }
import ./edits { Edit, SingleEdit }
import ./numbering { Numbering, max_new_items }
import ./pairing { can_pair, numbering_for }

pub data Options {
  // The sizes of base document to try. A larger one lets edits be farther apart, but the number of
  // cases for one size grows with its fourth power.
  min_items: Size = 0,
  max_items: Size = 8,
  // Turn this off for maps and sets. Then no moves are scripted, new items also get ids that sort
  // among the base's, and the items that are read from a result may be in any order. But
  // `grade_text` wants just what the builder writes, so a builder that sorts demands a sorted
  // result.
  is_ordered: Bool = true,
  // The largest base on which a side also makes any two edits, or none to try no such cases. The
  // limits above apply too. The number of these cases for one size grows with up to its sixth
  // power, so a larger base has just one such side, which changes its first item and its last.
  max_items_for_two_edits: Size? = 5,
  // The most cases to try in each row of the report, or none to try them all. A larger row gets
  // this many or one fewer, spread through it, so a run with a limit can miss rare damage.
  max_cases_per_row: Size? = none,
} where min_items <= max_items and if max_cases_per_row is some(limit) { limit >= 10 }

// Calls visit with each case, starting from the smallest base, and stops if it fails. That
// includes the cases that a limit on each row leaves out.
pub fn each_case<E>(options: Options, visit: fn(Case) fails E) fails E {
  for size in options.min_items..=options.max_items {
    each_case_with_single_edits(size, options.is_ordered, visit)
    limit = options.max_items_for_two_edits else continue
    if size <= limit {
      each_case_with_two_edits(size, options.is_ordered, visit)
    } else if size >= 2 {
      each_case_with_both_ends_changed(size, options.is_ordered, visit)
    }
  }
}

fn each_case_with_single_edits<E>(size: Size, is_ordered: Bool, visit: fn(Case) fails E) fails E {
  edits = all_edits(size).filter(made => is_ordered or made.kind() != :move)
  for ours in edits {
    for theirs in edits {
      if ours is :keep and theirs is :keep { continue }
      if not can_pair(ours, theirs) { continue }
      case = Case { size, ours, theirs, is_ordered }
      visit(case)
      if rival(size, theirs, ours, :id) is some(other) {
        visit(Case { size, ours, theirs: other, is_ordered })
        visit(Case { size, ours: other, theirs: ours, is_ordered })
      }

      each_rival_case(case, :version, visit)
      if is_ordered { continue }
      for pair in with_sorted_ids(size, ours, theirs) {
        sorted = Case { size, ours: pair.0, theirs: pair.1, is_ordered }
        visit(sorted)
        if pair is (:insert(id, gap), :insert(their_id, _)) and id == their_id {
          visit(Case { ..sorted, theirs: :insert_version(id, gap, higher_version) })
          visit(Case { ..sorted, ours: :insert_version(id, gap, higher_version) })
        }
      }
    }
  }
}

// Both sides draw on one list of single edits, so they would always write the same content. This
// gives each side in turn the next id or version, since a merge may compare the two.
fn each_rival_case<E>(case: Case, difference: Difference, visit: fn(Case) fails E) fails E {
  Case { size, ours, theirs, .. } = case
  if ours.item_id() != theirs.item_id() { return }
  if rival(size, theirs, ours, difference) is some(side) { visit(Case { ..case, theirs: side }) }
  if rival(size, ours, theirs, difference) is some(side) { visit(Case { ..case, ours: side }) }
}

fn all_edits(size: Size) -> List<Edit> {
  var edits: List<Edit> = [:keep]
  for gap in 0..=size { edits.push(:insert(size, gap)) }
  for id in 0..size {
    edits.push(:delete(id))
    edits.push(:change(id, higher_version))
    edits.push(:change(id, lower_version))
    for gap in 0..=size { edits.push(:move(id, gap)) }
    edits.push(:swap(id))
  }

  edits.filter(made => made.fits(size))
}

// A map may keep its entries sorted, and would then only ever see new items at its end. This
// returns the same two edits with new ids that sort just where they're put, unless they already do.
fn with_sorted_ids(size: Size, ours: Edit, theirs: Edit) -> List<(Edit, Edit)> {
  match (ours, theirs) {
    (:insert(_, gap), :insert(_, other)) if gap != other => [
      (:insert(gap + Int(other < gap), gap), :insert(other + Int(gap < other), other)),
    ]
    // At one place, it's the same item, or each side gets a turn at the lesser.
    (:insert(_, gap), :insert(_, _)) if gap < size => [
      (:insert(gap, gap), :insert(gap, gap)),
      (:insert(gap, gap), :insert(gap + 1, gap)),
      (:insert(gap + 1, gap), :insert(gap, gap)),
    ]
    (:insert(_, gap), _) if gap < size => [(:insert(gap, gap), renumbered(theirs, gap))]
    (_, :insert(_, gap)) if gap < size => [(renumbered(ours, gap), :insert(gap, gap))]
    else => []
  }
}

// The same edit of a base that skips this id.
fn renumbered(made: Edit, skipped: Size) -> Edit {
  match made {
    :delete(id) if id >= skipped => :delete(id + 1)
    :change(id, version) if id >= skipped => :change(id + 1, version)
    else => made
  }
}

fn each_case_with_two_edits<E>(size: Size, is_ordered: Bool, visit: fn(Case) fails E) fails E {
  sides = all_sides(size).filter(side => is_ordered or not side.reorders())
  contents = sides.map(side => Contents(size, side))
  for our_at, ours in sides {
    for their_at, theirs in sides {
      if ours is not :two(_, _) and theirs is not :two(_, _) { continue }
      if not are_in_turn(contents[our_at], contents[their_at]) { continue }
      each_case_of_pair(size, ours, theirs, is_ordered, visit)
    }
  }
}

// A merge may mishandle a second change that's far from the first, which no small base can show.
fn each_case_with_both_ends_changed<E>(size: Size, is_ordered: Bool, visit: fn(Case) fails E)
    fails E {
  ends = Edit.two(:change(0, higher_version), :change(size - 1, higher_version))
  for other in short_sides(size).filter(side => is_ordered or not side.reorders()) {
    if not are_in_turn(Contents(size, ends), Contents(size, other)) { continue }
    each_case_of_pair(size, ends, other, is_ordered, visit)
    each_case_of_pair(size, other, ends, is_ordered, visit)
  }
}

// Visits the cases, if any, for two sides of which at least one makes two edits.
fn each_case_of_pair<E>(
  size: Size,
  ours: Edit,
  theirs: Edit,
  is_ordered: Bool,
  visit: fn(Case) fails E,
) fails E {
  if is_ordered and not can_pair(ours, theirs) { return }

  // A replacement makes the same document on either side of the old item.
  if not inserts_after_replaced(ours) and not inserts_after_replaced(theirs) {
    visit(Case { size, ours, theirs, is_ordered })
  }

  if not is_ordered and sorted_case(size, ours, theirs) is some(case) { visit(case) }
}

// Whether a side replaces an item, and names the gap after it for the new one.
fn inserts_after_replaced(side: Edit) -> Bool {
  side is :two(:insert(_, gap), :delete(id)) | :two(:delete(id), :insert(_, gap)) and gap == id + 1
}

// Every side of no, one or two edits, with each id and higher version that it may need.
fn all_sides(size: Size) -> List<Edit> {
  singles = single_edits(size)
  var sides = short_sides(size)
  for first_at, first in singles {
    for second_at, second in singles {
      // Two edits are listed just one way, unless their order shows in the document.
      side = Edit.two(first, second)
      if first_at < second_at or side.block() is not none { sides.push(side) }
    }
  }

  sides.filter(side => side.fits(size))
}

// Those of them that make no edit or one.
fn short_sides(size: Size) -> List<Edit> {
  [Edit.keep].list() + single_edits(size).map(made => made.alone()).filter(side => side.fits(size))
}

// These are in the base's order, which is how an example lists them. Some don't fit the base.
fn single_edits(size: Size) -> List<SingleEdit> {
  var edits = List<SingleEdit>()
  for at in 0..=size {
    for id in size..size + max_new_items { edits.push(:insert(id, at)) }
    for gap in 0..=size { edits.push(:move(at, gap)) }
    edits += [:swap(at), :delete(at), :change(at, higher_version), :change(at, higher_version + 1)]
  }

  edits
}

// Gives new items ids that sort just where they're put, and keep their order among themselves. This
// is none if no ids can do both, or if theirs already do.
fn sorted_case(size: Size, ours: Edit, theirs: Edit) -> Case? {
  edits = [ours.parts().0, ours.parts().1, theirs.parts().0, theirs.parts().1]
  if not edits.any(made => made is :insert(_, gap) and gap < size) { return none }
  if [ours, theirs].any(side => side.block() is some((first, second)) and first > second) {
    return none
  }

  if edits.any(one => edits.any(other => sorts_wrongly(one, other))) { return none }

  our_side = with_each(ours, made => with_sorted_id(made, size))
  their_side = with_each(theirs, made => with_sorted_id(made, size))
  ids = numbering_for(our_side, their_side)
  Case {
    size,
    ours: with_each(our_side, made => with_base_ids(made, ids)),
    theirs: with_each(their_side, made => with_base_ids(made, ids)),
    is_ordered: false,
  }
}

fn sorts_wrongly(one: SingleEdit, other: SingleEdit) -> Bool {
  (one, other) is (:insert(id, gap), :insert(other_id, other_gap))
    and id <= other_id
    and gap > other_gap
}

// Before a new item come the base's items up to its gap, and the new items that have lower ids.
fn with_sorted_id(made: SingleEdit, size: Size) -> SingleEdit {
  if made is :insert(id, gap) { :insert(gap + id - size, gap) } else { made }
}

fn with_base_ids(made: SingleEdit, ids: Numbering) -> SingleEdit {
  match made {
    :delete(position) => :delete(ids.id_at(position))
    :change(position, version) => :change(ids.id_at(position), version)
    else => made
  }
}

fn with_each(side: Edit, rewrite: fn(SingleEdit) -> SingleEdit) -> Edit {
  (first, second) = side.parts()
  if second is :keep { rewrite(first).alone() } else { :two(rewrite(first), rewrite(second)) }
}

// Scripts every pair of edits to small documents. Nothing is random, so grades can be compared.

import ./cases { Case }
import ./edits { Edit, can_pair }
import ./items { first_version }

pub data Options {
  // The sizes of base document to try. A larger one lets edits be farther apart, but the number of
  // cases for one size grows with its fourth power.
  min_items: Size = 0,
  max_items: Size = 8,
  // Turn this off for maps and sets. Then no moves are scripted, new items also get ids that sort
  // among the base's, and the items that are read from a result may be in any order. But
  // `grade_text` wants just what the builder writes, so a builder that sorts demands a sorted
  // result.
  is_ordered: Bool = true,
} where min_items <= max_items

// A merge may compare two versions, so each change is tried in both directions.
const higher_version = first_version + 1
const lower_version = first_version - 1

// Calls visit with each case, starting from the smallest base, and stops if it fails.
pub fn each_case<E>(options: Options, visit: fn(Case) fails E) fails E {
  is_ordered = options.is_ordered
  for size in options.min_items..=options.max_items {
    edits = all_edits(size).filter(made => is_ordered or made.kind() != :move)
    for ours in edits {
      for theirs in edits {
        if ours is :keep and theirs is :keep { continue }
        if not can_pair(ours, theirs) { continue }
        visit(Case { size, ours, theirs, is_ordered })
        if rival(ours, theirs) is some(other) {
          // A merge may compare the two contents, so each side gets a turn at the greater.
          visit(Case { size, ours, theirs: other, is_ordered })
          visit(Case { size, ours: other, theirs: ours, is_ordered })
        }

        if is_ordered { continue }
        for pair in with_sorted_ids(size, ours, theirs) {
          visit(Case { size, ours: pair.0, theirs: pair.1, is_ordered })
        }
      }
    }
  }
}

fn all_edits(size: Size) -> List<Edit> {
  var edits: List<Edit> = [:keep]
  for gap in 0..=size { edits.push(:insert(size, gap)) }
  for id in 0..size {
    edits.push(:delete(id))
    edits.push(:change(id, higher_version))
    edits.push(:change(id, lower_version))
    for gap in 0..=size { edits.push(:move(id, gap)) }
    edits.push(:swap(id))
  }

  edits.filter(made => made.fits(size))
}

// Both sides draw on one list of edits, so they would always write the same new content. Where that
// matters, this returns their edit with content of its own.
fn rival(ours: Edit, theirs: Edit) -> Edit? {
  match (ours, theirs) {
    (:insert(_, _), :insert(id, gap)) => :insert(id + 1, gap)
    (:change(id, version), _) if theirs == ours and version == higher_version =>
      :change(id, version + 1)
    else => none
  }
}

// A map may keep its entries sorted, and would then only ever see new items at its end. This
// returns the same two edits with new ids that sort just where they're put, unless they already do.
fn with_sorted_ids(size: Size, ours: Edit, theirs: Edit) -> List<(Edit, Edit)> {
  match (ours, theirs) {
    (:insert(_, gap), :insert(_, other)) if gap != other => [
      (:insert(gap + Int(other < gap), gap), :insert(other + Int(gap < other), other)),
    ]
    // At one place, it's the same item, or each side gets a turn at the lesser.
    (:insert(_, gap), :insert(_, _)) if gap < size => [
      (:insert(gap, gap), :insert(gap, gap)),
      (:insert(gap, gap), :insert(gap + 1, gap)),
      (:insert(gap + 1, gap), :insert(gap, gap)),
    ]
    (:insert(_, gap), _) if gap < size => [(:insert(gap, gap), renumbered(theirs, gap))]
    (_, :insert(_, gap)) if gap < size => [(renumbered(ours, gap), :insert(gap, gap))]
    else => []
  }
}

// The same edit of a base that skips this id.
fn renumbered(made: Edit, skipped: Size) -> Edit {
  match made {
    :delete(id) if id >= skipped => :delete(id + 1)
    :change(id, version) if id >= skipped => :change(id + 1, version)
    else => made
  }
}

import sim
import tasks
import ./edits { SingleEdit }
import ./helpers { document }
import ./items { items_text }

// The base is A1 B1 C1 D1, and the answer mustn't depend on which side made which edit.
fn accepted(ours: Edit, theirs: Edit) -> List<List<Item>> {
  found = Case { size: 4, ours, theirs }.accepted()
  expect Case { size: 4, ours: theirs, theirs: ours }.accepted() == found
  found
}

test "edits of different items are combined" {
  expect accepted(:keep, :delete(0)) == [document("B1 C1 D1")]
  expect accepted(:delete(1), :change(2, 2)) == [document("A1 C2 D1")]
  expect accepted(:insert(4, 2), :delete(1)) == [document("A1 E1 C1 D1")]
  expect accepted(:move(0, 3), :move(2, 0)) == [document("C1 B1 A1 D1")]
}

test "an inserted item stays where it was put when its neighbor moves away" {
  expect accepted(:insert(4, 1), :move(0, 4)) == [document("E1 B1 C1 D1 A1")]
}

test "two items that arrive at one place may be in either order" {
  expect accepted(:insert(4, 1), :insert(5, 1))
    == [document("A1 E1 F1 B1 C1 D1"), document("A1 F1 E1 B1 C1 D1")]
  expect accepted(:insert(4, 4), :move(0, 4))
    == [document("B1 C1 D1 A1 E1"), document("B1 C1 D1 E1 A1")]
}

test "an edit that both sides made is applied once" {
  made = each(Edit.keep, :insert(4, 2), :delete(1), :change(1, 2), :move(3, 0), :swap(1))
  expect accepted(made, made) == [made.applied(4)]
}

test "an item that's both changed and moved has its new content in its new place" {
  expect accepted(:change(0, 2), :move(0, 3)) == [document("B1 C1 A2 D1")]
}

test "a swap is combined with a change of either item, or with an edit that's clear of both" {
  expect accepted(:swap(0), :change(0, 2)) == [document("B1 A2 C1 D1")]
  expect accepted(:swap(0), :change(1, 0)) == [document("B0 A1 C1 D1")]
  expect accepted(:swap(0), :delete(2)) == [document("B1 A1 D1")]
  expect accepted(:swap(0), :insert(4, 3)) == [document("B1 A1 C1 E1 D1")]
  expect accepted(:swap(1), :move(0, 4)) == [document("C1 B1 D1 A1")]
}

test "a swap against a deletion of one of its items leaves the deleting side's document" {
  (first, offset) = (Size(each(0..=2)), Size(each(0, 1)))
  expect accepted(:swap(first), :delete(first + offset)) == [Edit.delete(first + offset).applied(4)]
}

test "each of a side's two edits is combined, and one that the sides share is applied once" {
  expect accepted(:two(:change(0, 2), :delete(3)), :change(2, 2)) == [document("A2 B1 C2")]
  expect accepted(:two(:change(0, 2), :change(2, 2)), :change(0, 2)) == [document("A2 B1 C2 D1")]
  expect accepted(:two(:move(0, 3), :change(0, 2)), :two(:change(1, 2), :insert(4, 4)))
    == [document("B2 C1 A2 D1 E1")]
}

test "an item that's put between two that the other side deletes survives" {
  expect accepted(:two(:delete(0), :delete(1)), :insert(4, 1)) == [document("E1 C1 D1")]
  expect accepted(:two(:delete(0), :delete(1)), :move(3, 1)) == [document("D1 C1")]
}

test "items that are put at two places keep that order when what was between them is deleted" {
  expect accepted(:two(:insert(5, 1), :delete(2)), :two(:delete(1), :insert(4, 3)))
    == [document("A1 F1 E1 D1")]
}

// The right merges of two sides that put items at the end of A B C D, after D.
fn endings(ours: Edit, theirs: Edit) -> Text {
  accepted(ours, theirs).map(items => items_text(items[index_after_d(items)..])).join(" or ")
}

fn index_after_d(items: [Item]) -> Size { (items.find(Item { id: 3 }) else panic("D is kept")) + 1 }

fn block(first: Size, second: Size) -> Edit { :two(:insert(first, 4), :insert(second, 4)) }

test endings {
  block(5, 4), :keep                            => "F1 E1"
  block(4, 6), :insert(5, 4)                    => "E1 G1 F1 or F1 E1 G1"
  block(4, 5), :two(:move(0, 4), :change(0, 2)) => "A2 E1 F1 or E1 F1 A2"
  block(4, 6), block(7, 5)                      => "E1 G1 H1 F1 or H1 F1 E1 G1"
  block(4, 5), :insert(4, 4)                    => "E1 F1"
  block(4, 5), :insert(5, 4)                    => "E1 F1"
  block(4, 5), block(4, 6)                      => "E1 F1 G1 or E1 G1 F1"
  block(4, 5), block(6, 5)                      => "E1 G1 F1 or G1 E1 F1"
  block(4, 5), block(6, 4)                      => "G1 E1 F1"
  block(5, 4), block(5, 4)                      => "F1 E1"
  block(4, 5), block(5, 4)                      => ""
}

test "either side may come first at each of two places" {
  expect accepted(:two(:insert(4, 0), :insert(5, 4)), :two(:insert(7, 4), :insert(6, 0))) == [
    document("E1 G1 A1 B1 C1 D1 F1 H1"),
    document("E1 G1 A1 B1 C1 D1 H1 F1"),
    document("G1 E1 A1 B1 C1 D1 F1 H1"),
    document("G1 E1 A1 B1 C1 D1 H1 F1"),
  ]
}

test "one block in opposite orders is no contradiction where order doesn't matter" {
  case = Case { size: 4, ours: block(4, 5), theirs: block(5, 4), is_ordered: false }
  expect case.accepted() == [document("A1 B1 C1 D1 E1 F1")]
}

fn can_be_written(ours: Edit, theirs: Edit, is_ordered: Bool = true) -> Bool {
  _ = tasks.isolated(() => Case { size: 6, ours, theirs, is_ordered }) catch _ { return false }
  true
}

expect can_be_written(:swap(2), :move(0, 5))
expect can_be_written(:two(:swap(2), :change(2, 2)), :two(:delete(1), :delete(4)))

test "the rules for a swap apply to each of a side's two edits" {
  swapping = each(Edit.swap(2), :two(:swap(2), :change(0, 2)), :two(:change(0, 2), :swap(2)))
  other = each(Edit.two(:delete(2), :change(5, 2)), :two(:change(5, 2), :insert(6, 4)))
  sim.allow_panics(2)
  expect not can_be_written(swapping, other) and not can_be_written(other, swapping)
}

test "a swap is only paired with a deletion of one of its items if each is its side's only edit" {
  (swapping, deleted) = (Edit.two(:swap(2), :change(0, 2)), Size(each(2, 3)))
  sim.allow_panics(2)
  expect can_be_written(:swap(2), :delete(deleted)) and can_be_written(:delete(deleted), :swap(2))
  expect not can_be_written(swapping, :delete(deleted))
    and not can_be_written(:delete(deleted), swapping)
}

// Each way to write that a side replaces an item with a new one.
fn replacement(old_id: Size, new_id: Size) -> Edit {
  (gap, is_deleted_first) = (each(old_id, old_id + 1), each(true, false))
  if is_deleted_first {
    :two(:delete(old_id), :insert(new_id, gap))
  } else {
    :two(:insert(new_id, gap), :delete(old_id))
  }
}

test "two replacements of one item are insertions at one place, however they're written" {
  (ours, theirs) = (replacement(1, 4), replacement(1, Size(each(4, 5))))
  expect accepted(ours, theirs)
    == if theirs.inserts(4) {
      [document("A1 E1 C1 D1")].list()
    } else {
      [document("A1 E1 F1 C1 D1"), document("A1 F1 E1 C1 D1")].list()
    }

  expect distance(replacement(1, 6), :delete(1)) == "same item"
}

test "a replacement contradicts a change of its old item, and another place for its new one" {
  expect accepted(
    replacement(1, 4),
    each(Edit.change(1, 2), :move(1, 4), :insert(4, 0), :two(:delete(3), :insert(4, 3))),
  ).is_empty()
}

test "a replacement and a lone insertion beside it are at one place, however they're written" {
  (side, gap) = (replacement(1, 4), Size(each(1, 2)))
  expect accepted(side, :insert(5, gap)) == [document("A1 E1 F1 C1 D1"), document("A1 F1 E1 C1 D1")]
  expect accepted(side, :insert_version(5, gap, 2))
    == [document("A1 E1 F2 C1 D1"), document("A1 F2 E1 C1 D1")]
  expect accepted(side, :insert(4, gap)) == [document("A1 E1 C1 D1")]
  expect accepted(side, :insert_version(4, gap, 2)).is_empty()
  expect Case { size: 4, ours: side, theirs: :insert(5, gap) }.distance() == :same_place
}

test "where order matters, nothing else may be put on either side of a replaced item" {
  other = each(
    Edit.two(:insert(7, 2), :change(0, 2)),
    :two(:insert(7, 3), :insert(8, 3)),
    :two(:insert(6, 2), :insert(7, 6)),
    :move(5, 2),
    :move(0, 3),
    :swap(0),
    :swap(3),
    :two(:delete(1), :insert(7, 1)),
    :two(:delete(3), :insert(7, 4)),
    :two(:insert(7, 3), :delete(5)),
  )
  side = replacement(2, 6)
  sim.allow_panics(3)
  expect not can_be_written(side, other) and not can_be_written(other, side)
  expect can_be_written(side, other, is_ordered: false) == not other.reorders()
}

test "a replacement can be paired with an edit that's just clear of both its places" {
  other =
    each(Edit.insert(7, 1), :insert(7, 4), :swap(4), :delete(1), :two(:delete(4), :insert(7, 4)))
  expect can_be_written(replacement(2, 6), other)
}

test "where order doesn't matter, a replacement is measured from both of its places" {
  case = Case {
    size: 2,
    ours: replacement(1, 2),
    theirs: :insert(3, Size(each(1, 2))),
    is_ordered: false,
  }

  expect case.distance() == :same_place
}

test "a move is refused as one of two edits too, where order doesn't matter" {
  sim.allow_panics(1)
  expect not can_be_written(
    :two(:change(0, 2), each(SingleEdit.move(0, 3), :swap(0))),
    :keep,
    is_ordered: false,
  )
}

test "a third and a fourth new id are only for cases in which a side makes two edits" {
  sim.allow_panics(2)
  expect can_be_written(:two(:insert(6, 0), :insert(7, 1)), :insert(9, 2))
  expect not can_be_written(:two(:insert(6, 0), :insert(7, 1)), :insert(10, 2))
  expect not can_be_written(:insert(6, 0), :insert(8, 2))
}

test "a swap can't be paired with an edit for which it matters which item moved" {
  other = each(
    Edit.insert(6, 2),
    :insert_version(6, 2, 2),
    :insert(6, 3),
    :insert(6, 4),
    :move(2, 6),
    :move(3, 0),
    :move(5, 2),
    :move(0, 3),
    :move(0, 4),
    :swap(0),
    :swap(1),
    :swap(3),
    :swap(4),
  )
  sim.allow_panics(2)
  expect other.fits(6)
  expect not can_be_written(:swap(2), other) and not can_be_written(other, :swap(2))
}

test "contradictory edits have no right clean merge" {
  expect accepted(:delete(0), :change(0, 2)).is_empty()
  expect accepted(:delete(0), :move(0, 3)).is_empty()
  expect accepted(:change(0, 2), :change(0, 3)).is_empty()
  expect accepted(:move(0, 3), :move(0, 4)).is_empty()
  expect accepted(:insert(4, 0), :insert(4, 3)).is_empty()
}

test "two versions of one new item contradict each other, wherever they're put and whatever else is" {
  theirs = each(
    Edit.insert(4, 0),
    :insert(4, 3),
    :insert_version(4, 0, 0),
    :two(:delete(2), :insert(4, 0)),
    :two(:insert(5, 0), :insert(4, 0)),
  )
  case = Case { size: 4, ours: :insert_version(4, 0, 2), theirs, is_ordered: each(true, false) }
  expect case.is_contradictory()
    and Case { ..case, ours: theirs, theirs: case.ours }.is_contradictory()
}

test "a new item keeps its version, if the other side doesn't give it another" {
  made = Edit.insert_version(4, 4, 2)
  expect endings(made, each(made, :keep, :change(0, 2))) == "E2"
  expect endings(made, :insert(5, 4)) == "E2 F1 or F1 E2"
  expect endings(made, block(5, 6)) == "E2 F1 G1 or F1 G1 E2"
}

test "one contradictory pair is enough, wherever it's listed" {
  ours = each(Edit.two(:change(0, 2), :delete(2)), :two(:delete(2), :change(0, 2)))
  theirs = each(Edit.change(0, 3), :two(:delete(0), :delete(2)), :two(:change(0, 2), :move(2, 0)))
  expect accepted(ours, theirs).is_empty()
}

fn distance(ours: Edit, theirs: Edit) -> Text {
  found = Case { size: 6, ours, theirs }.distance()
  expect Case { size: 6, ours: theirs, theirs: ours }.distance() == found
  "{found}"
}

test distance {
  :keep, :delete(0)                        => "one side only"
  :change(2, 2), :move(2, 0)               => "same item"
  :insert(6, 2), :insert(7, 2)             => "same place"
  :insert(6, 2), :move(5, 2)               => "same place"
  :insert(6, 2), :delete(1)                => "adjacent"
  :insert(6, 2), :delete(2)                => "adjacent"
  :delete(1), :change(2, 2)                => "adjacent"
  :insert(6, 2), :insert(7, 3)             => "1 item apart"
  :move(0, 6), :delete(4)                  => "1 item apart"
  :move(0, 6), :delete(2)                  => "1 item apart"
  :delete(0), :delete(5)                   => "4 items apart"
  :swap(2), :swap(2)                       => "same item"
  :swap(2), :change(2, 2)                  => "same item"
  :swap(2), :change(3, 2)                  => "same item"
  :swap(2), :delete(1)                     => "adjacent"
  :swap(2), :delete(4)                     => "adjacent"
  :swap(0), :delete(3)                     => "1 item apart"
  :swap(2), :insert(6, 1)                  => "1 item apart"
  :swap(2), :move(0, 5)                    => "1 item apart"
  :swap(0), :swap(3)                       => "1 item apart"
  :two(:delete(0), :delete(5)), :keep      => "one side only"
  :two(:delete(0), :delete(5)), :delete(5) => "same item"
  :two(:delete(0), :delete(5)), :delete(3) => "1 item apart"
  :two(:delete(0), :insert(6, 4)), :two(:delete(1), :insert(7, 4)) => "same place"
}

// The three documents, the right merge and the distance, where order doesn't matter.
fn of_two(ours: Edit, theirs: Edit) -> Text {
  case = Case { size: 2, ours, theirs, is_ordered: false }
  documents = [case.base_items(), case.our_items(), case.their_items()].list() + case.accepted()
  "{documents.map(items => items_text(items)).join(" / ")}, {case.distance()}"
}

test of_two {
  :insert(1, 1), :keep         => "A1 C1 / A1 B1 C1 / A1 C1 / A1 B1 C1, one side only"
  :insert(0, 0), :delete(2)    => "B1 C1 / A1 B1 C1 / B1 / A1 B1, 1 item apart"
  :insert(0, 0), :change(1, 0) => "B1 C1 / A1 B1 C1 / B0 C1 / A1 B0 C1, adjacent"
  :insert(1, 1), :insert(1, 1) => "A1 C1 / A1 B1 C1 / A1 B1 C1 / A1 B1 C1, same item"
  :insert(2, 1), :insert(1, 1) => "A1 D1 / A1 C1 D1 / A1 B1 D1 / A1 B1 C1 D1, same place"
  :insert(0, 0), :insert(3, 2) => "B1 C1 / A1 B1 C1 / B1 C1 D1 / A1 B1 C1 D1, 2 items apart"
}

test "a base only skips an id where order doesn't matter, and has no such item to edit" {
  sim.allow_panics(3)
  expect can_be_written(:insert(1, 1), :delete(6), is_ordered: false)
  expect not can_be_written(:insert(1, 1), :keep)
  expect not can_be_written(:insert(1, 1), :delete(1), is_ordered: false)
  expect not can_be_written(:insert(1, 1), :delete(7), is_ordered: false)
}

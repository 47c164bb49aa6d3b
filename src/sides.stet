// Lists the sides that the script pairs up. All are made from the one list in `possible_steps`.
//
// The lists for cases with single edits and with two differ in their contents, by rule. The first
// has lower versions, and leaves later ids and versions to `rival`. The second has no lower
// versions, and all the ids and higher versions that four edits may need.

import ./contents { higher_version, lower_version }
import ./edits { Edit, Step }
import ./numbering { max_new_items }

// Every side of no edit or one, for cases in which neither side makes two.
internal fn sides_for_single_edits(size: Size, is_ordered: Bool) -> List<Edit> {
  steps = possible_steps(size, is_ordered, 1, [higher_version, lower_version])
  short_sides(steps.sorted_by(made => turn_among_single_edits(made)))
}

// It's an accident that these aren't in the base's order, but the script has to keep the one it
// has.
fn turn_among_single_edits(made: Step) -> (Int, Int) {
  match made {
    :keep | :insert(_, _, _) => (-1, 0)
    :delete(id) | :change(id, _) => (id, 0)
    :move(id, _) | :swap(id) => (id, 1)
  }
}

// Every side of no, one or two edits, for cases in which either side makes two.
internal fn sides_for_two_edits(size: Size, is_ordered: Bool) -> List<Edit> {
  steps = steps_for_two_edits(size, is_ordered)
  var sides = short_sides(steps)
  for first_at, first in steps {
    for second_at, second in steps {
      // Two edits are listed just one way, unless their order shows in the document.
      side = Edit.of(first, second)
      if (first_at < second_at or side.block() is not none) and side.fits(size) { sides.push(side) }
    }
  }

  sides
}

// Those of them that make no edit or one.
internal fn short_sides_for_two_edits(size: Size, is_ordered: Bool) -> List<Edit> {
  short_sides(steps_for_two_edits(size, is_ordered))
}

fn steps_for_two_edits(size: Size, is_ordered: Bool) -> List<Step> {
  possible_steps(size, is_ordered, max_new_items, [higher_version, higher_version + 1])
}

fn short_sides(steps: [Step]) -> List<Edit> {
  [Edit.keep].list() + steps.map(made => Edit.of(made))
}

// Every edit of a base that inserts one of so many new items, or writes one of these versions, or
// needs neither. They're in the base's order, which is how an example lists a side's two.
fn possible_steps(size: Size, is_ordered: Bool, new_items: Size, versions: [Size]) -> List<Step> {
  var steps = List<Step>()
  for at in 0..=size {
    for id in size..size + new_items { steps.push(:insert(id, at, none)) }
    if is_ordered {
      for gap in 0..=size { steps.push(:move(at, gap)) }
      steps.push(:swap(at))
    }

    steps.push(:delete(at))
    for version in versions { steps.push(:change(at, version)) }
  }

  steps.filter(made => Edit.of(made).fits(size))
}

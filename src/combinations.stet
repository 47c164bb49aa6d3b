// Sorts cases into rows by their combination of edits, both for a report and for a sample.

import ./cases { Case }
import ./edits { EditKind }

// Two kinds of edit, whichever side made which, in the order that EditKind lists them.
internal type Combination = (EditKind, EditKind)

internal fn combination(one: EditKind, other: EditKind) -> Combination {
  if Int(one) <= Int(other) { (one, other) } else { (other, one) }
}

internal fn combination_of(case: Case) -> Combination {
  combination(case.ours.kind(), case.theirs.kind())
}

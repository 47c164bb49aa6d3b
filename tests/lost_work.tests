// Grades merges that are right but for one habit that loses work, with the default sizes.

import mergeintent { Case, Harm, Item, Options, Report, Tally, grade }
import ../src/helpers { document }
import ../src/script { each_case }

type Items = List<Item>
type Documents = (Items, Items, Items)

fn documents_of(case: Case) -> Documents {
  (case.base_items(), case.our_items(), case.their_items())
}

// Grades a merge that looks up a right answer, and then lets `spoil` have the last word.
fn grade_spoiled(options: Options, spoil: fn(Documents, Items?) -> Items?) -> Report<Items> {
  var key = Map<Documents, Items?>()
  each_case(options, case => key[documents_of(case)] = case.accepted().first())
  grade(
    items => copy items,
    list => some(copy list),
    (base, ours, theirs) => spoil((base, ours, theirs), key[(base, ours, theirs)]),
    options,
  )
}

fn harms_found(tally: Tally) -> List<Harm> { Harm.all.filter(harm => tally.cases_with(harm) > 0) }

// Returns the columns that count one answer to three documents, in a run that's otherwise right.
fn columns(base: Str, ours: Str, theirs: Str, merged: Str) -> Text {
  documents = (document(base), document(ours), document(theirs))
  answer = if merged == "conflict" { none } else { document(merged) }
  options = Options { min_items: documents.0.size, max_items: documents.0.size }
  var times_tried = 0
  report = grade_spoiled(options, (given, right) => {
    if given != documents { return right }
    times_tried += 1
    answer
  })

  if times_tried == 0 { return "not tried" }
  expect times_tried == 1
  if report.total.cautious > 0 { return "Cautious" }
  if report.total.damaged == 0 { return "Correct" }
  harms_found(report.total).map(harm => harm.title).join(", ")
}

test columns {
  "A1", "A0", "A1", "A0"       => "Correct"
  "A1", "A0", "A1", "A1"       => "Lost, Resurrected"
  "A1", "A0", "A2", "conflict" => "Correct"
  "A1", "A0", "A2", "A0"       => "Missed conflict"
  "A1", "A0", "A2", "A2"       => "Missed conflict"
  "A1", "A2", "A0", "A2"       => "Missed conflict"
  "A1", "A0", "A0", "A0"       => "Correct"
}

// Each item gets the greatest version that either side has of it.
fn with_greatest_versions(merged: [Item], sides: [Item]) -> Items {
  merged.map(item => {
    sides.filter(other => other.id == item.id).max_by(other => other.version) else item
  })
}

test "a merge that keeps the greater of two versions loses a downgrade" {
  report = grade_spoiled(Options { is_ordered: each(true, false) }, ((_, ours, theirs), right) => {
    right.map(merged => with_greatest_versions(merged, ours + theirs))
  })

  expect harms_found(report.total) == [:lost_work, :resurrected]
  row = report.row(:change, :keep) else panic("a change is tried alone")
  expect row.tally.cases_with(:lost_work) == row.tally.cases() / 2
  expect "{row.examples[0]}".contains("(changes A1 to A0)")
}

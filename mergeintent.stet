// Grades a three-way merge function on paired edits whose intended combination is known.

pub module

import ./src/cases
import ./src/edits
import ./src/grading
import ./src/items
import ./src/numbering
import ./src/reports
import ./src/script
import ./src/tallies
import ./src/verdicts

// What's asked of a merge.
pub type Item = items.Item
pub type Edit = edits.Edit
pub type SingleEdit = edits.SingleEdit
pub type EditKind = edits.EditKind
pub type Case = cases.Case
pub type Numbering = numbering.Numbering
pub type Distance = cases.Distance
pub type Options = script.Options

// How it did.
pub type Answer = verdicts.Answer
pub type Verdict = verdicts.Verdict
pub type Damage = verdicts.Damage
pub type Harm = tallies.Harm
pub type Tally = tallies.Tally
pub type Trial<Doc: Owned> = reports.Trial<Doc>
pub type Row<Doc: Owned> = reports.Row<Doc>
pub type Report<Doc: Owned> = reports.Report<Doc>
pub type Unreadable = grading.Unreadable

// Grades a merge of text.
//
// `build` has to write each item's `marker()` exactly once, in order, and may put any other text
// around them. `merge` is given the base, ours and theirs, and returns none for a conflict. If
// either of them fails, so does this call.
//
// A clean result is garbled unless it's just what `build` writes for the markers in it, which
// catches a lost brace or comma. So `build` is also given lists with repeated or unknown items. If
// the merge reformats its result, use `grade` with `find_items`.
pub fn grade_text<E>(
  build: readonly fn([Item]) -> Text fails E,
  merge: fn(Str, Str, Str) -> Text? fails E,
  options: Options = Options {},
) -> Report<Text> fails E | Unreadable {
  grade<Text, E>(
    build,
    text => {
      found = find_items(text)
      if build(found) == text { found } else { none }
    },
    (base, ours, theirs) => merge(base, ours, theirs),
    options,
  )
}

// Grades a merge of any type of document.
//
// `build` makes a document of some items. `read_items` lists a document's items in order, with any
// repeats, or returns none if it's malformed. `merge` is given the base, ours and theirs, and
// returns none for a conflict. If any of them fails, so does this call.
pub fn grade<Doc: Owned, E>(
  build: fn([Item]) -> Doc fails E,
  read_items: fn(Doc) -> List<Item>? fails E,
  merge: fn(Doc, Doc, Doc) -> Doc? fails E,
  options: Options = Options {},
) -> Report<Doc> fails E | Unreadable {
  grading.grade(build, read_items, merge, options)
}

// Judges one answer, as for an example that's kept as a regression test.
pub fn judge(case: Case, answer: Answer) -> Verdict { verdicts.judge(case, answer) }

// Lists the items whose markers are in a text, in order and with any repeats.
pub fn find_items(text: Str) -> List<Item> { items.find_items(text) }

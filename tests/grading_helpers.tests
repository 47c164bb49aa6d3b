// Helpers for the tests that grade a merge, whose documents are just lists of items.

import mergeintent { Case, Harm, Options, Report, Tally, grade }
import ../src/helpers { Documents, Items, document, documents_of, three_documents }
import ../src/script { each_case }

pub fn grade_lists(merge: fn(Items, Items, Items) -> Items?, options: Options) -> Report<Items> {
  grade(list => copy list, list => some(copy list), merge, options)
}

// The documents that a run gives the merge, in order.
pub fn documents_tried(options: Options) -> List<Documents> {
  var given = List<Documents>()
  _ = grade_lists((base, ours, theirs) => {
    given.push((base, ours, theirs))
    none
  }, options)

  given
}

// The right clean merges of every case, looked up by nothing but its three documents.
pub fn answer_key(options: Options) -> Map<Documents, List<Items>> {
  var key = Map<Documents, List<Items>>()
  each_case(options, case => key[documents_of(case)] = case.accepted())
  key
}

// Grades a merge that looks up a right answer, and then lets `spoil` have the last word.
pub fn grade_spoiled(options: Options, spoil: fn(Documents, Items?) -> Items?) -> Report<Items> {
  key = answer_key(options)
  grade_lists(
    (base, ours, theirs) => spoil((base, ours, theirs), key[(base, ours, theirs)].first()),
    options,
  )
}

pub fn harms_found(tally: Tally) -> List<Harm> {
  Harm.all.filter(harm => tally.cases_with(harm) > 0)
}

// Finds the case whose documents are written as "base / ours / theirs", in a run with the default
// sizes. It has to be tried both ways round or not at all, and just once.
pub fn scripted(documents: Str, is_ordered: Bool = true) -> Case? {
  (base, ours, theirs) = three_documents(documents)
  var found = List<Case>(), mirrored = 0
  each_case(only_size(base.size, is_ordered), case => {
    our_items = case.our_items()
    if (our_items != ours and our_items != theirs) or case.base_items() != base { return }
    if our_items == ours and case.their_items() == theirs { found.push(case) }
    if our_items == theirs and case.their_items() == ours { mirrored += 1 }
  })

  expect found.size <= 1 and mirrored == found.size
  found.first()
}

fn only_size(size: Size, is_ordered: Bool) -> Options {
  Options { min_items: size, max_items: size, is_ordered }
}

// Grades a merge that gives this answer, a document or "conflict", to one scripted case, and is
// otherwise right. Returns none if there's no such case.
pub fn grade_answer(documents: Str, merged: Str, is_ordered: Bool = true) -> Report<Items>? {
  case = try scripted(documents, is_ordered)
  wanted = documents_of(case)
  answer = if merged == "conflict" { none } else { document(merged) }
  var times_tried = 0
  report = grade_spoiled(only_size(case.size, is_ordered), (given, right) => {
    if given != wanted { return right }
    times_tried += 1
    answer
  })

  expect times_tried == 1
  report
}

// The columns that count that answer.
pub fn columns(documents: Str, merged: Str, is_ordered: Bool = true) -> Text {
  report = grade_answer(documents, merged, is_ordered) else return "not tried"
  if report.total.cautious > 0 { return "Cautious" }
  if report.total.damaged == 0 { return "Correct" }
  harms_found(report.total).map(harm => harm.title).join(", ")
}

// Runs a merge function on each scripted case, or on a sample of them.

import ./cases { Case }
import ./items { Item }
import ./reports { Place, Report, Trial, belongs_in }
import ./sampling { Sample }
import ./script { Options, each_case }
import ./tallies { Column, is_counted_in }
import ./verdicts { Answer, Verdict, judge }

// A document that was built from these items didn't read back as them. The mistake is in the
// builder or the reader, and grading any further would blame it on the merge.
pub data Unreadable { built_from: List<Item>, read_back: List<Item>? }

pub Unreadable is Shown {
  fn text(self) -> Text {
    outcome = if @read_back is some(items) { "reads back as {items}" } else { "can't be read back" }
    "the document that was built from {@built_from} {outcome}"
  }
}

pub fn grade<Doc: Owned, E>(
  build: fn([Item]) -> Doc fails E,
  read_items: fn(Doc) -> List<Item>? fails E,
  merge: fn(Doc, Doc, Doc) -> Doc? fails E,
  options: Options,
) -> Report<Doc> fails E | Unreadable {
  claim if succeeds and options.max_cases_per_row is none { result.cases_left_out == 0 }

  sample = Sample.new(options)
  var report = Report<Doc>.new()
  spec var tried: List<(Case, Verdict)> = []
  spec var scripted = 0
  prove counts_just(report, tried)
  each_case(options, case => {
    // The report is right after each case, for the cases so far.
    invariant counts_just(report, tried)
    invariant report.cases_left_out == scripted - tried.size
    invariant if options.max_cases_per_row is none { report.cases_left_out == 0 }

    spec scripted += 1
    if not sample.has(case) {
      spec earlier = report
      report.leave_out_case()
      proof counts_no_more(earlier, report, tried)  // This keeps the search short.
      return
    }

    trial = try_case(case, build, read_items, merge)
    spec (before, verdict) = (report, trial.verdict)
    prove trial.case == case  // This keeps the search short.
    report.record(trial)
    proof counts_one_more(before, report, tried, case, verdict)
    spec tried += [(case, verdict)]
  })

  // README.md promises these. They aren't claims only because a claim can't name a `spec var`.
  prove counts_just(report, tried)
  prove report.cases_left_out == scripted - tried.size
  report
}

fn try_case<Doc: Owned, E>(
  case: Case,
  build: fn([Item]) -> Doc fails E,
  read_items: fn(Doc) -> List<Item>? fails E,
  merge: fn(Doc, Doc, Doc) -> Doc? fails E,
) -> Trial<Doc> fails E | Unreadable {
  claim if succeeds { result.case == case }

  // The merge is given documents that read as the case's, and it's judged on what it returns.
  claim if succeeds {
    reads_back(read_items(result.base), case.base_items(), case.is_ordered)
      and reads_back(read_items(result.ours), case.our_items(), case.is_ordered)
      and reads_back(read_items(result.theirs), case.their_items(), case.is_ordered)
  }

  claim if succeeds {
    identical(result.merged, merge(result.base, result.ours, result.theirs))
  }

  claim if succeeds {
    if result.merged is some(document) {
      if read_items(document) is some(items) {
        result.answer == :clean(items)
      } else {
        result.answer is :garbled
      }
    } else {
      result.answer is :conflict
    }
  }

  claim if succeeds { result.verdict == judge(case, result.answer) }

  // It's only blamed if each right answer would have been read rightly.
  claim if succeeds and result.verdict is :damaged(_) {
    every items in case.accepted() { reads_back(read_items(build(items)), items, case.is_ordered) }
  }

  base = readable_document(case.base_items(), case.is_ordered, build, read_items)
  ours = readable_document(case.our_items(), case.is_ordered, build, read_items)
  theirs = readable_document(case.their_items(), case.is_ordered, build, read_items)
  merged = merge(base, ours, theirs)
  answer: Answer = if merged is some(document) {
    if read_items(document) is some(items) { :clean(items) } else { :garbled }
  } else {
    :conflict
  }

  verdict = judge(case, answer)

  // A right merge can be longer or shorter than any of the three documents, so the reader may go
  // wrong only there. Rule that out before the merge is blamed.
  if verdict is :damaged(_) {
    for items in case.accepted() {
      _ = readable_document(items, case.is_ordered, build, read_items)
    }
  }

  Trial { case, base, ours, theirs, merged, answer, verdict }
}

fn readable_document<Doc: Owned, E>(
  items: [Item],
  is_ordered: Bool,
  build: fn([Item]) -> Doc fails E,
  read_items: fn(Doc) -> List<Item>? fails E,
) -> Doc fails E | Unreadable {
  claim if succeeds {
    identical(result, build(items)) and reads_back(read_items(result), items, is_ordered)
  }

  document = build(items)
  read_back = read_items(document)
  if read_back is some(found) and are_same(found, items, is_ordered) { return document }
  fail Unreadable { built_from: items, read_back }
}

fn are_same(found: [Item], items: [Item], is_ordered: Bool) -> Bool {
  claim if result { reads_as(found, items, is_ordered) }
  claim if reads_as(found, items, is_ordered) and items.all_distinct(item => item.id) { result }

  if is_ordered { return found == items }
  found.sorted_by(item => item.id) == items.sorted_by(item => item.id)
}

spec fn reads_back(read_back: List<Item>?, items: [Item], is_ordered: Bool) -> Bool {
  read_back is some(found) and reads_as(found, items, is_ordered)
}

// The same versions of the same items, as many times each, and in the same order if that matters.
spec fn reads_as(found: [Item], items: [Item], is_ordered: Bool) -> Bool {
  if is_ordered { found == items } else { is_permutation(found, items) }
}

// Each number in each table is the count of the cases that were tried and belong there.
spec fn counts_just<Doc: Owned>(report: Report<Doc>, tried: [(Case, Verdict)]) -> Bool {
  opaque

  every place: Place {
    every column: Column {
      report.count(place, column) == tried.count(
        ((case, verdict)) => belongs_in(place, case) and is_counted_in(column, verdict)
      )
    }
  }
}

proof fn counts_one_more<Doc: Owned>(
  before: Report<Doc>,
  after: Report<Doc>,
  tried: [(Case, Verdict)],
  case: Case,
  verdict: Verdict,
) {
  require counts_just(before, tried), after.is_one_more_than(before, case, verdict)

  claim counts_just(after, tried + [(case, verdict)])
}

proof fn counts_no_more<Doc: Owned>(
  before: Report<Doc>,
  after: Report<Doc>,
  tried: [(Case, Verdict)],
) {
  require counts_just(before, tried)
  require identical(after.total, before.total), identical(after.by_distance, before.by_distance)
  require identical(after.rows, before.rows)

  claim counts_just(after, tried)
}

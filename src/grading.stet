// Runs a merge function on each scripted case.

import ./items { Item }
import ./reports { Report, Trial }
import ./script { Options, each_case }
import ./verdicts { Answer, judge }

// A document that was built from these items didn't read back as them. The mistake is in the
// builder or the reader, and grading any further would blame it on the merge.
pub data Unreadable { built_from: List<Item>, read_back: List<Item>? }

pub Unreadable is Shown {
  fn text(self) -> Text {
    outcome = if @read_back is some(items) { "reads back as {items}" } else { "can't be read back" }
    "the document that was built from {@built_from} {outcome}"
  }
}

pub fn grade<Doc: Owned, E>(
  build: fn([Item]) -> Doc fails E,
  read_items: fn(Doc) -> List<Item>? fails E,
  merge: fn(Doc, Doc, Doc) -> Doc? fails E,
  options: Options,
) -> Report<Doc> fails E | Unreadable {
  var report = Report<Doc>.new()
  each_case(options, case => {
    base = readable_document(case.base_items(), case.is_ordered, build, read_items)
    ours = readable_document(case.our_items(), case.is_ordered, build, read_items)
    theirs = readable_document(case.their_items(), case.is_ordered, build, read_items)
    merged = merge(base, ours, theirs)
    answer: Answer = if merged is some(document) {
      if read_items(document) is some(items) { :clean(items) } else { :garbled }
    } else {
      :conflict
    }

    verdict = judge(case, answer)

    // A right merge can be longer or shorter than any of the three documents, so the reader may go
    // wrong only there. Rule that out before the merge is blamed.
    if verdict is :damaged(_) {
      for items in case.accepted() {
        _ = readable_document(items, case.is_ordered, build, read_items)
      }
    }

    report.record(Trial { case, base, ours, theirs, merged, answer, verdict })
  })

  report
}

fn readable_document<Doc: Owned, E>(
  items: [Item],
  is_ordered: Bool,
  build: fn([Item]) -> Doc fails E,
  read_items: fn(Doc) -> List<Item>? fails E,
) -> Doc fails E | Unreadable {
  claim if succeeds {
    read_items(result) is some(found) and reads_as(found, items, is_ordered)
  }

  document = build(items)
  read_back = read_items(document)
  if read_back is some(found) and are_same(found, items, is_ordered) { return document }
  fail Unreadable { built_from: items, read_back }
}

fn are_same(found: [Item], items: [Item], is_ordered: Bool) -> Bool {
  claim if result { reads_as(found, items, is_ordered) }
  claim if reads_as(found, items, is_ordered) and items.all_distinct(item => item.id) { result }

  if is_ordered { return found == items }
  found.sorted_by(item => item.id) == items.sorted_by(item => item.id)
}

// The same versions of the same items, as many times each, and in the same order if that matters.
spec fn reads_as(found: [Item], items: [Item], is_ordered: Bool) -> Bool {
  if is_ordered { found == items } else { is_permutation(found, items) }
}

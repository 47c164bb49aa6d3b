// Helpers for any test. Those that run a merge are in tests/grading_helpers.tests.

import ./cases { Case }
import ./items { Item, find_items, items_text }
import ./script { Options, each_case }

pub type Items = List<Item>

// The base, ours and theirs.
pub type Documents = (Items, Items, Items)

pub fn documents_of(case: Case) -> Documents {
  (case.base_items(), case.our_items(), case.their_items())
}

pub fn cases_for(options: Options) -> List<Case> {
  var found = List<Case>()
  each_case(options, case => found.push(case))
  found
}

// Reads a document that's written as it prints, such as "A1 C1 B2" or "empty".
pub fn document(text: Str) -> Items {
  found = text.words().list().flat_map(word => find_items("item{word}"))
  expect items_text(found) == text
  found
}

// Reads three that are written as "base / ours / theirs".
pub fn three_documents(text: Str) -> Documents {
  [base, ours, theirs] =
    text.split('/').map(one => document(one.trim())) else panic("there are three")
  (base, ours, theirs)
}

// The ids of the nearest items of the base on either side of an item, where the base's ids are
// below its size. The start is -1, and the end is the size.
pub fn neighbors(size: Size, items: [Item], id: Size) -> (Int, Int) {
  at = items.find_where(item => item.id == id) else panic("the document has the item")
  (
    items[..at].last_where(item => item.id < size).map(item => Int(item.id)) else -1,
    items[at + 1..].first_where(item => item.id < size)?.id else size,
  )
}

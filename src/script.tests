import ./items { Item }

fn cases_for(options: Options) -> List<Case> {
  var found = List<Case>()
  each_case(options, case => found.push(case))
  found
}

test "an empty base has only insertions" {
  pairs = cases_for(Options { max_items: 0 }).map(case => (case.ours, case.theirs))
  expect pairs == [
    (:keep, :insert(0, 0)),
    (:insert(0, 0), :keep),
    (:insert(0, 0), :insert(0, 0)),
    (:insert(0, 0), :insert(1, 0)),
  ]
}

test "every pair of edits is scripted" {
  // Four items allow 5 insertions, 4 deletions, 4 changes and 6 moves, and a side may do nothing.
  // Each pair of insertions, and each change that both sides make, has a rival too.
  found = cases_for(Options { min_items: 4, max_items: 4 })
  expect found.size == 20 * 20 - 1 + 5 * 5 + 4
  expect found.has(Case { size: 4, ours: :change(1, 2), theirs: :change(1, 3) })
}

// Otherwise one answer would be right for one case and wrong for another.
test "no two cases show a merge the same three documents" {
  var seen = Set<(List<Item>, List<Item>, List<Item>)>()
  each_case(Options {}, case => {
    documents = (case.base_items(), case.our_items(), case.their_items())
    expect not seen.has(documents)
    seen.add(documents)
  })

  expect seen.size > 10_000
}

import ./helpers { cases_for }

// Each row gets the limit or one fewer, both ways round, with a contradiction if it has any. Each
// size of base gets about its share, and so do the cases in which both sides make the same edits.
fn expect_a_fair_sample(options: Options, limit: Size) {
  sample = Sample.new(Options { ..options, max_cases_per_row: limit })
  rows = cases_for(options)
    .group_by(case => { [Int(case.ours.kind()), Int(case.theirs.kind())].sorted() })

  for _, row in rows {
    tried = row.filter(case => sample.has(case))
    if row.size <= limit { expect tried == row } else { expect limit - 1 <= tried.size <= limit }
    expect Set.of(tried.map(case => Case { ..case, ours: case.theirs, theirs: case.ours }))
      == Set.of(tried)
    expect tried.any(case => case.is_contradictory()) == row.any(case => case.is_contradictory())

    for size, cases in row.group_by(case => case.size) {
      expect_about_its_share(
        tried.count(case => case.size == size),
        tried.size,
        cases.size,
        row.size,
      )
    }

    alike = row.count(case => case.ours == case.theirs)
    tried_alike = tried.count(case => case.ours == case.theirs)
    expect_about_its_share(tried_alike, tried.size, alike, row.size)
    expect (tried_alike > 0) == (alike > 0)
  }
}

// It's off by less than two pairs.
fn expect_about_its_share(tried_part: Int, tried: Int, part: Int, whole: Int) {
  expect (tried_part * whole - tried * part).abs() < 4 * whole
}

test "each row of the default run gets a fair sample" {
  set_time_limit(120s)
  expect_a_fair_sample(Options { is_ordered: each(true, false) }, each(10, 100, 1001))
}

test "each row of a small run gets a fair sample, whatever the limit" {
  set_time_limit(120s)
  (min_items, max_items) = each((0, 1), (0, 3), (3, 3))
  is_ordered = each(true, false)
  options = Options { min_items, max_items, is_ordered, max_items_for_two_edits: 0 }
  expect_a_fair_sample(options, each(10..=100))
}

test "a sample is fair when there are more sizes than picks" {
  set_time_limit(120s)
  expect_a_fair_sample(Options { max_items: 12, max_items_for_two_edits: none }, each(10, 11))
}

// No move or insertion contradicts the one side with two edits that a larger base has.
test "a sample is fair when a row's contradictions are all on its few smallest bases" {
  set_time_limit(120s)
  expect_a_fair_sample(
    Options { max_items: 14, max_items_for_two_edits: Size(each(1, 3)) },
    each(10, 11),
  )
}

test "each row gets a fair sample, whichever sizes have two edits" {
  set_time_limit(120s)
  min_items = Size(each(0..=4))
  options = Options {
    min_items,
    max_items: min_items + each(1, 4),
    is_ordered: each(true, false),
    max_items_for_two_edits: Size(each(1..=3)),
  }

  expect_a_fair_sample(options, each(10, 11, 13, 20))
}

test "with no limit, every case is in the sample" {
  sample = Sample.new(Options {})
  each_case(Options {}, case => { expect sample.has(case) })
}

import ./src/helpers { Documents, Items, documents_of }
import ./src/script { each_case }
import ./tests/grading_helpers { answer_key, grade_lists, harms_found }

const small = Options { max_items: 4, max_items_for_two_edits: 1 }

test "a perfect grade is possible" {
  key = answer_key(small)
  report = grade_lists((base, ours, theirs) => key[(base, ours, theirs)].last(), small)
  expect report.total.correct == key.size and report.total.cases() == key.size
  expect report.rows.size == 20 and report.rows.all(row => row.examples.is_empty())
}

test "a merge that always gives up is cautious, and does no damage" {
  report = grade_lists((_, _, _) => none, small)
  expect report.total.correct == answer_key(small).count((_, right) => right.is_empty())
  expect report.total.cautious == answer_key(small).count((_, right) => not right.is_empty())
  expect report.total.damaged == 0 and harms_found(report.total).is_empty()
}

test "by default, every scripted case is graded" {
  expect grade(list => copy list, list => some(copy list), (_, _, _) => none).total.cases()
    == 193_884
}

test "a merge that takes one side loses the other's work" {
  takes_ours = each(true, false)
  report = grade_lists((_, ours, theirs) => if takes_ours { ours } else { theirs }, small)
  expect report.total.cautious == 0
  expect report.row(:keep, :insert).map(row => harms_found(row.tally)) == some([:lost_work])
  expect report.row(:move, :keep).map(row => harms_found(row.tally)) == some([:lost_work])
  expect report.row(:delete, :delete).map(row => harms_found(row.tally)) == some([:resurrected])
  expect report.total.cases_with(:missed_conflict)
    == answer_key(small).count((_, right) => right.is_empty())
}

test "each case is counted once, and each problem has the smallest example that shows it" (
  seed: u8,
) {
  // This merge picks among right and wrong answers in a way that's arbitrary, but repeats.
  key = answer_key(small)
  var verdicts_seen = List<(Case, Verdict)>(), answers = Map<Documents, Items?>()
  each_case(small, case => {
    documents = documents_of(case)
    choices = [
      none,
      key[documents].last(),
      documents.0,
      documents.1.reversed(),
      documents.1 + documents.2,
    ]
    merged = choices[(answers.size * answers.size / 7 + Int(seed)) % choices.size]
    answers[documents] = merged
    verdicts_seen.push(
      (case, judge(case, if merged is some(list) { :clean(list) } else { :conflict }))
    )
  })

  report = grade_lists((base, ours, theirs) => answers[(base, ours, theirs)], small)
  expect report.rows.sum(row => row.tally.cases()) == key.size
  for distance, tally in report.by_distance {
    expect_tally(tally, verdicts_seen.filter(((case, _)) => case.distance() == distance))
  }

  expect report.by_distance.values().sum(tally => tally.cases()) == key.size
  expect_tally(report.total, verdicts_seen)
  for row in report.rows {
    kinds = Set.of([row.kinds.0, row.kinds.1])
    in_row =
      verdicts_seen.filter(((case, _)) => Set.of([case.ours.kind(), case.theirs.kind()]) == kinds)
    expect_tally(row.tally, in_row)
    expect row.by_distance.values().sum(tally => tally.cases()) == in_row.size
    for distance, tally in row.by_distance {
      expect_tally(tally, in_row.filter(((case, _)) => case.distance() == distance))
    }

    examples = row.examples.map(trial => (trial.case, trial.verdict))
    expect examples.all(example => in_row.has(example))
    expect row.examples.all(
      trial => answers[(trial.base, trial.ours, trial.theirs)] == trial.merged
    )
    expect smallest_problems(examples) == smallest_problems(in_row)

    // No example just repeats the problems of those before it.
    for at in 0..examples.size {
      expect smallest_problems(examples[..=at]).size > smallest_problems(examples[..at]).size
    }
  }
}

fn expect_tally(tally: Tally, judged: [(Case, Verdict)]) {
  expect tally.correct == judged.count(((_, verdict)) => verdict is :correct)
  expect tally.cautious == judged.count(((_, verdict)) => verdict is :cautious)
  expect tally.damaged == judged.count(((_, verdict)) => verdict is :damaged(_))
  for harm in Harm.all {
    expect tally.cases_with(harm)
      == judged.count(((_, verdict)) => tallies.harms_in(verdict).has(harm))
  }
}

// The size of the smallest base that shows each problem.
fn smallest_problems(judged: [(Case, Verdict)]) -> Map<Text, Size> {
  var sizes = Map<Text, Size>()
  for (case, verdict) in judged {
    var problems: List<Text> = tallies.harms_in(verdict).map(harm => "{harm}")
    if verdict is :cautious { problems.push("cautious") }
    for problem in problems {
      sizes[problem] = min(case.size, sizes.get(problem) else case.size)
    }
  }

  sizes
}

// A right or a wrong answer, chosen by all that's in the three documents.
fn arbitrary_merge(seed: u8, base: Items, ours: Items, theirs: Items) -> Items? {
  var mixed = Int(seed)
  for item in base + ours + theirs { mixed = (mixed * 31 + item.id * 5 + item.version) % 1009 }
  choices: List<Items?> = [none, base, ours, theirs, ours.reversed(), ours + theirs]
  choices[mixed % choices.size]
}

test "a merge's grade doesn't depend on which side it calls ours" (seed: u8) {
  options = Options { ..small, is_ordered: each(true, false) }
  report = grade_lists((base, ours, theirs) => arbitrary_merge(seed, base, ours, theirs), options)
  mirrored = grade_lists((base, ours, theirs) => arbitrary_merge(seed, base, theirs, ours), options)
  expect mirrored.total == report.total
  expect mirrored.rows.map(row => row.by_distance) == report.rows.map(row => row.by_distance)
}

test "with a limit on each row, a grade still doesn't depend on which side is ours" (seed: u8) {
  options = Options { ..small, is_ordered: each(true, false), max_cases_per_row: 10 + seed % 16 }
  [report, mirrored] = [false, true].map(
    is_mirrored => grade_lists(
      (base, ours, theirs) => if is_mirrored {
        arbitrary_merge(seed, base, theirs, ours)
      } else {
        arbitrary_merge(seed, base, ours, theirs)
      },
      options,
    )
  ) else panic("there are two runs")

  expect report.cases_left_out > 0 and mirrored.total == report.total
  expect mirrored.rows.map(row => row.by_distance) == report.rows.map(row => row.by_distance)
}

test "a reader's mistake isn't blamed on the merge" {
  expect grade(
    list => copy list,
    list => some(list.reversed()),
    (_, _, _) => none,
  ) fails Unreadable { .. }
  failure = Unreadable { built_from: [Item { id: 0 }], read_back: some([]) }
  expect "{failure}" == "the document that was built from [A1] reads back as []"
  expect "{Unreadable { ..failure, read_back: none }}".ends_with("[A1] can't be read back")
}

data ToolMissing {}

test "a merge's own failure stops the run, and isn't taken for a conflict" {
  expect grade(
    list => copy list,
    list => some(copy list),
    (_, _, _) => fail ToolMissing {},
  ) fails ToolMissing {}
}

import mergeintent { Answer, Case, Harm, Item, Options, Report, Tally, grade, grade_text, judge }

fn indented(items: [Item]) -> Text { items.map(item => "\t{item.marker()}\n").join("") }

// Gives up if the two sides agree, and otherwise takes ours.
fn careless_report(options: Options) -> Report<Text> {
  grade_text(indented, (_, ours, theirs) => if ours == theirs { none } else { "{ours}" }, options)
}

test "a report prints its tables, then its damage and then its cautious conflicts" {
  options = Options { max_items: 0, max_items_for_two_edits: none }
  expect "{careless_report(options)}" == """
    Edits            Cases  Correct  Cautious  Damaged  Lost  Resurrected  Missed conflict  Misordered  Corrupted
    insert + insert      5        .         1        4     2            .                2           .          .
    insert alone         2        1         .        1     1            .                .           .          .
    Total                7        1         1        5     3            .                2           .          .

    Distance       Cases  Correct  Cautious  Damaged  Lost  Resurrected  Missed conflict  Misordered  Corrupted
    one side only      2        1         .        1     1            .                .           .          .
    same item          3        .         1        2     .            .                2           .          .
    same place         2        .         .        2     2            .                .           .          .

    Silent damage: insert + insert, same place
      base    empty
      ours    A1     (inserts A at the end)
      theirs  B1     (inserts B at the end)
      merged  A1
      wanted  A1 B1 or B1 A1
      - B1 is missing

    Silent damage: insert + insert, same item
      base    empty
      ours    A1     (inserts A at the end)
      theirs  A2     (inserts A2 at the end)
      merged  A1
      wanted  a conflict
      - contradictory edits were merged without a conflict

    Silent damage: insert alone, one side only
      base    empty
      ours    empty  (changes nothing)
      theirs  A1     (inserts A at the end)
      merged  empty
      wanted  A1
      - A1 is missing

    Cautious conflict: insert + insert, same item
      base    empty
      ours    A1          (inserts A at the end)
      theirs  A1          (inserts A at the end)
      merged  a conflict
      wanted  A1
    """
}

test "a row has a table of its own distances, from near to far" {
  report = careless_report(Options { max_items: 3 })
  row = report.row(:delete, :change) else panic("deletions are paired with changes")
  expect row.distance_table() == """
    Distance      Cases  Correct  Cautious  Damaged  Lost  Resurrected  Missed conflict  Misordered  Corrupted
    same item        24        .         .       24     .            .               24           .          .
    adjacent         24        .         .       24    12           24                .           .          .
    1 item apart      8        .         .        8     4            8                .           .          .
    """
}

test "an example can show the documents themselves" {
  report = careless_report(Options { min_items: 2, max_items: 2 })
  row = report.row(:delete, :change) else panic("deletions are paired with changes")
  expect row.examples[0].side_by_side(text => text) == """
    | base      | ours      | theirs    | merged
    | → itemA1  | → itemB1  | → itemA2  | → itemB1
    | → itemB1  |           | → itemB1  |
    """
}

test "conflict markers in a clean result print as garbled, and a conflict prints as one" {
  options = Options { max_items: 0 }
  marked = grade_text(indented, (_, ours, theirs) => "<<<<<<<\n{ours}=======\n{theirs}", options)
  expect "{marked.rows[0].examples[0]}".ends_with(
    "merged  garbled\n  wanted  A1\n  - the result isn't a well-formed document"
  )

  refused = grade_text(indented, (_, _, _) => none, options)
  expect refused.rows[0].examples[0].side_by_side(text => text).ends_with("| a conflict")
}

test "an example shows a last line that has lost its newline" {
  report = grade_text(indented, (_, ours, _) => "{ours.trim_end()}", Options { max_items: 0 })
  expect report.rows[0].examples[0].side_by_side(text => text) == """
    | base  | ours       | theirs     | merged
    |       | → itemA1↵  | → itemA1↵  | → itemA1
    """
}

fn blank_runs(longest: Size) -> List<Text> {
  if longest == 0 { return [""] }
  blanks = [" ", "\t", "\r", "\n", "\u{feff}"]
  blank_runs(0) + blank_runs(longest - 1).flat_map(run => blanks.map(blank => run + blank))
}

test "no two garbled results look alike, whatever blank space is around them" {
  var drawings = Set<Text>()
  for before in blank_runs(1) {
    for after in blank_runs(3) {
      merged = "{before}itemA1{after}"
      report = grade_text(indented, (_, _, _) => merged, Options { max_items: 0 })
      drawing = report.rows[0].examples[0].side_by_side(text => text)
      expect not drawings.has(drawing)
      drawings.add(drawing)
    }
  }
}

// Goes wrong in each way, and in some ways more often than others.
fn erratic_report() -> Report<List<Item>> {
  var turn = 0
  grade(
    items => copy items,
    list => some(copy list),
    (base, ours, theirs) => {
      turn += 1
      choices: List<List<Item>?> = [none, none, base, ours, theirs, ours.reversed(), ours + theirs]
      choices[turn % choices.size]
    },
    Options { max_items: 3 },
  )
}

// Reads back the numbers on the line of a table that has this title.
fn printed_counts(printed: Str, title: Str) -> List<Int> {
  line = printed.lines().first_where(line => line.starts_with("{title}  ")) else return []
  line[title.size..].words()
    .map(word => if word == "." { 0 } else { word.to_int() else panic("a count") })
}

fn counts(tally: Tally) -> List<Int> {
  harms = [Harm.lost_work, :resurrected, :missed_conflict, :misordered, :corrupted]
  [tally.cases(), tally.correct, tally.cautious, tally.damaged].list()
    + harms.map(harm => tally.cases_with(harm))
}

test "every count is printed in its own line and column" {
  report = erratic_report()
  totals = counts(report.total)
  expect Set.of(totals).size == totals.size and not totals.has(0)  // So a mix-up would show.
  expect printed_counts(report.table(), "Total") == totals
  for distance, tally in report.by_distance {
    expect printed_counts(report.distance_table(), "{distance}") == counts(tally)
  }

  for row in report.rows {
    (one, other) = row.kinds
    title = if other is :keep { "{one.name} alone" } else { "{one.name} + {other.name}" }
    expect printed_counts(report.table(), title.replace("two_edits", "two edits"))
      == counts(row.tally)
    for distance, tally in row.by_distance {
      expect printed_counts(row.distance_table(), "{distance}") == counts(tally)
    }
  }
}

test "every example is printed, with all that's wrong with it" {
  report = erratic_report()
  printed = "{report}"
  expect report.rows.any(row => row.examples.size > 3)
  for row in report.rows {
    for trial in row.examples {
      text = "{trial}"
      expect printed.count(text) == 1
      expect text.contains("wanted  a conflict") == trial.case.is_contradictory()
      if trial.verdict is :damaged(found) {
        expect text.ends_with(found.map(damage => "\n  - {damage}").join(""))
      }
    }
  }
}

test "a verdict prints as its title, and then each damage" {
  case = Case { size: 2, ours: :delete(0), theirs: :change(1, 2) }
  expect "{judge(case, :clean([Item { id: 1, version: 2 }]))}" == "Correct"
  expect "{judge(case, :conflict)}" == "Cautious conflict"
  expect "{judge(case, :clean(case.base_items()))}"
    == "Silent damage: B2 is missing; A1 was removed, but is back; B1 was removed, but is back"
}

test "an answer prints as it does in an example" {
  answers: List<Answer> = [
    :conflict,
    :garbled,
    :clean([]),
    :clean([Item { id: 1 }, Item { id: 0 }]),
  ]
  expect answers.map(answer => "{answer}") == ["a conflict", "garbled", "empty", "B1 A1"]
}

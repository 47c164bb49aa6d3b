import mergeintent { Item, Options, Report, grade_text }

fn indented(items: [Item]) -> Text { items.map(item => "\t{item.marker()}\n").join("") }

// Gives up if the two sides agree, and otherwise takes ours.
fn careless_report(options: Options) -> Report<Text> {
  grade_text(indented, (_, ours, theirs) => if ours == theirs { none } else { "{ours}" }, options)
}

test "a report prints its tables, then its damage and then its cautious conflicts" {
  expect "{careless_report(Options { max_items: 0 })}" == """
    Edits            Cases  Correct  Cautious  Damaged  Lost  Resurrected  Missed conflict  Misordered  Corrupted
    insert + insert      2        .         1        1     1            .                .           .          .
    insert alone         2        1         .        1     1            .                .           .          .
    Total                4        1         1        2     2            .                .           .          .

    Distance       Cases  Correct  Cautious  Damaged  Lost  Resurrected  Missed conflict  Misordered  Corrupted
    one side only      2        1         .        1     1            .                .           .          .
    same item          1        .         1        .     .            .                .           .          .
    same place         1        .         .        1     1            .                .           .          .

    Silent damage: insert + insert, same place
      base    empty
      ours    A1     (inserts A at the end)
      theirs  B1     (inserts B at the end)
      merged  A1
      wanted  A1 B1 or B1 A1
      - B1 is missing

    Silent damage: insert alone, one side only
      base    empty
      ours    empty  (changes nothing)
      theirs  A1     (inserts A at the end)
      merged  empty
      wanted  A1
      - A1 is missing

    Cautious conflict: insert + insert, same item
      base    empty
      ours    A1          (inserts A at the end)
      theirs  A1          (inserts A at the end)
      merged  a conflict
      wanted  A1
    """
}

test "a row has a table of its own distances, from near to far" {
  report = careless_report(Options { max_items: 3 })
  row = report.row(:delete, :change) else panic("deletions are paired with changes")
  expect row.distance_table() == """
    Distance      Cases  Correct  Cautious  Damaged  Lost  Resurrected  Missed conflict  Misordered  Corrupted
    same item        12        .         .       12     .            .               12           .          .
    adjacent         12        .         .       12     6           12                .           .          .
    1 item apart      4        .         .        4     2            4                .           .          .
    """
}

test "an example can show the documents themselves" {
  report = careless_report(Options { min_items: 2, max_items: 2 })
  row = report.row(:delete, :change) else panic("deletions are paired with changes")
  expect row.examples[0].side_by_side(text => text) == """
    | base      | ours      | theirs    | merged
    | → itemA1  | → itemB1  | → itemA2  | → itemB1
    | → itemB1  |           | → itemB1  |
    """
}

test "conflict markers in a clean result print as garbled, and a conflict prints as one" {
  options = Options { max_items: 0 }
  marked = grade_text(indented, (_, ours, theirs) => "<<<<<<<\n{ours}=======\n{theirs}", options)
  expect "{marked.rows[0].examples[0]}".ends_with(
    "merged  garbled\n  wanted  A1\n  - the result isn't a well-formed document"
  )

  refused = grade_text(indented, (_, _, _) => none, options)
  expect refused.rows[0].examples[0].side_by_side(text => text).ends_with("| a conflict")
}

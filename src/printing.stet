// Writes a report for people to read.

part of reports

import unicode
import ./items { items_text }

// Prints as both tables and then the examples, with silent damage first.
pub Report<Doc: Owned> is Shown {
  fn text(self) -> Text {
    var damaged = List<Text>(), cautious = List<Text>()
    for row in @rows {
      for trial in row.examples {
        edit examples = if trial.verdict is :cautious { cautious } else { damaged }
        examples.push("{trial}")
      }
    }

    ([@table(), @distance_table()].list() + damaged + cautious).join("\n\n")
  }
}

// Prints as each side's edits, the items in each document, and what was wrong.
pub Trial<Doc: Owned> is Shown {
  fn text(self) -> Text {
    case = @case
    versions: List<List<Text>> = [
      ["base", items_text(case.base_items())],
      [
        "ours",
        items_text(case.our_items()),
        "({case.ours.description(case.size, case.numbering())})",
      ],
      [
        "theirs",
        items_text(case.their_items()),
        "({case.theirs.description(case.size, case.numbering())})",
      ],
      ["merged", "{@answer}"],
    ]

    var lines: List<Text> = [
      "{@verdict.title()}: {combination_title(combination_of(case))}, {case.distance()}",
    ]

    for line in unicode.format_table(versions, []).lines() { lines.push("  {line}") }
    lines.push("  wanted  {wanted_text(case)}")
    if @verdict is :damaged(found) {
      for damage in found { lines.push("  - {damage}") }
    }

    lines.join("\n")
  }
}

// A line for each combination of edits. The columns after Damaged say what kind of damage it was.
// If any case was left out, a last line says how many were tried.
pub fn Report.table(self) -> Text {
  rows = @rows.map(row => cells(combination_title(row.kinds), row.tally))
  printed = format_counts("Edits", rows + [cells("Total", @total)])
  if @cases_left_out == 0 { return printed }
  "{printed}\nTried {@total.cases()} of {@total.cases() + @cases_left_out} cases"
}

// The same counts for each distance between the two edits, over all combinations.
pub fn Report.distance_table(self) -> Text { format_by_distance(@by_distance) }

// One combination's counts for each distance between the two edits.
pub fn Row.distance_table(self) -> Text { format_by_distance(@by_distance) }

// Sets the documents themselves side by side, as `show` writes them. If the result is garbled,
// their blank space is drawn too, since that may be all that's wrong with it.
pub fn Trial.side_by_side(self, show: fn(Doc) -> Text) -> Text {
  merged = if @merged is some(document) { show(document) } else { "a conflict" }
  draws_blanks = @answer is :garbled
  columns = [
    column("base", show(@base), draws_blanks),
    column("ours", show(@ours), draws_blanks),
    column("theirs", show(@theirs), draws_blanks),
    column("merged", merged, draws_blanks),
  ]

  height = columns.map(lines => lines.size).max() else panic("there are four columns")
  rows = List.filled_by(height, at => columns.map(lines => "| {lines.get(at) else ""}"))
  unicode.format_table(rows, []).lines().map(line => line.trim_end()).join("\n")
}

// A tab can't be lined up inside a column, so it's always drawn as an arrow.
fn column(title: Str, document: Str, draws_blanks: Bool) -> List<Text> {
  text: Text = if draws_blanks { with_blanks_drawn(document) } else { document }
  ["{title}"].list() + text.lines().map(line => line.replace("\t", "→ "))
}

fn with_blanks_drawn(text: Str) -> Text {
  text.replace(" ", "·").replace("\r", "␍").replace("\n", "↵\n").replace("\u{feff}", "<BOM>")
}

fn format_by_distance(tallies: Map<Distance, Tally>) -> Text {
  distances = tallies.keys().sorted_by(distance => distance.rank())
  format_counts("Distance", distances.map(distance => cells("{distance}", tallies[distance])))
}

fn format_counts(subject: Str, rows: List<List<Text>>) -> Text {
  var heading: List<Text> = [subject, "Cases", "Correct", "Cautious", "Damaged"]
  for harm in Harm.all { heading.push(harm.title) }
  alignments = List.filled_by(heading.size, at => if at == 0 { unicode.Align.left } else { :right })
  unicode.format_table([heading].list() + rows, alignments).trim_end()
}

// A zero is written as a dot, so that the problems stand out.
fn cells(title: Str, tally: Tally) -> List<Text> {
  counts = [tally.cases(), tally.correct, tally.cautious, tally.damaged].list()
    + Harm.all.map(harm => tally.cases_with(harm))
  ["{title}"].list() + counts.map(count => if count == 0 { "." } else { "{count}" })
}

fn combination_title(kinds: Combination) -> Text {
  first = kind_title(kinds.0)
  if kinds.1 is :keep { "{first} alone" } else { "{first} + {kind_title(kinds.1)}" }
}

fn kind_title(kind: EditKind) -> Text { kind.name.replace("_", " ") }

fn wanted_text(case: Case) -> Text {
  if case.is_contradictory() { return "a conflict" }
  accepted = case.accepted().map(items => items_text(items)).join(" or ")
  if case.is_ordered { accepted } else { "{accepted}, in any order" }
}

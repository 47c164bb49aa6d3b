// Grades Stet's own line merge, first on plain lines and then on records that share most of their
// lines, as entries in a settings file do.

import diff
import mergeintent { Item, grade_text }

fn lines(items: [Item]) -> Text { items.map(item => "{item.marker()}\n").join("") }

fn records(items: [Item]) -> Text { items.map(item => record(item)).join("") }

fn record(item: Item) -> Text {
  "[[server]]\nname = {item.name()}\nenabled = true\nport = 80\nnote = {item.marker()}\n"
}

fn merge_lines(base: Str, ours: Str, theirs: Str) -> Text? {
  diff.merge(base, ours, theirs).text().map(merged => merged.utf8_lossy())
}

fn main() {
  Console.print("ONE LINE FOR EACH ITEM\n\n{grade_text(lines, merge_lines)}")

  report = grade_text(records, merge_lines)
  Console.print("\nFIVE LINES FOR EACH ITEM\n\n{report.table()}")
  if report.row(:delete, :move) is some(row)
      and row.examples.first_where(trial => trial.verdict is :damaged(_)) is some(trial) {
    Console.print("\n{trial}\n\n{trial.side_by_side(text => text)}")
  }
}

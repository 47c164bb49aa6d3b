// Collects a merge's verdicts into a table by combination of edits, with examples of what went
// wrong.

part printing

import ./cases { Case, Distance }
import ./edits { EditKind }
import ./tallies { Tally, harms_in }
import ./verdicts { Answer, Verdict }

// One case, with the documents that the merge was given and what came of it.
pub data Trial<Doc: Owned> {
  case: Case,
  base: Doc,
  ours: Doc,
  theirs: Doc,
  // This is none for a conflict.
  merged: Doc?,
  answer: Answer,
  verdict: Verdict,
}

// The cases for two kinds of edit, whichever side made which.
pub data Row<Doc: Owned> {
  kinds: (EditKind, EditKind),
  tally: Tally = Tally.new(),
  by_distance: Map<Distance, Tally> = Map(),
  // The smallest case of each kind of harm, and of a cautious conflict. One may show several harms.
  examples: List<Trial<Doc>> = [],
}

pub type Report<Doc: Owned> {
  pub readonly total: Tally,
  pub readonly by_distance: Map<Distance, Tally>,
  pub readonly rows: List<Row<Doc>>,
}

internal fn Report.new() -> Report<Doc> {
  Report { total: Tally.new(), by_distance: Map(), rows: [] }
}

// Returns the row for two kinds of edit, in either order, or none if no case combined them.
pub fn Report.row(self, one: EditKind, other: EditKind) -> read Row<Doc>? {
  @rows.first_where(row => row.kinds == combination(one, other))
}

// Trials have to come from the smallest to the largest, since the first of each kind is kept.
internal fn Report.record(edit self, take trial: Trial<Doc>) {
  distance = trial.case.distance()
  @total.record(trial.verdict)
  @by_distance.get_or_insert(distance, Tally.new()).record(trial.verdict)

  at = @find_or_add_row(kinds_of(trial.case))
  edit row = @rows[at]
  is_example = is_new_problem(row.tally, trial.verdict)
  row.tally.record(trial.verdict)
  row.by_distance.get_or_insert(distance, Tally.new()).record(trial.verdict)
  if is_example { row.examples.push(trial) }
}

// The rows are kept in the order that EditKind lists its cases.
fn Report.find_or_add_row(edit self, kinds: (EditKind, EditKind)) -> Size {
  at = @rows.partition_point(row => row_order(row.kinds) < row_order(kinds))
  if @rows.get(at)?.kinds != kinds { @rows.insert(at, Row { kinds }) }
  at
}

fn row_order(kinds: (EditKind, EditKind)) -> (Int, Int) { (Int(kinds.0), Int(kinds.1)) }

fn kinds_of(case: Case) -> (EditKind, EditKind) {
  combination(case.ours.kind(), case.theirs.kind())
}

fn combination(one: EditKind, other: EditKind) -> (EditKind, EditKind) {
  if Int(one) <= Int(other) { (one, other) } else { (other, one) }
}

fn is_new_problem(so_far: Tally, verdict: Verdict) -> Bool {
  match verdict {
    :correct => false
    :cautious => so_far.cautious == 0
    :damaged(_) => harms_in(verdict).any(harm => so_far.cases_with(harm) == 0)
  }
}

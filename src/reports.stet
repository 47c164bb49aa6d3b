// Collects a merge's verdicts into a table by combination of edits, with examples of what went
// wrong.

part printing

import ./cases { Case, Distance }
import ./combinations { Combination, combination, combination_of }
import ./edits { EditKind }
import ./tallies { Column, Harm, Tally, harms_in, is_counted_in }
import ./verdicts { Answer, Verdict }

// One case, with the documents that the merge was given and what came of it.
pub data Trial<Doc: Owned> {
  case: Case,
  base: Doc,
  ours: Doc,
  theirs: Doc,
  // This is none for a conflict.
  merged: Doc?,
  answer: Answer,
  verdict: Verdict,
}

// The cases for two kinds of edit, whichever side made which.
pub data Row<Doc: Owned> {
  kinds: (EditKind, EditKind),
  tally: Tally = Tally.new(),
  by_distance: Map<Distance, Tally> = Map(),
  // The smallest case of each kind of harm, and of a cautious conflict. One may show several harms.
  examples: List<Trial<Doc>> = [],
}

pub type Report<Doc: Owned> {
  pub readonly total: Tally,
  pub readonly by_distance: Map<Distance, Tally>,
  pub readonly rows: List<Row<Doc>>,
  // How many cases weren't tried, because their rows were over the limit. No other count has them.
  pub readonly cases_left_out: Int,
}
  // No combination has two rows.
  claim @rows.strictly_sorted((one, other) => row_order(one.kinds) < row_order(other.kinds))
  claim every row in @rows { row.shows_its_problems() }

internal fn Report.new() -> Report<Doc> {
  claim every place: Place {
    every column: Column { result.count(place, column) == 0 }
  }

  Report { total: Tally.new(), by_distance: Map(), rows: [], cases_left_out: 0 }
}

// Returns the row for two kinds of edit, in either order, or none if no case combined them.
pub fn Report.row(self, one: EditKind, other: EditKind) -> read Row<Doc>? {
  @rows.first_where(row => row.kinds == combination(one, other))
}

internal fn Report.leave_out_case(edit self) { @cases_left_out += 1 }

// Trials have to come from the smallest to the largest, since the first of each kind is kept.
internal fn Report.record(edit self, take trial: Trial<Doc>) {
  claim @is_one_more_than(old self, trial.case, trial.verdict)

  // An example is a whole trial, just as it happened.
  claim every row in @rows {
    every example in row.examples {
      identical(example, trial) or any earlier in old @rows {
        any kept in earlier.examples { identical(example, kept) }
      }
    }
  }

  distance = trial.case.distance()
  @total.record(trial.verdict)
  @by_distance.get_or_insert(distance, Tally.new()).record(trial.verdict)

  at = @find_or_add_row(combination_of(trial.case))
  @rows[at].record(trial, distance)
}

fn Row.record(edit self, take trial: Trial<Doc>, distance: Distance) {
  proved require pairs(trial.case, @kinds.0, @kinds.1), @shows_its_problems()

  claim @kinds == old @kinds, @shows_its_problems()
  claim identical(@examples, old @examples) or identical(@examples, old @examples + [trial])

  is_example = is_new_problem(@tally, trial.verdict)
  @tally.record(trial.verdict)
  @by_distance.get_or_insert(distance, Tally.new()).record(trial.verdict)
  if is_example { @examples.push(trial) }
}

// The rows are kept in the order that EditKind lists its cases.
fn Report.find_or_add_row(edit self, kinds: Combination) -> Size {
  claim result < @rows.size and @rows[result].kinds == kinds
  claim identical(@rows, old @rows)
    or (identical(@rows.without(result), old @rows)
      and identical(@rows[result], Row<Doc> { kinds }))

  at = @rows.partition_point(row => row_order(row.kinds) < row_order(kinds))
  if @rows.get(at)?.kinds != kinds { @rows.insert(at, Row { kinds }) }
  at
}

fn row_order(kinds: Combination) -> (Int, Int) { (Int(kinds.0), Int(kinds.1)) }

fn is_new_problem(so_far: Tally, verdict: Verdict) -> Bool {
  match verdict {
    :correct => false
    :cautious => so_far.cautious == 0
    :damaged(_) => harms_in(verdict).any(harm => so_far.cases_with(harm) == 0)
  }
}

// Each kind of problem that a row counts has an example, and each example is one of its problems.
spec fn Row.shows_its_problems(self) -> Bool {
  (@tally.cautious == 0 or any example in @examples { example.verdict is :cautious })
    and (every harm: Harm {
      @tally.cases_with(harm) == 0
        or any example in @examples { is_counted_in(:harm(harm), example.verdict) }
    })
    and every example in @examples {
      pairs(example.case, @kinds.0, @kinds.1) and example.verdict is not :correct
    }
}

// Each line that a report's tables can have, so that one claim can cover them all.
internal spec type Place =
  | total
  | distance(Distance)
  | row(EditKind, EditKind)
  | row_distance(EditKind, EditKind, Distance)

// The number that a user finds there, where a line that's absent has only zeros.
internal spec fn Report.count(self, place: Place, column: Column) -> Int {
  match place {
    :total => @total.count(column)
    :distance(distance) => count_at(@by_distance, distance, column)
    :row(one, other) => if @row(one, other) is some(row) { row.tally.count(column) } else { 0 }
    :row_distance(one, other, distance) => if @row(one, other) is some(row) {
      count_at(row.by_distance, distance, column)
    } else {
      0
    }
  }
}

// The case is counted once in each of its own lines and columns, and every other count is the same.
internal spec fn Report.is_one_more_than(
  self,
  before: Report<Doc>,
  case: Case,
  verdict: Verdict,
) -> Bool {
  every place: Place {
    every column: Column {
      @count(place, column)
        == before.count(place, column)
          + Int(belongs_in(place, case) and is_counted_in(column, verdict))
    }
  }
}

spec fn count_at(tallies: Map<Distance, Tally>, distance: Distance, column: Column) -> Int {
  if tallies.get(distance) is some(tally) { tally.count(column) } else { 0 }
}

internal spec fn belongs_in(place: Place, case: Case) -> Bool {
  match place {
    :total => true
    :distance(distance) => case.distance() == distance
    :row(one, other) => pairs(case, one, other)
    :row_distance(one, other, distance) => pairs(case, one, other) and case.distance() == distance
  }
}

spec fn pairs(case: Case, one: EditKind, other: EditKind) -> Bool {
  (case.ours.kind() == one and case.theirs.kind() == other)
    or (case.ours.kind() == other and case.theirs.kind() == one)
}

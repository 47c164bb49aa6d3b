// Chooses the cases to try when each row has a limit.
//
// A case and its mirror image, in which the sides are exchanged, are tried or left out together.
// Otherwise a merge's grade would depend on which side it calls ours. A row that has contradictory
// cases always gets one, since no other case can show a missed conflict.

import ./cases { Case }
import ./combinations { Combination, combination_of }
import ./edits { Edit, Step }
import ./items { first_version }
import ./script { Options, each_case }
import ./spreading { spread }

pub type Sample {
  // For each row that's over the limit, its chosen cases, one way round.
  chosen: Map<Combination, Set<Choice>>,
}

// A case's size and sides. Unlike a Case, it isn't checked each time that one is made.
data Choice { size: Size, ours: Edit, theirs: Edit }

fn Choice.of(case: Case) -> Choice {
  Choice { size: case.size, ours: case.ours, theirs: case.theirs }
}

fn Choice.mirrored(self) -> Choice { Choice { ..self, ours: @theirs, theirs: @ours } }

// Goes through the script once to count each row, and again to find the cases that it picked.
pub fn Sample.new(options: Options) -> Sample {
  claim if options.max_cases_per_row is none { result.chosen.is_empty() }

  var sample = Sample { chosen: Map() }
  limit = options.max_cases_per_row else return sample

  var rows = counted_rows(options)
  rows.retain((_, row) => row.cases() > limit)
  if rows.is_empty() { return sample }

  for _, edit row in rows { row.pick(limit) }
  find_picked_cases(options, edit rows)
  for kinds, edit row in rows {
    row.include_a_contradiction()
    sample.chosen[kinds] = row.chosen
  }

  sample
}

fn counted_rows(options: Options) -> Map<Combination, RowDraw> {
  var rows = Map<Combination, RowDraw>()
  each_case_one_way_round(options, case => {
    rows.get_or_insert_by(combination_of(case), () => RowDraw {}).count_case(case)
  })

  rows
}

fn find_picked_cases(options: Options, edit rows: Map<Combination, RowDraw>) {
  each_case_one_way_round(options, case => {
    edit row = rows.get(combination_of(case)) else return
    row.offer(case)
  })
}

pub fn Sample.has(self, case: Case) -> Bool {
  chosen = @chosen.get(combination_of(case)) else return true
  choice = Choice.of(case)
  chosen.has(choice) or chosen.has(choice.mirrored())
}

pub proof fn a_case_goes_with_its_mirror_image(sample: Sample, case: Case, mirrored: Case) {
  require mirrored.size == case.size, mirrored.ours == case.theirs, mirrored.theirs == case.ours

  claim sample.has(mirrored) == sample.has(case)
}

// A case in which both sides make the same edits is its own mirror image, and the rest come in
// pairs. They're drawn apart, so that the first kind isn't favored for needing less room.
data RowDraw {
  alike: Draw = Draw {},
  pairs: Draw = Draw {},
  chosen: Set<Choice> = Set(),
  has_picked_a_contradiction: Bool = false,
  // The first on each size of base, in case none is picked.
  spare_contradictions: List<Choice> = [],
}

fn RowDraw.cases(self) -> Int { @alike.count() + 2 * @pairs.count() }

fn RowDraw.draw_for(self, case: Case) -> edit Draw {
  if case.ours == case.theirs { @alike } else { @pairs }
}

fn RowDraw.count_case(edit self, case: Case) { @draw_for(case).by_size.increment(case.size) }

// This comes to the limit, or to one fewer if there's room for just half a pair.
fn RowDraw.pick(edit self, limit: Size) {
  pairs = limit * @pairs.count() / @cases()
  @pairs.pick(pairs)
  @alike.pick(min(limit - 2 * pairs, @alike.count()))
}

// Cases have to be offered in the order in which they were counted.
fn RowDraw.offer(edit self, case: Case) {
  is_picked = @draw_for(case).is_next_picked()
  if is_picked { @chosen.add(Choice.of(case)) }
  @watch_for_contradictions(case, is_picked)
}

fn RowDraw.watch_for_contradictions(edit self, case: Case, is_picked: Bool) {
  if @has_picked_a_contradiction or not case.is_contradictory() { return }
  if is_picked {
    @has_picked_a_contradiction = true
  } else if @spare_contradictions.last()?.size != case.size {
    @spare_contradictions.push(Choice.of(case))
  }
}

data Trade { given: Choice, taken: Choice }

// If no contradiction was picked, this gives up one pair of cases for a spare one. Their bases are
// as close in size as can be, so that each size keeps its share.
fn RowDraw.include_a_contradiction(edit self) {
  if @has_picked_a_contradiction or @spare_contradictions.is_empty() { return }

  pairs = @chosen.keys().filter(choice => choice.ours != choice.theirs)
  trades = pairs.flat_map(given => @spare_contradictions.map(taken => Trade { given, taken }))
  closest = trades.min_by(trade => (trade.given.size - trade.taken.size).abs())
    else panic("pairs fill most of a row that has contradictions, so some are picked")
  _ = @chosen.swap_remove(closest.given)
  @chosen.add(closest.taken)
}

data Draw {
  // How many there are to draw from, for each size of base, from the smallest up.
  by_size: Map<Size, Int> = Map(),
  picked: Set<Size> = Set(),
  seen: Size = 0,
}

fn Draw.count(self) -> Int { @by_size.values().sum() }

fn Draw.pick(edit self, wanted: Size) {
  @picked = Set.of(spread(wanted, @by_size.values().map(count => Size(count))))
}

fn Draw.is_next_picked(edit self) -> Bool {
  @seen += 1
  @picked.has(@seen - 1)
}

// Visits just one of each case and its mirror image.
fn each_case_one_way_round(options: Options, visit: fn(Case)) {
  each_case(options, case => {
    if side_rank(case.ours) <= side_rank(case.theirs) { visit(case) }
  })
}

type Rank = (Int, Size, Size, Size)

// Any order would do, so long as no two sides tie.
fn side_rank(side: Edit) -> (Rank, Rank) {
  (first, second) = side.steps()
  (rank(first), rank(second))
}

fn rank(made: Step) -> Rank {
  match made {
    :keep => (0, 0, 0, 0)
    :insert(id, gap, version) => (1, id, gap, version else first_version)
    :delete(id) => (2, id, 0, 0)
    :change(id, version) => (3, id, 0, version)
    :move(id, gap) => (4, id, gap, 0)
    :swap(id) => (5, id, 0, 0)
  }
}

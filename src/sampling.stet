// Chooses the cases to try when each row has a limit.
//
// A case and its mirror image, in which the sides are exchanged, are tried or left out together.
// Otherwise a merge's grade would depend on which side it calls ours. A row that has contradictory
// cases always gets one, since no other case can show a missed conflict.

import ./cases { Case }
import ./edits { Edit, EditKind, Step }
import ./items { first_version }
import ./reports { kinds_of }
import ./script { Options, each_case }
import ./spreading { spread }

pub type Sample {
  // For each row that's over the limit, its chosen cases, one way round.
  chosen: Map<(EditKind, EditKind), Set<Choice>>,
}

// A case's size and sides.
type Choice = (Size, Edit, Edit)

// Goes through the script once to count each row, and again to find the cases that it picked.
pub fn Sample.new(options: Options) -> Sample {
  claim if options.max_cases_per_row is none { result.chosen.is_empty() }

  var sample = Sample { chosen: Map() }
  limit = options.max_cases_per_row else return sample

  var rows = Map<(EditKind, EditKind), RowDraw>()
  each_case_one_way_round(options, case => {
    rows.get_or_insert(kinds_of(case), RowDraw {}).draw_for(case).by_size.increment(case.size)
  })

  rows.retain((_, row) => row.cases() > limit)
  if rows.is_empty() { return sample }
  for _, edit row in rows { row.pick(limit) }
  each_case_one_way_round(options, case => {
    edit row = rows.get(kinds_of(case)) else return
    choice = (case.size, case.ours, case.theirs)
    is_picked = row.draw_for(case).is_next_picked()
    if is_picked {
      sample.chosen.get_or_insert(kinds_of(case), Set()).add(choice)
    }

    if not row.has_picked_a_contradiction and case.is_contradictory() {
      row.has_picked_a_contradiction = is_picked
      if row.contradictions.last()?.0 != case.size { row.contradictions.push(choice) }
    }
  })

  for kinds, row in rows {
    if not row.has_picked_a_contradiction and not row.contradictions.is_empty() {
      trade_for_one_of(row.contradictions, edit sample.chosen[kinds])
    }
  }

  sample
}

// Gives up one pair of cases for one of these pairs. Their bases are as close in size as can be, so
// that each size keeps its share.
fn trade_for_one_of(offered: [Choice], edit chosen: Set<Choice>) {
  pairs = chosen.keys().filter(((_, ours, theirs)) => ours != theirs)
  trades = pairs.flat_map(given => offered.map(taken => (given, taken)))
  (given, taken) = trades.min_by(trade => (trade.0.0 - trade.1.0).abs())
    else panic("pairs fill most of a row that has contradictions, so some are picked")
  _ = chosen.swap_remove(given)
  chosen.add(taken)
}

pub fn Sample.has(self, case: Case) -> Bool {
  chosen = @chosen.get(kinds_of(case)) else return true
  chosen.has((case.size, case.ours, case.theirs)) or chosen.has((case.size, case.theirs, case.ours))
}

pub proof fn a_case_goes_with_its_mirror_image(sample: Sample, case: Case, mirrored: Case) {
  require mirrored.size == case.size, mirrored.ours == case.theirs, mirrored.theirs == case.ours

  claim sample.has(mirrored) == sample.has(case)
}

// A case in which both sides make the same edits is its own mirror image, and the rest come in
// pairs. They're drawn apart, so that the first kind isn't favored for needing less room.
data RowDraw {
  alike: Draw = Draw {},
  pairs: Draw = Draw {},
  has_picked_a_contradiction: Bool = false,
  // The first on each size of base, in case none is picked.
  contradictions: List<Choice> = [],
}

fn RowDraw.cases(self) -> Int { @alike.count() + 2 * @pairs.count() }

fn RowDraw.draw_for(self, case: Case) -> edit Draw {
  if case.ours == case.theirs { @alike } else { @pairs }
}

// This comes to the limit, or to one fewer if there's room for just half a pair.
fn RowDraw.pick(edit self, limit: Size) {
  pairs = limit * @pairs.count() / @cases()
  @pairs.pick(pairs)
  @alike.pick(min(limit - 2 * pairs, @alike.count()))
}

data Draw {
  // How many there are to draw from, for each size of base, from the smallest up.
  by_size: Map<Size, Int> = Map(),
  picked: Set<Size> = Set(),
  seen: Size = 0,
}

fn Draw.count(self) -> Int { @by_size.values().sum() }

fn Draw.pick(edit self, wanted: Size) {
  @picked = Set.of(spread(wanted, @by_size.values().map(count => Size(count))))
}

fn Draw.is_next_picked(edit self) -> Bool {
  @seen += 1
  @picked.has(@seen - 1)
}

// Visits just one of each case and its mirror image.
fn each_case_one_way_round(options: Options, visit: fn(Case)) {
  each_case(options, case => {
    if side_rank(case.ours) <= side_rank(case.theirs) { visit(case) }
  })
}

type Rank = (Int, Size, Size, Size)

// Any order would do, so long as no two sides tie.
fn side_rank(side: Edit) -> (Rank, Rank) {
  (first, second) = side.steps()
  (rank(first), rank(second))
}

fn rank(made: Step) -> Rank {
  match made {
    :keep => (0, 0, 0, 0)
    :insert(id, gap, version) => (1, id, gap, version else first_version)
    :delete(id) => (2, id, 0, 0)
    :change(id, version) => (3, id, 0, version)
    :move(id, gap) => (4, id, gap, 0)
    :swap(id) => (5, id, 0, 0)
  }
}

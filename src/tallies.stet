// Counts verdicts, and keeps silent damage apart from cautious conflicts.

import ./verdicts { Damage, Verdict }

// The kinds of silent damage that are counted.
pub table Harm    | title: Str {
  lost_work       | "Lost"
  resurrected     | "Resurrected"
  missed_conflict | "Missed conflict"
  misordered      | "Misordered"
  corrupted       | "Corrupted"
}

// Each case counts as just one of correct, cautious and damaged.
pub type Tally {
  pub readonly correct: Int = 0,
  pub readonly cautious: Int = 0,
  pub readonly damaged: Int = 0,
  harms: Map<Harm, Int> = Map(),
}

Tally is Equal

internal fn Tally.new() -> Tally { Tally {} }

pub fn Tally.cases(self) -> Int { @correct + @cautious + @damaged }

// How many of the damaged cases have this harm. One case can have several.
pub fn Tally.cases_with(self, harm: Harm) -> Int { @harms.get(harm) else 0 }

internal fn Tally.record(edit self, verdict: Verdict) {
  match verdict {
    :correct => @correct += 1
    :cautious => @cautious += 1
    :damaged(_) => @damaged += 1
  }

  for harm in harms_in(verdict) { @harms.increment(harm) }
}

// Lists the kinds of harm in a verdict, once each.
pub fn harms_in(verdict: Verdict) -> List<Harm> {
  claim every harm: Harm {
    result.has(harm)
      == (verdict is :damaged(found) and any damage in found { harm_of(damage) == harm })
  }

  claim result.all_distinct(harm => harm)

  :damaged(found) = verdict else return []
  Harm.all.filter(harm => found.any(damage => harm_of(damage) == harm))
}

table harm_of(damage: Damage) -> Harm {
  :lost(_) or :lost_move(_)                  => :lost_work
  :resurrected(_)                            => :resurrected
  :missed_conflict                           => :missed_conflict
  :misordered(_, _)                          => :misordered
  :duplicated(_) or :invented(_) or :garbled => :corrupted
}

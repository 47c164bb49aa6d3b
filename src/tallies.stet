// Counts verdicts, and keeps silent damage apart from cautious conflicts.

import ./verdicts { Damage, Verdict }

// The kinds of silent damage that are counted.
pub table Harm    | title: Str {
  lost_work       | "Lost"
  resurrected     | "Resurrected"
  missed_conflict | "Missed conflict"
  misordered      | "Misordered"
  corrupted       | "Corrupted"
}

// Each case counts as just one of correct, cautious and damaged.
pub type Tally {
  pub readonly correct: Int = 0,
  pub readonly cautious: Int = 0,
  pub readonly damaged: Int = 0,
  harms: Map<Harm, Int> = Map(),
}
  claim @correct >= 0, @cautious >= 0, @damaged >= 0
  claim every harm: Harm { 0 <= @cases_with(harm) <= @damaged }

Tally is Equal

internal fn Tally.new() -> Tally {
  claim every column: Column { result.count(column) == 0 }

  Tally {}
}

pub fn Tally.cases(self) -> Int {
  claim result == @count(:cases)

  @correct + @cautious + @damaged
}

// How many of the damaged cases have this harm. One case can have several.
pub fn Tally.cases_with(self, harm: Harm) -> Int { @harms.get(harm) else 0 }

internal fn Tally.record(edit self, verdict: Verdict) {
  claim every column: Column {
    @count(column) == (old self).count(column) + Int(is_counted_in(column, verdict))
  }

  match verdict {
    :correct => @correct += 1
    :cautious => @cautious += 1
    :damaged(_) => @damaged += 1
  }

  harms = harms_in(verdict)
  for done, harm in harms {
    invariant every other: Harm {
      (@harms.get(other) else 0) == (old self).cases_with(other) + Int(harms[..done].has(other))
    }

    @harms.increment(harm)
  }
}

// Lists the kinds of harm in a verdict, once each.
pub fn harms_in(verdict: Verdict) -> List<Harm> {
  claim every harm: Harm { result.has(harm) == is_counted_in(:harm(harm), verdict) }
  claim result.all_distinct(harm => harm)

  :damaged(found) = verdict else return []
  Harm.all.filter(harm => found.any(damage => harm_of(damage) == harm))
}

table harm_of(damage: Damage) -> Harm {
  :lost(_) or :lost_move(_) or :lost_swap(_, _) => :lost_work
  :resurrected(_)                               => :resurrected
  :missed_conflict                              => :missed_conflict
  :misordered(_, _) or :split_block(_, _, _)    => :misordered
  :duplicated(_) or :invented(_) or :garbled    => :corrupted
}

// Each count that a table prints, so that one claim can cover them all.
internal spec type Column = cases | correct | cautious | damaged | harm(Harm)

internal spec fn Tally.count(self, column: Column) -> Int {
  match column {
    :cases => @correct + @cautious + @damaged
    :correct => @correct
    :cautious => @cautious
    :damaged => @damaged
    :harm(harm) => @cases_with(harm)
  }
}

internal spec fn is_counted_in(column: Column, verdict: Verdict) -> Bool {
  match column {
    :cases => true
    :correct => verdict is :correct
    :cautious => verdict is :cautious
    :damaged => verdict is :damaged(_)
    :harm(harm) => verdict is :damaged(found) and any damage in found { harm_of(damage) == harm }
  }
}

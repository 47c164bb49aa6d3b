// Helpers for the tests that grade a merge, whose documents are just lists of items.

import mergeintent { Harm, Options, Report, Tally, grade }
import ../src/helpers { Documents, Items, documents_of }
import ../src/script { each_case }

pub fn grade_lists(merge: fn(Items, Items, Items) -> Items?, options: Options) -> Report<Items> {
  grade(list => copy list, list => some(copy list), merge, options)
}

// The right clean merges of every case, looked up by nothing but its three documents.
pub fn answer_key(options: Options) -> Map<Documents, List<Items>> {
  var key = Map<Documents, List<Items>>()
  each_case(options, case => key[documents_of(case)] = case.accepted())
  key
}

// Grades a merge that looks up a right answer, and then lets `spoil` have the last word.
pub fn grade_spoiled(options: Options, spoil: fn(Documents, Items?) -> Items?) -> Report<Items> {
  key = answer_key(options)
  grade_lists(
    (base, ours, theirs) => spoil((base, ours, theirs), key[(base, ours, theirs)].first()),
    options,
  )
}

pub fn harms_found(tally: Tally) -> List<Harm> {
  Harm.all.filter(harm => tally.cases_with(harm) > 0)
}

// Says in English what a side does.

part of edits

import ../items { letters_for }

// Completes a sentence about one side, as in "ours moves A before D". The default numbering is
// wrong for a base that skips an id, as one with no order may, so pass the case's `numbering()`.
pub fn Edit.description(self, size: Size, ids: Numbering = Numbering {}) -> Text {
  (first, second) = @steps()
  if second is :keep { return first.description(size, ids) }
  "{first.description(size, ids)}, and {second.description(size, ids)}"
}

fn Step.description(self, size: Size, ids: Numbering) -> Text {
  match self {
    :keep => "changes nothing"
    :insert(id, gap, version) => {
      name = version.map(named => "{Item { id, version: named }}") else letters_for(id)
      "inserts {name} {gap_description(gap, size, ids, "at")}"
    }
    :delete(id) => "deletes {letters_for(id)}"
    :change(id, version) => "changes {Item { id }} to {Item { id, version }}"
    :move(id, gap) => "moves {letters_for(id)} {gap_description(gap, size, ids, "to")}"
    :swap(id) => "swaps {letters_for(id)} and {letters_for(id + 1)}"
  }
}

fn gap_description(gap: Size, size: Size, ids: Numbering, preposition: Str) -> Text {
  if gap < size { "before {letters_for(ids.id_at(gap))}" } else { "{preposition} the end" }
}

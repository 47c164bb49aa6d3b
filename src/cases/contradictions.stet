// Which edits can't both be kept.

part of cases

// Whether no document could hold all the edits, so that the only right answer is a conflict.
pub fn Case.is_contradictory(self) -> Bool {
  if @is_ordered and @ours.block() is some((first, second)) and @theirs.block() == (second, first) {
    return true
  }

  any_pair(
    aligned_steps(@ours, @theirs),
    aligned_steps(@theirs, @ours),
    (a, b) => contradicts(a, b, @is_ordered) or contradicts(b, a, @is_ordered),
  )
}

// The rules for two edits of one item.
fn contradicts(one: Step, other: Step, is_ordered: Bool) -> Bool {
  match (one, other) {
    (:delete(a), :change(b, _)) | (:delete(a), :move(b, _)) => a == b
    (:change(a, version), :change(b, other_version)) => a == b and version != other_version
    (:move(a, gap), :move(b, other_gap)) => a == b and gap != other_gap
    (:insert(a, gap, version), :insert(b, other_gap, other_version)) =>
      a == b and (version != other_version or (is_ordered and gap != other_gap))
    else => false
  }
}

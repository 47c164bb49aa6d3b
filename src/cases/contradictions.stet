// Which edits can't both be kept.

part of cases

// Whether no document could hold all the edits, so that the only right answer is a conflict.
pub fn Case.is_contradictory(self) -> Bool {
  if @is_ordered and @ours.block() is some((first, second)) and @theirs.block() == (second, first) {
    return true
  }

  are_versions_alike = @ours.new_version() == @theirs.new_version()
  if not are_versions_alike and any_pair(@ours, @theirs, insert_one_item) { return true }

  any_pair(
    @ours.settled(@theirs),
    @theirs.settled(@ours),
    (a, b) => contradicts(a, b, @is_ordered) or contradicts(b, a, @is_ordered),
  )
}

fn insert_one_item(one: SingleEdit, other: SingleEdit) -> Bool {
  (one, other) is (:insert(id, _), :insert(other_id, _)) and id == other_id
}

fn contradicts(one: SingleEdit, other: SingleEdit, is_ordered: Bool) -> Bool {
  match (one, other) {
    (:delete(a), :change(b, _)) | (:delete(a), :move(b, _)) => a == b
    (:change(a, version), :change(b, other_version)) => a == b and version != other_version
    (:move(a, gap), :move(b, other_gap)) => a == b and gap != other_gap
    (:insert(a, gap), :insert(b, other_gap)) => is_ordered and a == b and gap != other_gap
    else => false
  }
}

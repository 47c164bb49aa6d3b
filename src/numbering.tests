test "a base has the lowest ids that aren't skipped, in whatever order those are given" {
  skipped = List.filled_by(4, _ => each(none, some(Size(0)), some(1), some(2), some(4), some(7)))
  var ids = Numbering {}
  for id in skipped { ids = ids.skipping(id) }

  wanted = List.filled_by(9, id => Size(id)).filter(id => not skipped.has(id)).first_items(4)
  expect ids.base_items(4).map(item => item.id) == wanted
  expect wanted.map(id => ids.position_of(id)) == [0, 1, 2, 3]
  for id in 0..9 { expect ids.has(4, id) == wanted.has(id) }
  for id in 0..9 {
    expect ids.skips_any_from(id) == skipped.any(one => one is some(new) and new >= id)
  }

  expect ids.is_plain(4) == (wanted == [0, 1, 2, 3])
}

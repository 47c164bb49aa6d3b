expect spread(0, []).is_empty() and spread(0, [0, 0]).is_empty()
expect spread(5, [2, 0, 3]) == [0, 1, 2, 3, 4]

test "each group gets its share, with no long gap in it" (sizes: List<u8>, number: u16) {
  groups = sizes.map(size => Size(size))
  total = groups.sum()
  wanted = Int(number) % (total + 1)
  picks = spread(wanted, groups)
  expect picks.size == wanted and picks.is_sorted() and Set.of(picks).size == wanted

  var start = 0
  for size in groups {
    inside = picks.filter(at => start <= at < start + size)
    expect (inside.size * total - wanted * size).abs() < max(total, 1)

    edges = [start].list() + inside.map(at => Int(at)) + [start + size]
    for at in 1..edges.size {
      expect (edges[at] - edges[at - 1] - 1) * inside.size <= 2 * size
    }

    start += size
  }

  expect picks.all(at => at < total)
}

test "the picks don't fall in step with a pattern in the cases" {
  period = each(2, 3, 4, 6, 12)
  expect Set.of(spread(100, [1200]).map(at => at % period)).size == period
}

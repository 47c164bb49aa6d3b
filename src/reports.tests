test "the table says how many cases were tried, as soon as one is left out" {
  var report = Report<Bool>.new()
  report.record(Trial {
    case: Case { size: 1, ours: :delete(0), theirs: :keep },
    base: true,
    ours: true,
    theirs: true,
    merged: none,
    answer: :conflict,
    verdict: :cautious,
  })

  whole = report.table()
  expect report.cases_left_out == 0 and not "{report}".contains("Tried")
  for left_out in 1..=2 {
    report.leave_out_case()
    expect report.cases_left_out == left_out
    expect report.table() == "{whole}\nTried 1 of {1 + left_out} cases"
    expect "{report}".starts_with("{report.table()}\n\nDistance")
  }
}

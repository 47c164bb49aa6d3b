import ./helpers { document }

fn of_four(made: Edit) -> (List<Item>, Text) { (made.applied(4), made.description(4)) }

test of_four {
  :keep         => (document("A1 B1 C1 D1"), "changes nothing")
  :insert(4, 0) => (document("E1 A1 B1 C1 D1"), "inserts E before A")
  :insert(5, 4) => (document("A1 B1 C1 D1 F1"), "inserts F at the end")
  :delete(1)    => (document("A1 C1 D1"), "deletes B")
  :change(3, 2) => (document("A1 B1 C1 D2"), "changes D1 to D2")
  :move(0, 3)   => (document("B1 C1 A1 D1"), "moves A before D")
  :move(0, 4)   => (document("B1 C1 D1 A1"), "moves A to the end")
  :move(3, 1)   => (document("A1 D1 B1 C1"), "moves D before B")
  :swap(0)      => (document("B1 A1 C1 D1"), "swaps A and B")
  :swap(2)      => (document("A1 B1 D1 C1"), "swaps C and D")
}

test "a move has to pass at least two items" {
  expect [0, 1, 2, 3, 4, 5].filter(gap => Edit.move(2, Size(gap)).fits(5)) == [0, 5]
}

test "an edit doesn't fit if it's outside the base, reuses an id or does nothing" {
  made = each(
    Edit.insert(3, 0),
    :insert(4, 5),
    :delete(4),
    :change(4, 2),
    :change(0, 1),
    :move(0, 5),
    :swap(3),
  )
  expect not made.fits(4)
}

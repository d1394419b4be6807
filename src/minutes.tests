// With so few minutes, generated spans often touch and overlap.
type Small = Int where 0 <= it <= 12

fn set_of(pairs: [(Int, Int)]) -> Minutes {
  Minutes.of(pairs.filter_map(((start, end)) => Span.between(start, end)))
}

fn pairs_of(set: Minutes) -> List<(Int, Int)> { set.runs.map(run => (run.start, run.end)) }

test "spans that touch or overlap become one run" {
  set = set_of([(8, 9), (3, 5), (0, 3), (1, 2), (6, 8)])
  expect pairs_of(set) == [(0, 5), (6, 9)]
  expect set.count_in(Span { start: 0, end: 9 }) == 8
}

test "taking minutes away can split a run" {
  left = set_of([(0, 10), (20, 30)]).without(set_of([(2, 4), (9, 21), (25, 40)]))
  expect pairs_of(left) == [(0, 2), (4, 9), (21, 25)]
}

test "a window cuts the runs at its edges" {
  set = set_of([(0, 2), (3, 6), (7, 12), (13, 14)])
  expect pairs_of(set.within(Span { start: 2, end: 9 })) == [(3, 6), (7, 9)]
}

test "counts agree with counting minute by minute" (
  a: List<(Small, Small)>,
  b: List<(Small, Small)>,
) {
  var expected = 0
  for minute in 0..12 {
    is_in_a = a.any(((start, end)) => start <= minute < end)
    is_in_b = b.any(((start, end)) => start <= minute < end)
    if is_in_a and not is_in_b { expected += 1 }
  }

  set_a = set_of(a.map(((start, end)) => (Int(start), Int(end))))
  set_b = set_of(b.map(((start, end)) => (Int(start), Int(end))))
  expect set_a.without(set_b).count_in(Span { start: 0, end: 12 }) == expected
}

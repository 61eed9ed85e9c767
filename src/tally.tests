fn unfinished(weight: i128, nights: Int) -> Outcome {
  :unfinished([Lack.of(Stack { weight, nights }, Goal { weight: 100, nights: 3 })])
}

test "a tally says when cells were finished, and what the rest lack" {
  outcomes: List<Outcome> = [
    :finished(1),
    unfinished(0, 0),
    unfinished(10, 3),
    unfinished(1, 1),
    unfinished(100, 2),
    unfinished(100, 3),  // Another filter holds this one back.
    :finished(1),
  ]

  // The answer is the same wherever the cells are split between two tallies.
  split = each(0..=7)
  var tally = Tally.new(2, 1), rest = Tally.new(2, 1)
  for outcome in outcomes[..split] { tally.add(outcome) }
  for outcome in outcomes[split..] { rest.add(outcome) }
  tally.merge(rest)

  expect (tally.cells, tally.finished()) == (7, 2)
  expect tally.finished_by_season == [0, 2]
  expect tally.lacks[0] == Lack {
    short: 4,
    unobserved: 1,
    too_shallow: 2,
    too_few_nights: 2,
    total_shortfall: 1250 + 2500,
    worst_shortfall: 2500,
    most_nights_missing: 2,
  }
}

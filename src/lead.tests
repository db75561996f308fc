fn lead_by_hand(baseline: [Int], candidate: [Int]) -> Int {
  candidate.sum(ours => baseline.sum(theirs => (ours - theirs).sign()))
}

type Value = Int where 0 <= it <= 3  // The largest stands for an unanswered key.

test "the lead counts every pair of trials so far" (rounds: List<(Value, Value)>) {
  var standings = Standings.new(), baseline = List<Int>(), candidate = List<Int>()
  for (theirs, ours) in rounds {
    baseline.push(theirs)
    candidate.push(ours)
    round = Both<Int> { baseline: theirs, candidate: ours }
    standings.add(round.map(value => if value == 3 { none } else { some(value) }))
    expect standings.lead == lead_by_hand(baseline, candidate)
  }
}

test "the chance is never below the share of all deals, with ties or without" (tied: [Value; 12]) {
  values = each(List.filled_by(12, at => at), List.filled_by(12, at => Int(tied[at])))
  var leads = List<Int>()
  for deal in 0..1 << 12 {
    if u64(deal).count_ones() != 6 { continue }

    var hands = [List<Int>(), List<Int>()]
    for at, value in values { hands[(deal >> at) % 2].push(value) }
    leads.push(lead_by_hand(hands[0], hands[1]))
  }

  for lead in -36..=36 {
    share = F64(leads.count(dealt => dealt >= lead)) / F64(leads.size)
    expect chance_of(lead, 6) >= share
  }
}

// The exact chances were counted in Python, from the Gaussian binomial coefficients.
test "the chance is close to the exact one, however many trials there are" {
  (lead, trials, exact) = each(
    (121, 11, 1.41e-6),
    (400, 20, 7.25e-12),
    (360, 20, 1.96e-8),
    (200, 20, 3.07e-3),
    (1000, 40, 2.49e-7),
    (4400, 100, 2.02e-8),
    (12000, 200, 8.12e-8),
  )
  expect exact <= chance_of(lead, trials) <= 15.0 * exact
}

test "the slightest lead in very many trials is no evidence" {
  expect 0.99 < chance_of(1, 1_000_000) < 1.01
}

// Says when a count of trials is too lopsided to be chance (a sign test).
import big { Integer }

// How many outcomes of these tosses have just this many tails (Pascal's triangle).
spec fn with_tails(tails: Int, tosses: Int) -> Int {
  if tosses <= 0 {
    return if tails == 0 { 1 } else { 0 }
  }

  with_tails(tails - 1, tosses - 1) + with_tails(tails, tosses - 1)
}

spec fn with_fewer_tails(tails: Int, tosses: Int) -> Int {
  if tails <= 0 {
    0
  } else {
    with_fewer_tails(tails - 1, tosses) + with_tails(tails - 1, tosses)
  }
}

// Whether a fair coin would give this many heads, or more, at most once in `odds`.
pub spec fn is_one_in(odds: Int, heads: Int, tosses: Int) -> Bool {
  tosses >= 0 and odds * with_fewer_tails(tosses - heads + 1, tosses) <= big.power(2, tosses)
}

// The outcomes are counted exactly, and there are too many for an Int from 63 tosses on.
pub fn is_rare(heads: Size, tosses: Size, odds: Int = 100) -> Bool {
  require heads <= tosses
  claim result == is_one_in(odds, heads, tosses)

  var outcomes = Integer.from_int(0), with_this_many = Integer.from_int(1)
  proof edge_of_triangle(0, tosses)
  for tails in 0..tosses - heads + 1 {
    invariant outcomes.value() == with_fewer_tails(tails, tosses)
    invariant with_this_many.value() == with_tails(tails, tosses)

    proof next_in_row(tails, tosses)
    outcomes = outcomes.add(with_this_many)
    division = with_this_many.mul_int(tosses - tails).div_rem_floor(Integer.from_int(tails + 1))
      else panic("the divisor is above zero")
    with_this_many = division.quotient
  }

  outcomes.mul_int(odds).compare(Integer.from_int(1).shl(tosses)) <= 0
}

proof fn edge_of_triangle(tails: Int, tosses: Int) {
  require tails <= 0
  claim with_tails(tails, tosses) == if tails == 0 { 1 } else { 0 }

  if tosses > 0 {
    edge_of_triangle(tails - 1, tosses - 1)
    edge_of_triangle(tails, tosses - 1)
  }
}

proof fn next_in_row(tails: Int, tosses: Int) {
  require tosses >= 0
  claim with_tails(tails + 1, tosses) * (tails + 1) == with_tails(tails, tosses) * (tosses - tails)

  if tosses > 0 {
    next_in_row(tails - 1, tosses - 1)
    next_in_row(tails, tosses - 1)
  }
}

// Says when a count of trials is too lopsided to be chance (a sign test).
import big { Integer }

// Whether a fair coin would give this many heads, or more, at most once in 100.
//
// The outcomes are counted exactly, and there are too many for an Int from 63 tosses on.
pub fn is_rare(heads: Size, tosses: Size) -> Bool {
  require heads <= tosses

  var outcomes = Integer.from_int(0), with_this_many = Integer.from_int(1)
  for tails in 0..tosses - heads + 1 {
    outcomes = outcomes.add(with_this_many)
    division = with_this_many.mul_int(tosses - tails).div_rem_floor(Integer.from_int(tails + 1))
      else panic("the divisor is above zero")
    with_this_many = division.quotient
  }

  outcomes.mul_int(100).compare(Integer.from_int(1).shl(tosses)) <= 0
}

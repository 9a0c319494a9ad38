// Adds up fractions exactly, so that only their total is rounded. Forty jobs can have a common
// denominator of 120 digits, and floating point would misjudge a total of just a half, or just 1.
import big { Integer }
import ./promises { is_nearest }

pub data Fraction { top: Int, bottom: Int } where bottom > 0

// The fractions add up to `top_of(terms) / bottom_of(terms)`.
pub spec fn bottom_of(terms: [Fraction]) -> Int {
  claim result > 0

  last = terms.last() else return 1
  bottom_of(terms[..terms.size - 1]) * last.bottom
}

pub spec fn top_of(terms: [Fraction]) -> Int {
  claim if every it in terms { it.top >= 0 } { result >= 0 }

  last = terms.last() else return 0
  earlier = terms[..terms.size - 1]
  top_of(earlier) * last.bottom + bottom_of(earlier) * last.top
}

fn total(terms: [Fraction]) -> (Integer, Integer) {
  claim result.0.value() == top_of(terms) and result.1.value() == bottom_of(terms)

  var top = Integer.from_int(0), bottom = Integer.from_int(1)
  for term in terms {
    top = top.mul_int(term.bottom).add(bottom.mul_int(term.top))
    bottom = bottom.mul_int(term.bottom)
  }

  (top, bottom)
}

// A half goes up.
pub fn rounded_total(terms: [Fraction]) -> Int {
  claim is_nearest(result, top_of(terms), bottom_of(terms))
  claim if every it in terms { it.top >= 0 } { result >= 0 }

  (top, bottom) = total(terms)
  division = top.mul_int(2).add(bottom).div_rem_floor(bottom.mul_int(2))
  division?.quotient.to_int() else panic("the total fits an Int")
}

pub fn exceed_one(terms: [Fraction]) -> Bool {
  claim result == (top_of(terms) > bottom_of(terms))

  (top, bottom) = total(terms)
  top.compare(bottom) > 0
}

// How much say each of several values has in the choice of a plan.

must only panic explicitly

import ./problem { JointProblem }

pub spec fn are_good(weights: [F64]) -> Bool {
  (every weight in weights { weight.is_finite() and weight >= 0.0 })
    and any weight in weights { weight > 0.0 }
}

pub fn check(weights: [F64]) fails JointProblem {
  claim succeeds == are_good(weights)

  if weights.find_where(weight => not weight.is_finite() or weight < 0.0) is some(at) {
    fail :bad_weight(at)
  }

  if not weights.any(weight => weight > 0.0) { fail :no_weight }
}

// Returns each value's share of the say. One that never varied has none, unless no weighted value
// did. Those then keep their say, since they all score best with plain runs.
pub fn shares(weights: [F64], has_varied: [Bool]) -> List<F64> {
  require has_varied.size == weights.size
  claim result.size == weights.size
  claim every at, weight in weights {
    if weight == 0.0 { not (result[at] > 0.0) }
  }

  left = List.filled_by(weights.size, at => if has_varied[at] { weights[at] } else { 0.0 })
  if left.any(weight => weight > 0.0) { over_largest(left) } else { over_largest(weights) }
}

// Only the ratios are kept, so that no sum overflows, and a lone weight becomes exactly 1.
pub fn over_largest(weights: [F64]) -> List<F64> {
  claim result.size == weights.size
  claim every at, weight in weights {
    if weight == 0.0 { not (result[at] > 0.0) }
  }

  largest = weights.max() else return []
  weights.map(weight => weight / largest)
}

// A score with no share is passed over, so it has no effect even if it isn't finite.
pub fn average(shares: [F64], scores: [F64]) -> F64 {
  require scores.size == shares.size
  claim identical(result, average_by(shares, scores))

  var total = 0.0, whole = 0.0
  for at, share in shares {
    invariant identical((total, whole), sums(shares, scores, at))

    if share > 0.0 {
      total += share * scores[at]
      whole += share
    }
  }

  total / whole
}

pub spec fn average_by(shares: [F64], scores: [F64]) -> F64 {
  (total, whole) = sums(shares, scores, shares.size)
  total / whole
}

// The weighted sum of the first `count` scores, and the sum of their shares.
spec fn sums(shares: [F64], scores: [F64], count: Int) -> (F64, F64) {
  if count <= 0 or count > min(shares.size, scores.size) { return (0.0, 0.0) }
  (total, whole) = sums(shares, scores, count - 1)
  share = shares[count - 1]
  if share > 0.0 { (total + share * scores[count - 1], whole + share) } else { (total, whole) }
}

// Whatever a value with no share scores, the average is the same.
pub proof fn no_share_is_no_say(shares: [F64], scores: [F64], changed: [F64], count: Int) {
  require scores.size == shares.size and changed.size == shares.size
  require every at, share in shares {
    if share > 0.0 { identical(scores[at], changed[at]) }
  }

  claim identical(sums(shares, scores, count), sums(shares, changed, count))
  claim if count == shares.size {
    identical(average_by(shares, scores), average_by(shares, changed))
  }

  if count > 0 { no_share_is_no_say(shares, scores, changed, count - 1) }
}

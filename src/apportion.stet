// Divides whole points in proportion to weights, by the largest remainder method.

// True if `share` is less than one point away from `points * weight / whole`.
pub spec fn is_fair_share(share: Int, points: Int, weight: Int, whole: Int) -> Bool {
  (share - 1) * whole < points * weight < (share + 1) * whole
}

// Gives each weight its exact share rounded down. The points left over go, one each, to the shares
// that lost most by that rounding, and a tie goes to the earlier one.
pub fn apportion(points: Int, weights: [Int]) -> List<Int> {
  proved require points >= 0,
    every weight in weights { weight >= 0 },
    0 < weights.sum() <= Int.max_value()
  claim result.size == weights.size and result.sum() == points
  claim every at, share in result {
    share >= 0 and is_fair_share(share, points, weights[at], weights.sum())
  }

  whole = weights.sum()
  var shares = List<Int>(), remainders = List<Remainder>()
  for at, weight in weights {
    invariant shares.size == at
    invariant shares.sum() * whole + remainders.sum(r => r.lost) == points * weights[..at].sum()
    invariant remainders.sum(r => r.lost) <= remainders.size * whole
    invariant remainders.all_distinct(r => r.at)
    invariant every i, share in shares {
      share >= 0 and share * whole <= points * weights[i] < (share + 1) * whole
    }

    invariant every r in remainders {
      0 <= r.at < at and r.lost > 0 and shares[r.at] * whole < points * weights[r.at]
    }

    exact = i128(points) * weight
    shares.push(Int(exact / whole))
    if exact % whole > 0 { remainders.push(Remainder { at, lost: Int(exact % whole) }) }
  }

  prove shares.sum() <= points <= shares.sum() + remainders.size
  remainders.sort_by(remainder => -remainder.lost)
  left_over = points - shares.sum()
  spec rounded_down = shares
  for rank in 0..left_over {
    invariant shares.size == weights.size and shares.sum() == rounded_down.sum() + rank
    invariant every i in rank..remainders.size {
      shares[remainders[i].at] == rounded_down[remainders[i].at]
    }

    invariant every i, share in shares {
      share >= 0 and is_fair_share(share, points, weights[i], whole)
    }

    shares[remainders[rank].at] += 1
  }

  shares
}

// Rounding down took `lost / whole` of a point from the share at this position.
data Remainder { at: Int, lost: Int }

// Divides whole points in proportion to weights, by the largest remainder method.

// True if `share` is less than one point away from `points * weight / whole`.
pub spec fn is_fair_share(share: Int, points: Int, weight: Int, whole: Int) -> Bool {
  (share - 1) * whole < points * weight < (share + 1) * whole
}

// How far a share is below its exact value, in units of `1 / whole` of a point.
spec fn shortfall(share: Int, points: Int, weight: Int, whole: Int) -> Int {
  points * weight - share * whole
}

// True if passing a point from one share to another would leave the giver further below its exact
// value than the taker is now, or just as far when the giver is the earlier of the two.
pub spec fn is_rounded_fairly(shares: [Int], points: Int, weights: [Int]) -> Bool {
  whole = weights.sum()
  shares.size == weights.size and every giver in 0..shares.size {
    every taker in 0..shares.size {
      giver_would_lack = shortfall(shares[giver], points, weights[giver], whole) + whole
      taker_lacks = shortfall(shares[taker], points, weights[taker], whole)
      giver_would_lack > taker_lacks or (giver_would_lack == taker_lacks and giver < taker)
    }
  }
}

// Gives each weight its exact share rounded down. The points left over go, one each, to the shares
// that lost most by that rounding, and a tie goes to the earlier one.
pub fn apportion(points: Int, weights: [Int]) -> List<Int> {
  proved require points >= 0,
    every weight in weights { weight >= 0 },
    0 < weights.sum() <= Int.max_value()
  claim result.size == weights.size and result.sum() == points
  claim every at, share in result {
    share >= 0 and is_fair_share(share, points, weights[at], weights.sum())
  }

  claim is_rounded_fairly(result, points, weights)

  whole = weights.sum()
  var shares = List<Int>(), remainders = List<Remainder>()
  for at, weight in weights {
    invariant shares.size == at
    invariant shares.sum() * whole + remainders.sum(r => r.lost) == points * weights[..at].sum()
    invariant remainders.sum(r => r.lost) <= remainders.size * whole
    invariant remainders.all_distinct(r => r.at)
    invariant every i, share in shares {
      share >= 0 and share * whole <= points * weights[i] < (share + 1) * whole
    }

    invariant every r in remainders {
      0 <= r.at < at and r.lost > 0 and shares[r.at] * whole < points * weights[r.at]
    }

    invariant every j in 0..remainders.size {
      every i in 0..j { remainders[i].at < remainders[j].at }
    }

    invariant every r in remainders {
      r.lost == shortfall(shares[r.at], points, weights[r.at], whole)
    }

    invariant every i, share in shares {
      shortfall(share, points, weights[i], whole) == 0 or any r in remainders { r.at == i }
    }

    exact = i128(points) * weight
    shares.push(Int(exact / whole))
    if exact % whole > 0 { remainders.push(Remainder { at, lost: Int(exact % whole) }) }
  }

  prove shares.sum() <= points <= shares.sum() + remainders.size
  remainders.sort_by(remainder => -remainder.lost)
  prove every j in 0..remainders.size {
    every i in 0..j {
      remainders[i].lost > remainders[j].lost
        or (remainders[i].lost == remainders[j].lost and remainders[i].at < remainders[j].at)
    }
  }

  prove every r in remainders {
    r.lost == shortfall(shares[r.at], points, weights[r.at], whole)
  }

  prove every i, share in shares {
    shortfall(share, points, weights[i], whole) == 0 or any r in remainders { r.at == i }
  }

  left_over = points - shares.sum()
  spec rounded_down = shares
  for rank in 0..left_over {
    invariant shares.size == weights.size and shares.sum() == rounded_down.sum() + rank
    invariant every i in rank..remainders.size {
      shares[remainders[i].at] == rounded_down[remainders[i].at]
    }

    invariant every i, share in shares {
      share >= 0 and is_fair_share(share, points, weights[i], whole)
    }

    invariant every i, share in shares {
      share == rounded_down[i]
        or (share == rounded_down[i] + 1 and any k in 0..rank { remainders[k].at == i })
    }

    invariant every k in 0..rank {
      shares[remainders[k].at] == rounded_down[remainders[k].at] + 1
    }

    shares[remainders[rank].at] += 1
  }

  shares
}

// Rounding down took `lost / whole` of a point from the share at this position.
data Remainder { at: Int, lost: Int }

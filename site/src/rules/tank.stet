// The hot-water tank. Water is counted in whole pints, so that none is lost to rounding.

pub const full_tank = 240

pub type Pints = Int where 0 <= it <= full_tank

// Serves each demand in order from `hot` pints, and returns how much of each was met with hot
// water.
pub fn share_out(hot: Pints, demands: [Pints]) -> List<Pints> {
  claim result.size == demands.size
  claim every i in 0..demands.size { result[i] == min(demands[i], hot - result[..i].sum()) }
  claim result.sum() == min(hot, demands.sum())

  var shares = List<Pints>(), left: Pints = hot
  for demand in demands {
    share = min(demand, left)
    shares.push(share)
    left -= share
  }

  shares
}

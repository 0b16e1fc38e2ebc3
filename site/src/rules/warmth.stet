// What hot water does for a plant, and what the lack of it does.
import ./tank { full_tank }

// Leaves begin to turn blue when the tank is down to this many pints.
const tepid_pints = 24

// Vigor and chill run from 0 to 1. A whole tank gives a vigor of 1, and an empty one a chill of 1.
pub fn vigor_from(pints: F64) -> F64 { (pints / F64(full_tank)).pow(0.7) }

pub fn chill_at(hot: Int) -> F64 {
  // Only an empty tank freezes anything, and nothing is blue until the water is tepid.
  claim 0.0 <= result <= 1.0
  claim (result == 1.0) == (hot <= 0) and (result == 0.0) == (hot >= tepid_pints)

  1.0 - F64(hot.clamp(0, tepid_pints)) / F64(tepid_pints)
}

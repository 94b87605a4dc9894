// How much of the stock one run may take. The cheapest cables for one run may leave too few of a
// kind for another that has no choice, so the search sometimes holds some back.
import random { Rng }
import ./site { Site }

pub type Rationing =
  | off                   // all that's left
  | skip_kinds            // none of some kinds
  | at_random             // a random number of some kinds
  | shared_by(runs: Int)  // its share of each kind, if that many runs were alike

// The chance that any one kind is held back, by the ways that only hold back some.
const hold_back_chance = 0.3

// Returns how many cables of each kind a run may take, of those that are left.
pub fn Rationing.allowed(self, site: Site, cables_left: [Int], edit rng: Rng) -> List<Int> {
  List.filled_by(site.stock.size, kind => {
    left = cables_left[kind]
    match self {
      :off => left
      :skip_kinds => if rng.chance(hold_back_chance) { 0 } else { left }
      :at_random => if left > 0 and rng.chance(hold_back_chance) { rng.below(left) } else { left }
      :shared_by(runs) => min(left, site.stock[kind].count.ceil_div(runs))
    }
  })
}

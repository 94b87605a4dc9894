// Looks for a good wiring by unplugging part of a draft and plugging it in again, many times over.
// The seeds and the number of rounds are fixed, so the same site always gets the same plan.
import random
import ./draft { Draft }
import ./placing { Placer }
import ./prices { Prices }
import ./reworking { choose_suspect, rework }
import ./site { Site }

pub type Effort = Int where 1 <= it <= 1000

// Several searches run side by side, since one can get stuck with a poor start.
const search_count = 4

// At first a round is kept even if it costs up to this much more, so the search can cross to a
// better layout. The tolerance falls to nothing by the last round.
const first_tolerance = 10_000

// A search is stuck if it has gone this many rounds and never powered all of the equipment.
const patience = 300

fn search(site: Site, start: Draft, rounds: Int, seed: Int) -> Draft {
  var placer = Placer { rng: random.new(seed) }, current = start
  var equipment = current.unpowered(site)
  placer.rng.shuffle(edit equipment)
  placer.plug_all(site, edit current, equipment)

  // Equipment counts for more with each round that it's left out, until something makes way for it.
  var weights = List.filled(site.units.size, 1)
  var best = current, best_score = current.score(site), current_cost = best_score.cost
  for round in 0..rounds {
    placer.is_stuck = round >= patience and best_score.unpowered > 0
    var trial = copy current
    rework(site, edit trial, edit placer)
    score = trial.score(site)
    if score < best_score {
      best = trial
      best_score = score
    }

    left_out = current.unpowered(site)
    tolerance = placer.rng.below(1 + first_tolerance * (rounds - round) / rounds)
    bar = (left_out.sum(unit => weights[unit]), current_cost + tolerance)
    if (trial.unpowered(site).sum(unit => weights[unit]), score.cost) <= bar {
      current = trial
      current_cost = score.cost
    }

    for unit in left_out { weights[unit] += 1 }
  }

  best
}

// What each piece of equipment costs for each 0.01% that it's over its limit on the drop. A weight
// grows while its equipment is over, until something makes way for it, and then slowly fades.
type DropWeights { by_unit: List<F64>, volts: F64 }

fn DropWeights.new(site: Site) -> DropWeights {
  volts = site.volts else panic("a limit on the drop needs volts")
  DropWeights { by_unit: List.filled(site.units.size, 50.0), volts: F64(volts) }
}

// Being over at all counts as 0.1% more, or a near miss would cost too little to mend.
fn DropWeights.cost(self, excess: [F64]) -> F64 {
  var total = 0.0
  for unit, loss in excess {
    if loss > 0.0 { total += @by_unit[unit] * (loss / @volts + 10.0) }
  }

  total
}

fn DropWeights.update(edit self, excess: [F64]) {
  for unit, loss in excess {
    weight = @by_unit[unit]
    @by_unit[unit] = if loss > 0.0 { weight + 0.5 } else { max(weight * 0.9995, 10.0) }
  }
}

// Searches from a draft that's already wired, for one that keeps the limits on the drop too.
fn search_within_drop(site: Site, start: Draft, rounds: Int, seed: Int) -> Draft {
  var placer = Placer { rng: random.new(seed) }, weights = DropWeights(site)
  var current = start, current_score = start.score(site), excess = start.excess_losses(site)
  var best = start, best_score = current_score
  for round in 0..rounds {
    placer.is_stuck = round >= patience and best_score.unpowered > 0
    var trial = copy current
    trial.prices.excess_drop = prices.excess_drops[placer.rng.below(prices.excess_drops.size)]
    suspect = if placer.rng.chance(0.5) {
      choose_suspect(site, current, excess, edit placer.rng)
    } else {
      none
    }

    rework(site, edit trial, edit placer, suspect)
    score = trial.score(site)
    if score < best_score {
      best = trial
      best_score = score
    }

    trial_excess = trial.excess_losses(site)
    tolerance = placer.rng.below(1 + first_tolerance * (rounds - round) / rounds)
    bar = (current_score.unpowered, F64(current_score.cost + tolerance) + weights.cost(excess))
    if (score.unpowered, F64(score.cost) + weights.cost(trial_excess)) <= bar {
      current = trial
      current_score = score
      excess = trial_excess
    }

    weights.update(excess)
  }

  best
}

// Returns a draft that's at least as good as `start`, at the same prices.
fn improve(site: Site, start: Draft, rounds: Int) -> Draft {
  var drafts = List.filled(search_count, start)
  drafts.parallel_each((seed, edit draft) => {
    draft = if start.prices.excess_drop is none {
      search(site, start, rounds, seed)
    } else {
      search_within_drop(site, start, rounds, seed)
    }
  })

  drafts.min_by(draft => draft.score(site)) else panic("there's at least one search")
}

fn best_ignoring_drop(site: Site, rounds: Int) -> Draft {
  first = improve(site, Draft(site), rounds)
  if first.score(site).is_plan() { return first }

  // Cables may be scarce, so look longer for any plan at all, and only then for a better one.
  var second = improve(site, Draft(site, prices.thrifty), 2 * rounds)
  second.prices = prices.usual
  if second.score(site).is_plan() { return improve(site, second, rounds) }

  if second.score(site) < first.score(site) { second } else { first }
}

// Returns the draft at other prices, with one for the drop. Each round then draws its own for that.
fn minding_drop(draft: Draft, others: Prices) -> Draft {
  var repriced = copy draft
  repriced.prices = Prices { ..others, excess_drop: prices.excess_drops[0] }
  repriced
}

fn best_within_drop(site: Site, start: Draft, rounds: Int) -> Draft {
  first = improve(site, minding_drop(start, prices.usual), 2 * rounds)
  if first.score(site).is_plan() { return first }

  // As before, cables may be scarce. This starts from `first`, so it ends no further from a plan.
  second =
    minding_drop(improve(site, minding_drop(first, prices.thrifty), 2 * rounds), prices.usual)
  if second.score(site).is_plan() { improve(site, second, rounds) } else { second }
}

// Returns the best draft that was found. It may leave equipment out, or be over the limits on the
// phase gap or the drop. The drop comes last, so a limit that's kept anyway changes nothing.
pub fn best_draft(site: Site, effort: Effort = 1) -> Draft {
  rounds = effort * 400 * site.units.size
  draft = best_ignoring_drop(site, rounds)
  if draft.excess_losses(site).all(loss => loss == 0.0) { return draft }
  best_within_drop(site, draft, rounds)
}

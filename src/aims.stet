// What a search is after. It first tries to power everything, with no notice of the drop. If the
// result is over a limit on the drop, it goes on from there to keep those too.
import ./draft { Draft, Score }
import ./placing { Placer }
import ./prices
import ./reworking { choose_suspect, rework }
import ./site { Site }

pub data Attempt { draft: Draft, score: Score }

// A value of an aim is what one search has learned about the equipment that's hard to please.
pub trait Aim {
  // How many times the usual number of rounds the first try gets.
  const first_try_length: Int

  // Whether a second try goes back to the start, or goes on from the first.
  const starts_over: Bool

  score(site: Site, draft: Draft) -> Score

  // Readies a draft for the first round.
  begin(site: Site, edit draft: Draft, edit placer: Placer) -> Self

  // Turns a copy of the current draft into the next one to try.
  change(self, site: Site, edit draft: Draft, edit placer: Placer)

  // Says whether the search moves on to the trial, which may cost up to `tolerance` more. It's
  // asked once in each round, and learns from it.
  accept(edit self, site: Site, current: Attempt, trial: Attempt, tolerance: Int) -> Bool
}

// Equipment weighs more with each round that it's left out, until something makes way for it.
pub type PowerEverything { weights: List<Int> }

fn PowerEverything.weigh(self, units: [Size]) -> Int { units.sum(unit => @weights[unit]) }

pub PowerEverything is Aim {
  first_try_length = 1
  starts_over = true

  fn score(site: Site, draft: Draft) -> Score { draft.score(site) }

  fn begin(site: Site, edit draft: Draft, edit placer: Placer) -> PowerEverything {
    var equipment = draft.unpowered(site)
    placer.rng.shuffle(edit equipment)
    placer.plug_all(site, edit draft, equipment)
    PowerEverything { weights: List.filled(site.units.size, 1) }
  }

  fn change(self, site: Site, edit draft: Draft, edit placer: Placer) {
    rework(site, edit draft, edit placer)
  }

  fn accept(edit self, site: Site, current: Attempt, trial: Attempt, tolerance: Int) -> Bool {
    left_out = current.draft.unpowered(site)
    bar = (@weigh(left_out), current.score.cost + tolerance)
    is_accepted = (@weigh(trial.draft.unpowered(site)), trial.score.cost) <= bar
    for unit in left_out { @weights[unit] += 1 }
    is_accepted
  }
}

// A weight is what a piece of equipment costs for each 0.01% that it's over its limit on the drop,
// in centimeters of cable. It grows in each round that its equipment is over, until something makes
// way for it. It then halves in about 1,400 rounds, so the search doesn't soon undo that.
const first_weight = 50.0
const weight_growth = 0.5
const weight_fading = 0.9995
const min_weight = 10.0

// Being over at all counts as 0.1% more, or a near miss would cost too little to mend.
const near_miss = 10.0

// The chance that a round begins with a run that's to blame for a drop.
const suspect_chance = 0.5

// `excess` has how much more each unit loses than it may, in the current draft.
pub type KeepDropLimits { weights: List<F64>, excess: List<F64>, volts: F64 }

fn KeepDropLimits.weigh(self, excess: [F64]) -> F64 {
  var total = 0.0
  for unit, loss in excess {
    if loss > 0.0 { total += @weights[unit] * (loss / @volts + near_miss) }
  }

  total
}

fn KeepDropLimits.update_weights(edit self) {
  for unit, loss in @excess {
    weight = @weights[unit]
    @weights[unit] = if loss > 0.0 {
      weight + weight_growth
    } else {
      max(weight * weight_fading, min_weight)
    }
  }
}

pub KeepDropLimits is Aim {
  first_try_length = 2
  starts_over = false

  fn score(site: Site, draft: Draft) -> Score { draft.score_with_drop(site) }

  fn begin(site: Site, edit draft: Draft, edit _placer: Placer) -> KeepDropLimits {
    volts = site.volts else panic("a limit on the drop needs volts")
    KeepDropLimits {
      weights: List.filled(site.units.size, first_weight),
      excess: draft.excess_losses(site),
      volts: F64(volts),
    }
  }

  fn change(self, site: Site, edit draft: Draft, edit placer: Placer) {
    placer.drop_price = prices.for_drop[placer.rng.below(prices.for_drop.size)]
    suspect = if placer.rng.chance(suspect_chance) {
      choose_suspect(site, draft, @excess, edit placer.rng)
    } else {
      none
    }

    rework(site, edit draft, edit placer, suspect)
  }

  fn accept(edit self, site: Site, current: Attempt, trial: Attempt, tolerance: Int) -> Bool {
    excess = trial.draft.excess_losses(site)
    bar = (current.score.unpowered, F64(current.score.cost + tolerance) + @weigh(@excess))
    is_accepted = (trial.score.unpowered, F64(trial.score.cost) + @weigh(excess)) <= bar
    if is_accepted { @excess = excess }
    @update_weights()
    is_accepted
  }
}

// Looks for a good wiring by unplugging part of a draft and plugging it in again, many times over.
// The seeds and the number of rounds are fixed, so the same site always gets the same plan.
import random
import ./aims { Aim, Attempt, KeepDropLimits, PowerEverything }
import ./draft { Draft }
import ./placing { Placer }
import ./prices { Prices }
import ./site { Site }

pub type Effort = Int where 1 <= it <= 1000

// A round only changes a few units, so a search's rounds grow with the site. The times in README.md
// are for this many.
const rounds_per_unit = 400

// The second try is the last chance of any plan, so it gets this many times the usual rounds.
const second_try_length = 2

// Several searches run side by side, since one can get stuck with a poor start.
const search_count = 4

// At first a round is kept even if it costs up to this much more, so the search can cross to a
// better layout. The tolerance falls to nothing by the last round.
const first_tolerance = 10_000

// A search is stuck if it has gone this many rounds and never powered all of the equipment.
const patience = 300

fn search<A: Aim>(site: Site, take start: Draft, rounds: Int, seed: Int) -> Draft {
  var placer = Placer { rng: random.new(seed) }
  var aim = A.begin(site, edit start, edit placer)
  var current = Attempt { score: A.score(site, start), draft: start }, best = current
  for round in 0..rounds {
    placer.is_stuck = round >= patience and best.score.unpowered > 0
    var draft = copy current.draft
    aim.change(site, edit draft, edit placer)
    trial = Attempt { score: A.score(site, draft), draft }
    if trial.score < best.score { best = trial }

    tolerance = placer.rng.below(1 + first_tolerance * (rounds - round) / rounds)
    if aim.accept(site, current, trial, tolerance) { current = trial }
  }

  best.draft
}

// Searches at these prices, and returns the best draft at the usual ones.
fn improve<A: Aim>(site: Site, take start: Draft, at: Prices, rounds: Int) -> Attempt {
  start.prices = at
  var drafts = List.filled(search_count, start)
  drafts.parallel_each((seed, edit draft) => { draft = search<A>(site, start, rounds, seed) })

  var best = drafts.min_by(draft => A.score(site, draft)) else panic("there's at least one search")
  best.prices = prices.usual
  Attempt { score: A.score(site, best), draft: best }
}

fn best_for<A: Aim>(site: Site, start: Draft, rounds: Int) -> Draft {
  first = improve<A>(site, start, prices.usual, A.first_try_length * rounds)
  if first.score.is_plan() { return first.draft }

  // Cables may be scarce, so look for any plan at all, and only then for a better one.
  second_start = if A.starts_over { start } else { first.draft }
  second = improve<A>(site, second_start, prices.thrifty, second_try_length * rounds)
  if second.score.is_plan() {
    return improve<A>(site, second.draft, prices.usual, rounds).draft
  }

  // A second try that went on from the first can't have ended further from a plan.
  if A.starts_over and first.score <= second.score { first.draft } else { second.draft }
}

// Returns the best draft that was found. It may leave equipment out, or be over the limits on the
// phase gap or the drop. The drop comes last, so a limit that's kept anyway changes nothing.
pub fn best_draft(site: Site, effort: Effort = 1) -> Draft {
  rounds = effort * rounds_per_unit * site.units.size
  draft = best_for<PowerEverything>(site, Draft(site), rounds)
  if draft.excess_losses(site).all(loss => loss == 0.0) { return draft }
  best_for<KeepDropLimits>(site, draft, rounds)
}

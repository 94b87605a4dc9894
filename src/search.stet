// Looks for a good wiring by unplugging part of a draft and plugging it in again, many times over.
// The seeds and the number of rounds are fixed, so the same site always gets the same plan.
import random { Rng }
import ./draft { Draft }
import ./placing { Placer }
import ./prices
import ./site { Site }

pub type Effort = Int where 1 <= it <= 1000

// Several searches run side by side, since one can get stuck with a poor start.
const search_count = 4

// At first a round is kept even if it costs up to this much more, so the search can cross to a
// better layout. The tolerance falls to nothing by the last round.
const first_tolerance = 10_000

const noise_levels = [0, 500, 3000, 10_000, 100_000]

// Returns up to `count` units, chosen at random among those that pass the test.
fn sample_where(site: Site, edit rng: Rng, count: Size, wanted: fn(Size) -> Bool) -> List<Size> {
  var units = List<Size>()
  for unit in 0..site.units.size {
    if wanted(unit) { units.push(unit) }
  }

  rng.sample(units, count)
}

fn nearest_plugged(site: Site, draft: Draft, center: Size, count: Size) -> List<Size> {
  var units = List<Size>()
  for unit in 0..site.units.size {
    if draft.source(unit) is not none { units.push(unit) }
  }

  units.sort_by_int(unit => site.needed_length(center, unit))
  units.truncate(count)
  units
}

// Chooses units that are likely to be in each other's way.
fn choose_to_unplug(site: Site, draft: Draft, center: Size, edit rng: Rng) -> List<Size> {
  var units = nearest_plugged(site, draft, center, rng.below(7))
  count = rng.between(1, 5)
  units += match rng.below(20) {
    0 => sample_where(site, edit rng, 40, unit => draft.root(unit) == draft.root(center))
    1 => sample_where(site, edit rng, 20, unit => site.units[unit].is_vocal())
    2..=4 =>
      sample_where(site, edit rng, 12, unit => unit == center or draft.source(unit) == center)
    5..=9 if not site.stock.is_empty() => {
      stock = rng.below(site.stock.size)
      sample_where(site, edit rng, count, unit => draft.uses_stock(unit, stock))
    }
    else => sample_where(site, edit rng, count, unit => draft.source(unit) is not none)
  }

  units.retain(unit => draft.source(unit) is not none)
  units
}

fn rework(site: Site, edit draft: Draft, edit placer: Placer) {
  var waiting = placer.rng.sample(draft.unpowered(site), 4)
  center = if not waiting.is_empty() and placer.rng.chance(0.5) {
    waiting[0]
  } else {
    placer.rng.below(site.units.size)
  }

  for unit in choose_to_unplug(site, draft, center, edit placer.rng) {
    draft.unplug(unit)
    waiting.push_unique(unit)
  }

  placer.rng.shuffle(edit waiting)

  // An empty box waits until the end, when it's plugged in only if some equipment chose it.
  for box, unit in site.units {
    if unit.kind is not :box(_) or draft.load(box) > 0 { continue }
    if box == center or (draft.source(box) is not none and placer.rng.chance(0.5)) {
      draft.unplug(box)
      waiting.insert(0, box)
    }
  }

  placer.noise = noise_levels[placer.rng.below(noise_levels.size)]
  placer.plug_all(site, edit draft, waiting)
}

fn search(site: Site, start: Draft, rounds: Int, seed: Int) -> Draft {
  var placer = Placer { rng: random.new(seed) }, current = start
  var equipment = current.unpowered(site)
  placer.rng.shuffle(edit equipment)
  placer.plug_all(site, edit current, equipment)

  // Equipment counts for more with each round that it's left out, until something makes way for it.
  var weights = List.filled(site.units.size, 1)
  var best = current, best_score = current.score(site), current_cost = best_score.cost
  for round in 0..rounds {
    var trial = copy current
    rework(site, edit trial, edit placer)
    score = trial.score(site)
    if score < best_score {
      best = trial
      best_score = score
    }

    left_out = current.unpowered(site)
    tolerance = placer.rng.below(1 + first_tolerance * (rounds - round) / rounds)
    bar = (left_out.sum(unit => weights[unit]), current_cost + tolerance)
    if (trial.unpowered(site).sum(unit => weights[unit]), score.cost) <= bar {
      current = trial
      current_cost = score.cost
    }

    for unit in left_out { weights[unit] += 1 }
  }

  best
}

// Returns a draft that's at least as good as `start`, at the same prices.
fn improve(site: Site, start: Draft, rounds: Int) -> Draft {
  var drafts = List.filled(search_count, start)
  drafts.parallel_each((seed, edit draft) => draft = search(site, start, rounds, seed))
  drafts.min_by(draft => draft.score(site)) else panic("there's at least one search")
}

// Returns the best draft that was found. It may leave equipment out, or have too large a phase gap.
pub fn best_draft(site: Site, effort: Effort = 1) -> Draft {
  rounds = effort * 400 * site.units.size
  first = improve(site, Draft(site), rounds)
  if first.score(site).is_plan() { return first }

  // Cables may be scarce, so look longer for any plan at all, and only then for a better one.
  var second = improve(site, Draft(site, prices.thrifty), 2 * rounds)
  second.prices = prices.usual
  if second.score(site).is_plan() { return improve(site, second, rounds) }

  if second.score(site) < first.score(site) { second } else { first }
}

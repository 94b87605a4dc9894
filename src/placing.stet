// Plugs units into a draft one at a time, each at about the cheapest outlet that can take it.
import random { Rng }
import ./cabling { Chain, Request }
import ./draft { Draft, Outlook, outlet_limit }
import ./site { Site }

// The cheapest cables for one run may leave too few of a kind for the others. So a run may be held
// to a random number of some kinds, or to its share of each kind if that many runs were alike.
pub type Rationing = off | at_random | shared_by(runs: Int)

// `noise` is the most that's added at random to an outlet's cost. Above 0, it also lets a unit
// pass over some kinds of cable, which leaves them for another that has no choice.
pub type Placer {
  pub rng: Rng,
  pub noise: Int = 0,
  pub rationing: Rationing = :off,
  // Some equipment is left out round after round, so hopeless strings of boxes aren't begun. Doing
  // that always would draw other random numbers, and change the plans of ordinary streets.
  pub is_stuck: Bool = false,
}

// `extra` is all of the cost but the cables', and `distance` is the least that they can add up to.
data Candidate { source: Size, bank: Size, extra: Int, distance: Int }

// Returns how much cable the electrician allows from a generator to this unit, given its branch.
fn path_allowance(site: Site, draft: Draft, unit: Size) -> Int {
  most = site.limits.max_path else return Int.max_value()
  if site.units[unit].banks.is_empty() { return most }
  var deepest = 0
  for below in 0..site.units.size {
    if draft.root(below) == unit { deepest = max(deepest, draft.path_length(below)) }
  }

  most - deepest
}

// Returns how many cables of each kind the next run may take.
fn Placer.rations(edit self, site: Site, draft: Draft) -> List<Int> {
  is_choosy = @noise > 0 and @rng.chance(0.3)
  List.filled_by(site.stock.size, kind => {
    left = draft.cables_left[kind]
    match @rationing {
      :off => if is_choosy and @rng.chance(0.3) { 0 } else { left }
      :at_random => if left > 0 and @rng.chance(0.3) { @rng.below(left) } else { left }
      :shared_by(runs) => min(left, site.stock[kind].count.ceil_div(runs))
    }
  })
}

// Narrows a request to the chains that might cost less than this, with their drop.
fn costing_less(request: Request, cost: Int, outlook: Outlook?) -> Request {
  var narrowed = Request { ..request, max_cost: cost - 1 }
  if outlook is some(drop) and request.resistance is :limited(wanted, _) {
    for_drop = cost - request.min_length - request.prices.cable
    narrowed.resistance = :limited(wanted, drop.max_resistance(for_drop))
  }

  narrowed
}

// Plugs a unit straight into a source. `surcharge` says what a source adds to the cost, or none if
// it's out of the question.
fn Placer.plug_directly(
  edit self,
  site: Site,
  edit draft: Draft,
  unit: Size,
  surcharge: fn(Size) -> Int?,
) -> Bool {
  margins = draft.margins(site)
  var candidates = List<Candidate>()
  for source, supplier in site.units {
    if supplier.banks.is_empty() { continue }
    charge = surcharge(source) else continue
    distance = site.needed_length(source, unit)
    for bank in 0..supplier.banks.size {
      :open(balance) = draft.access(site, unit, source, bank) else continue
      drop = if margins is some(known) {
        draft.outlook(known, unit, source, supplier.banks[bank]).cost(0)
      } else {
        0
      }

      candidates.push(Candidate {
        source,
        bank,
        extra: charge + balance + drop + @rng.below(@noise + 1),
        distance,
      })
    }
  }

  candidates.sort_by_int(candidate => candidate.extra + candidate.distance)
  left = @rations(site, draft)
  inlet = site.units[unit].inlet else panic("a generator is never plugged in")
  allowance = path_allowance(site, draft, unit)
  load = draft.load(unit)
  is_box = site.units[unit].kind is :box(_)

  // A box sometimes gets thicker cables than it needs so far, or nothing more could join it.
  spare_percent = if is_box and @rng.chance(0.6) { @rng.between(1, 100) } else { 0 }

  // A run sometimes takes less of the drop than it may, which leaves some for the other runs on its
  // path, or a little more, which leaves a thick cable for another.
  drop_percent = if margins is not none and @rng.chance(if is_box { 0.5 } else { 0.1 }) {
    @rng.between(30, 130)
  } else {
    100
  }

  var best: (Candidate, Chain)? = none, best_cost = Int.max_value(), in_vain = List<Request>()
  for candidate in candidates {
    if candidate.extra + candidate.distance + draft.prices.cable >= best_cost { break }
    outlets = site.units[candidate.source].banks[candidate.bank]
    outlook = margins.map(known => draft.outlook(known, unit, candidate.source, outlets))
    request = Request {
      from: outlets.connector,
      to: inlet,
      min_length: candidate.distance,
      max_length: allowance - draft.path_length(candidate.source),
      load,
      prices: draft.prices,
      resistance: if outlook is some(drop) {
        :limited(drop.wanted_resistance(drop_percent), Int.max_value())
      } else {
        :ignored
      },
    }

    // Only a chain that could beat the best is worth looking for, and only once.
    better = if best is none {
      request
    } else {
      costing_less(request, best_cost - candidate.extra, outlook)
    }

    if in_vain.any(other => better.is_within(other)) { continue }
    var chain = cabling.find(site, left, better) else {
      in_vain.push(better)
      continue
    }

    if spare_percent > 0 {
      spare = (outlet_limit(site, outlets, unit) - load) * spare_percent / 100
      if cabling.find(site, left, Request { ..request, load: load + spare }) is some(thicker) {
        chain = thicker
      }
    }

    var cost = candidate.extra + chain.cost(draft.prices)
    if outlook is some(drop) { cost += drop.cost(chain.resistance(site)) - drop.cost(0) }
    if cost < best_cost {
      best_cost = cost
      best = (candidate, chain)
    }
  }

  (chosen, chain) = best else return false
  draft.plug(site, unit, chosen.source, chosen.bank, chain)
  true
}

fn is_idle_box(site: Site, draft: Draft, unit: Size) -> Bool {
  site.units[unit].kind is :box(_) and draft.source(unit) is none and draft.load(unit) == 0
}

// Keeps the sources from which some string of boxes might feed a unit within the limit on the path.
fn keep_within_reach(site: Site, draft: Draft, unit: Size, edit sources: List<Size>) {
  if site.limits.max_path is none { return }
  allowance = path_allowance(site, draft, unit)
  sources.retain(source => draft.path_length(source) + site.least_length(source, unit) <= allowance)
}

// Plugs a unit into an idle box, and that into another if need be, until one can get power.
fn Placer.plug_through_boxes(edit self, site: Site, edit draft: Draft, unit: Size) -> Bool {
  var live = List<Size>()
  for source, supplier in site.units {
    if not supplier.banks.is_empty() and draft.is_live(site, source) { live.push(source) }
  }

  if @is_stuck {
    keep_within_reach(site, draft, unit, edit live)
    live.retain(source => draft.has_room(site, unit, source))
  } else if draft.tied_to(unit) is some(generator) {
    live.retain(source => draft.root(source) == generator)
  }

  // The way on to the nearest power counts too, which draws a string of boxes toward it.
  var surcharges = List<Int?>.filled(site.units.size, none)
  for box in 0..site.units.size {
    if is_idle_box(site, draft, box) {
      surcharges[box] = live.map(source => site.needed_length(source, box)).min()
    }
  }

  var string = List<Size>(), top = unit
  while @plug_directly(site, edit draft, top, box => surcharges[box]) {
    string.push(top)
    top = draft.root(top)
    surcharges[top] = none
    if @is_stuck { keep_within_reach(site, draft, top, edit live) }
    if live.is_empty() { break }
    if @plug_directly(site, edit draft, top, source => if live.has(source) { 0 } else { none }) {
      return true
    }
  }

  for plugged in string { draft.unplug(plugged) }
  false
}

// Unplugs whatever gets no power, and each box that feeds nothing.
fn tidy(site: Site, edit draft: Draft) {
  for unit in 0..site.units.size {
    if not draft.is_live(site, unit) or draft.load(unit) == 0 { draft.unplug(unit) }
  }
}

// Plugs in as many of the units as it can, from the last to the first. Equipment may join a box
// that's still waiting, so a box's cables can be chosen once its load is known.
pub fn Placer.plug_all(edit self, site: Site, edit draft: Draft, take waiting: List<Size>) {
  while waiting.pop() is some(unit) {
    if draft.source(unit) is not none or draft.load(unit) == 0 { continue }
    if @noise > 0 and @rng.chance(0.1) and @plug_through_boxes(site, edit draft, unit) { continue }

    is_equipment = site.units[unit].kind is :equipment(_, _)
    surcharges = List<Int?>.filled_by(site.units.size, source => {
      if site.units[source].banks.is_empty() { return none }
      is_usable = draft.is_live(site, source) or (is_equipment and waiting.has(draft.root(source)))
      if is_usable { 0 } else { none }
    })

    if not @plug_directly(site, edit draft, unit, source => surcharges[source]) {
      _ = @plug_through_boxes(site, edit draft, unit)
    }
  }

  tidy(site, edit draft)
}

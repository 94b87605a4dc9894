// Plugs units into a draft one at a time, each at about the cheapest outlet that can take it.
import random { Rng }
import ./cabling { Chain, Request, Resistance }
import ./draft { Draft, Margins, Outlook, outlet_limit }
import ./prices { Prices }
import ./rationing { Rationing }
import ./site { Bank, Site }

// A placer with no noise takes neither of these chances.
const skip_kinds_chance = 0.3
const boxes_first_chance = 0.1

// A box sometimes gets thicker cables than it needs so far, or nothing more could join it.
const thicker_chance = 0.6

// A run sometimes takes less of the drop than it may, which leaves some for the other runs on its
// path, or a little more, which leaves a thick cable for another. That matters most for a box.
const box_drop_chance = 0.5
const equipment_drop_chance = 0.1
const min_drop_percent = 30
const max_drop_percent = 130

pub type Placer {
  pub rng: Rng,
  pub noise: Int = 0,                // the most that's added at random to an outlet's cost
  pub rationing: Rationing? = none,  // for every run, or none to choose for each
  pub drop_price: Int? = none,       // one of `prices.for_drop`, or none if the drop costs nothing
  // Some equipment is left out round after round, so hopeless strings of boxes aren't begun. Doing
  // that always would draw other random numbers, and change the plans of ordinary streets.
  pub is_stuck: Bool = false,
}

// An outlet that can take a unit. `extra` is all of the cost but the cables', and `distance` is the
// least that they can add up to.
data Candidate { source: Size, bank: Size, extra: Int, distance: Int }

// A candidate with its cables, and what it costs in all.
data Offer { candidate: Candidate, chain: Chain, cost: Int }

// What's drawn at random for one run, so that the search doesn't always lay it the same way.
data Variation {
  allowed: List<Int>,  // how many cables of each kind it may take
  spare_percent: Int,  // how much of the outlet's unused rating its cables should carry too
  drop_percent: Int,   // how much of the drop that's left it aims to use
}

// The requests that no cables were found for, while one run was being chosen.
type FailedRequests { requests: List<Request> = [] }

// Finds cables for a request, unless one that asked for less has already failed.
fn FailedRequests.find_cables(edit self, site: Site, allowed: [Int], request: Request) -> Chain? {
  if @requests.any(other => request.is_within(other)) { return none }
  chain = cabling.find(site, allowed, request)
  if chain is none { @requests.push(request) }
  chain
}

// Returns how much cable the electrician allows from a generator to this unit, given its branch.
fn path_allowance(site: Site, draft: Draft, unit: Size) -> Int {
  most = site.limits.max_path else return Int.max_value()
  if site.units[unit].banks.is_empty() { return most }
  var deepest = 0
  for below in 0..site.units.size {
    if draft.root(below) == unit { deepest = max(deepest, draft.path_length(below)) }
  }

  most - deepest
}

// Lists the outlets that can take a unit, by the least that each could cost.
fn Placer.rank_outlets(
  edit self,
  site: Site,
  draft: Draft,
  margins: Margins?,
  unit: Size,
  surcharge: fn(Size) -> Int?,
) -> List<Candidate> {
  var candidates = List<Candidate>()
  for source, supplier in site.units {
    if supplier.banks.is_empty() { continue }
    charge = surcharge(source) else continue
    distance = site.needed_length(source, unit)
    for bank in 0..supplier.banks.size {
      :open(balance) = draft.access(site, unit, source, bank) else continue
      drop = if margins is some(known) {
        draft.outlook(known, unit, source, supplier.banks[bank]).cost(0)
      } else {
        0
      }

      candidates.push(Candidate {
        source,
        bank,
        extra: charge + balance + drop + @rng.below(@noise + 1),
        distance,
      })
    }
  }

  candidates.sort_by_int(candidate => candidate.extra + candidate.distance)
  candidates
}

fn Placer.choose_rationing(edit self) -> Rationing {
  // This is drawn even if it won't be used, since every later random number depends on that.
  skips_kinds = @noise > 0 and @rng.chance(skip_kinds_chance)
  @rationing else if skips_kinds { :skip_kinds } else { :off }
}

fn Placer.vary(edit self, site: Site, draft: Draft, unit: Size) -> Variation {
  rationing = @choose_rationing()
  allowed = rationing.allowed(site, draft.cables_left, edit @rng)
  is_box = site.units[unit].kind is :box(_)
  spare_percent = if is_box and @rng.chance(thicker_chance) { @rng.between(1, 100) } else { 0 }
  drop_chance = if is_box { box_drop_chance } else { equipment_drop_chance }
  drop_percent = if @drop_price is not none and @rng.chance(drop_chance) {
    @rng.between(min_drop_percent, max_drop_percent)
  } else {
    100
  }

  Variation { allowed, spare_percent, drop_percent }
}

// Returns cables that can carry more than the request's load, if this run is to have some to spare.
fn Variation.thicker_chain(
  self,
  site: Site,
  request: Request,
  outlets: Bank,
  unit: Size,
) -> Chain? {
  if @spare_percent == 0 { return none }
  spare = (outlet_limit(site, outlets, unit) - request.load) * @spare_percent / 100
  cabling.find(site, @allowed, Request { ..request, load: request.load + spare })
}

fn Variation.resistance(self, outlook: Outlook?) -> Resistance {
  drop = outlook else return :ignored
  :limited(drop.wanted_resistance(@drop_percent), Int.max_value())
}

// Narrows a request to the chains that might cost less than this, with their drop.
fn costing_less(request: Request, cost: Int, outlook: Outlook?) -> Request {
  var narrowed = Request { ..request, max_cost: cost - 1 }
  if outlook is some(drop) and request.resistance is :limited(wanted, _) {
    for_drop = cost - request.min_length - request.prices.cable
    narrowed.resistance = :limited(wanted, drop.max_resistance(for_drop))
  }

  narrowed
}

fn Candidate.with_cables(
  self,
  site: Site,
  prices: Prices,
  outlook: Outlook?,
  take chain: Chain,
) -> Offer {
  var cost = @extra + chain.cost(prices)

  // `extra` already has what the drop would cost if the cables had no resistance.
  if outlook is some(drop) { cost += drop.cost(chain.resistance(site)) - drop.cost(0) }
  Offer { candidate: self, chain, cost }
}

// Finds cables for one candidate after another, until the rest couldn't cost less.
fn cheapest_offer(
  site: Site,
  draft: Draft,
  margins: Margins?,
  unit: Size,
  candidates: [Candidate],
  variation: Variation,
) -> Offer? {
  inlet = site.units[unit].inlet else panic("a generator is never plugged in")
  allowance = path_allowance(site, draft, unit)
  var best: Offer? = none, failed = FailedRequests {}
  for candidate in candidates {
    cost_to_beat = best?.cost else Int.max_value()
    if candidate.extra + candidate.distance + draft.prices.cable >= cost_to_beat { break }

    outlets = site.units[candidate.source].banks[candidate.bank]
    outlook = margins.map(known => draft.outlook(known, unit, candidate.source, outlets))
    request = Request {
      from: outlets.connector,
      to: inlet,
      min_length: candidate.distance,
      max_length: allowance - draft.path_length(candidate.source),
      load: draft.load(unit),
      prices: draft.prices,
      resistance: variation.resistance(outlook),
    }

    narrowed_request = if best is none {
      request
    } else {
      costing_less(request, cost_to_beat - candidate.extra, outlook)
    }

    cheapest = failed.find_cables(site, variation.allowed, narrowed_request) else continue
    chain = variation.thicker_chain(site, request, outlets, unit) else cheapest
    offer = candidate.with_cables(site, draft.prices, outlook, chain)
    if offer.cost < cost_to_beat { best = offer }
  }

  best
}

// Plugs a unit straight into a source. `surcharge` says what a source adds to the cost, or none if
// it's out of the question.
fn Placer.plug_directly(
  edit self,
  site: Site,
  edit draft: Draft,
  unit: Size,
  surcharge: fn(Size) -> Int?,
) -> Bool {
  margins = @drop_price.map(price => draft.margins(site, price))
  candidates = @rank_outlets(site, draft, margins, unit, surcharge)
  variation = @vary(site, draft, unit)
  offer = cheapest_offer(site, draft, margins, unit, candidates, variation) else return false
  draft.plug(site, unit, offer.candidate.source, offer.candidate.bank, offer.chain)
  true
}

fn is_idle_box(site: Site, draft: Draft, unit: Size) -> Bool {
  site.units[unit].kind is :box(_) and draft.source(unit) is none and draft.load(unit) == 0
}

// Keeps the sources from which some string of boxes might feed a unit within the limit on the path.
fn keep_within_reach(site: Site, draft: Draft, unit: Size, edit sources: List<Size>) {
  if site.limits.max_path is none { return }
  allowance = path_allowance(site, draft, unit)
  sources.retain(source => draft.path_length(source) + site.least_length(source, unit) <= allowance)
}

// Lists the sources with power that a string of boxes from a unit may lead to.
fn Placer.live_sources(self, site: Site, draft: Draft, unit: Size) -> List<Size> {
  var live = List<Size>()
  for source, supplier in site.units {
    if not supplier.banks.is_empty() and draft.is_live(site, source) { live.push(source) }
  }

  if draft.tied_to(unit) is some(generator) {
    live.retain(source => draft.root(source) == generator)
  }

  if @is_stuck {
    keep_within_reach(site, draft, unit, edit live)
    live.retain(source => draft.has_room(site, unit, source))
  }

  live
}

// Plugs a unit into an idle box, and that into another if need be, until one can get power.
fn Placer.plug_through_boxes(edit self, site: Site, edit draft: Draft, unit: Size) -> Bool {
  var live = @live_sources(site, draft, unit)

  // The way on to the nearest power counts too, which draws a string of boxes toward it.
  var surcharges = List<Int?>.filled(site.units.size, none)
  for box in 0..site.units.size {
    if is_idle_box(site, draft, box) {
      surcharges[box] = live.map(source => site.needed_length(source, box)).min()
    }
  }

  var string = List<Size>(), top = unit
  while @plug_directly(site, edit draft, top, box => surcharges[box]) {
    string.push(top)
    top = draft.root(top)
    surcharges[top] = none
    if @is_stuck { keep_within_reach(site, draft, top, edit live) }
    if live.is_empty() { break }
    if @plug_directly(site, edit draft, top, source => if live.has(source) { 0 } else { none }) {
      return true
    }
  }

  for plugged in string { draft.unplug(plugged) }
  false
}

// Unplugs whatever gets no power, and each box that feeds nothing.
fn tidy(site: Site, edit draft: Draft) {
  for unit in 0..site.units.size {
    if not draft.is_live(site, unit) or draft.load(unit) == 0 { draft.unplug(unit) }
  }
}

// Plugs in as many of the units as it can, from the last to the first. Equipment may join a box
// that's still waiting, so a box's cables can be chosen once its load is known.
pub fn Placer.plug_all(edit self, site: Site, edit draft: Draft, take waiting: List<Size>) {
  while waiting.pop() is some(unit) {
    if draft.source(unit) is not none or draft.load(unit) == 0 { continue }
    tries_boxes_first = @noise > 0 and @rng.chance(boxes_first_chance)
    if tries_boxes_first and @plug_through_boxes(site, edit draft, unit) { continue }

    is_equipment = site.units[unit].kind is :equipment(_, _)
    surcharges = List<Int?>.filled_by(site.units.size, source => {
      if site.units[source].banks.is_empty() { return none }
      is_usable = draft.is_live(site, source) or (is_equipment and waiting.has(draft.root(source)))
      if is_usable { 0 } else { none }
    })

    if not @plug_directly(site, edit draft, unit, source => surcharges[source]) {
      _ = @plug_through_boxes(site, edit draft, unit)
    }
  }

  tidy(site, edit draft)
}

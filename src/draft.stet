// A wiring that the search is still changing. It keeps running totals, so that trying an outlet
// only takes a walk up to the generator. A box may be unplugged with its branch still attached.
import ./cabling { Chain }
import ./prices { Prices, usual }
import ./site { Bank, Phase, Site, Unit }
import ./wiring { Cable, Outlet, Run }

part draft_losses

// What a unit and its branch ask of the supply. A single-phase unit's current is all in `amps[0]`.
// `tied` counts the equipment that's tied, and `tie_sum` adds up the places of its generators.
data Demand {
  amps: [Int; 3] = [0; 3],
  main_vocals: Int = 0,
  backup_vocals: Int = 0,
  tied: Int = 0,
  tie_sum: Int = 0,
}

fn Demand.of(unit: Unit) -> Demand {
  :equipment(draw, role) = unit.kind else return Demand {}
  others: Int = if unit.inlet?.is_three_phase == true { draw } else { 0 }
  Demand {
    amps: [draw, others, others],
    main_vocals: if role == :main_vocals { 1 } else { 0 },
    backup_vocals: if role == :backup_vocals { 1 } else { 0 },
    tied: if unit.tied_to is none { 0 } else { 1 },
    tie_sum: unit.tied_to else 0,
  }
}

// All the ties in a branch are to one generator, so that's their mean.
fn Demand.tied_to(self) -> Size? {
  if @tied == 0 { none } else { @tie_sum / @tied }
}

fn Demand.peak(self) -> Int { max(@amps[0], max(@amps[1], @amps[2])) }

// Returns the demand as the unit that has the outlet sees it.
fn Demand.through(self, outlet_phase: Phase?) -> Demand {
  phase = outlet_phase else return self
  var amps = [0; 3]
  amps[phase] = @amps[0]
  Demand { ..self, amps }
}

fn Demand.plus(self, other: Demand, times: Int = 1) -> Demand {
  Demand {
    amps: [
      @amps[0] + other.amps[0] * times,
      @amps[1] + other.amps[1] * times,
      @amps[2] + other.amps[2] * times,
    ],
    main_vocals: @main_vocals + other.main_vocals * times,
    backup_vocals: @backup_vocals + other.backup_vocals * times,
    tied: @tied + other.tied * times,
    tie_sum: @tie_sum + other.tie_sum * times,
  }
}

// Returns the difference between a unit's busiest and idlest phases.
fn Demand.gap(self, unit: Unit) -> Int {
  phases = if unit.kind is :generator(_, count) {
    count
  } else if unit.inlet?.is_three_phase == true {
    3
  } else {
    1
  }

  var lowest = @amps[0]
  for phase in 1..phases { lowest = min(lowest, @amps[phase]) }
  @peak() - lowest
}

fn excess(site: Site, gap: Int) -> Int { max(gap - (site.limits.max_phase_gap else gap), 0) }

// `limit` is the most that the run may carry on each phase. `resistance` is 0 on a site with no
// volts.
type Feed { source: Size, bank: Size, phase: Phase?, chain: Chain, limit: Int, resistance: Int }
type Node { feed: Feed?, demand: Demand, free_outlets: List<Int> }

// `nodes` has an item for each of the site's units, and `cables_left` for each kind of cable.
pub type Draft { nodes: List<Node>, pub readonly cables_left: List<Int>, pub prices: Prices }

pub fn Draft.new(site: Site, prices: Prices = usual) -> Draft {
  nodes = site.units.map(unit => Node {
    feed: none,
    demand: Demand.of(unit),
    free_outlets: unit.banks.map(bank => Int(bank.count)),
  })

  Draft { nodes, cables_left: site.stock.map(stock => Int(stock.count)), prices }
}

pub fn Draft.source(self, unit: Size) -> Size? { @nodes[unit].feed?.source }
pub fn Draft.load(self, unit: Size) -> Int { @nodes[unit].demand.peak() }

// Returns the generator that has to feed a unit, because of a tie in its branch.
pub fn Draft.tied_to(self, unit: Size) -> Size? { @nodes[unit].demand.tied_to() }

// Returns the generator that feeds a unit, or else the unplugged unit at the top of its branch.
pub fn Draft.root(self, unit: Size) -> Size {
  var top = unit
  while @source(top) is some(above) { top = above }
  top
}

pub fn Draft.is_live(self, site: Site, unit: Size) -> Bool {
  site.units[@root(unit)].kind is :generator(_, _)
}

// Returns the length of the cable between a unit and its root.
pub fn Draft.path_length(self, unit: Size) -> Int {
  feed = @nodes[unit].feed else return 0
  feed.chain.length + @path_length(feed.source)
}

// Returns the most that an outlet may pass to a unit, whatever the cables.
pub fn outlet_limit(site: Site, bank: Bank, unit: Size) -> Int {
  limit = site.limits.allowed(bank.rating)
  if site.units[unit].kind is :box(rating) {
    min(limit, site.limits.allowed(rating))
  } else {
    limit
  }
}

fn Draft.gap_cost(self, site: Site, gap: Int) -> Int {
  gap * @prices.gap + excess(site, gap) * @prices.excess_gap
}

// Why a unit can't be plugged into an outlet.
pub type Blocker = no_outlet | other_generator | other_vocals | overload

// `open` has what the change in balance would cost.
pub type Access = open(Int) | blocked(Blocker)

// Says whether an unplugged unit could be plugged into a bank, given the cables.
pub fn Draft.access(self, site: Site, unit: Size, source: Size, bank: Size) -> Access {
  outlets = site.units[source].banks[bank]
  if @nodes[source].free_outlets[bank] == 0 { return :blocked(:no_outlet) }
  if site.units[unit].inlet?.is_three_phase != outlets.connector.is_three_phase {
    return :blocked(:no_outlet)
  }

  @access_on(site, unit, source, outlet_limit(site, outlets, unit), outlets.phase)
}

// Whether a source could take an unplugged unit's load, if idle boxes and cables led there.
pub fn Draft.has_room(self, site: Site, unit: Size, source: Size) -> Bool {
  is_three_phase = site.units[unit].inlet?.is_three_phase == true
  for bank, outlets in site.units[source].banks {
    if @access(site, unit, source, bank) is :open(_) { return true }
    if is_three_phase
        or not outlets.connector.is_three_phase
        or @nodes[source].free_outlets[bank] == 0 {
      continue
    }

    // A three-phase box could put it on any line.
    for line in 0..3 {
      if @access_on(site, unit, source, outlet_limit(site, outlets, unit), line) is :open(_) {
        return true
      }
    }
  }

  false
}

// Says whether a free outlet, with this limit and on this phase, could take a unit's load.
fn Draft.access_on(
  self,
  site: Site,
  unit: Size,
  source: Size,
  limit: Int,
  phase: Phase?,
) -> Access {
  var added = @nodes[unit].demand.through(phase), top = source
  var is_overloaded = added.peak() > limit
  while @nodes[top].feed is some(feed) {
    if @nodes[top].demand.plus(added).peak() > feed.limit { is_overloaded = true }
    added = added.through(feed.phase)
    top = feed.source
  }

  root = site.units[top]
  before = @nodes[top].demand
  if added.tied_to() is some(wanted) {
    // An unplugged box can still go to any generator, unless its branch has a tie already.
    supplier = if root.kind is :generator(_, _) { top } else { before.tied_to() else wanted }
    if supplier != wanted { return :blocked(:other_generator) }
  }

  after = before.plus(added)
  if after.main_vocals > 0 and after.backup_vocals > 0 { return :blocked(:other_vocals) }
  (:generator(rating, _) | :box(rating)) = root.kind else panic("equipment has no outlets")
  if is_overloaded or after.peak() > site.limits.allowed(rating) { return :blocked(:overload) }

  :open(@gap_cost(site, after.gap(root)) - @gap_cost(site, before.gap(root)))
}

// Takes a plugged unit's outlet, cables and current from the supply, or with -1 gives them back.
fn Draft.account(edit self, unit: Size, feed: Feed, times: Int) {
  @nodes[feed.source].free_outlets[feed.bank] -= times
  for stock in feed.chain.cables { @cables_left[stock] -= times }

  var added = @nodes[unit].demand.through(feed.phase), at = feed.source
  loop {
    @nodes[at].demand = @nodes[at].demand.plus(added, times)
    above = @nodes[at].feed else return
    added = added.through(above.phase)
    at = above.source
  }
}

pub fn Draft.plug(edit self, site: Site, unit: Size, source: Size, bank: Size, take chain: Chain) {
  require @source(unit) is none and @root(source) != unit

  outlets = site.units[source].banks[bank]
  var limit = outlet_limit(site, outlets, unit)
  for stock in chain.cables {
    limit = min(limit, site.limits.allowed(site.stock[stock].rating))
  }

  resistance = if site.volts is none { 0 } else { chain.resistance(site) }
  feed = Feed { source, bank, phase: outlets.phase, chain, limit, resistance }
  @account(unit, feed, 1)
  @nodes[unit].feed = feed
}

pub fn Draft.unplug(edit self, unit: Size) {
  if @nodes[unit].feed.take() is some(feed) { @account(unit, feed, -1) }
}

pub fn Draft.uses_stock(self, unit: Size, stock: Size) -> Bool {
  @nodes[unit].feed is some(feed) and feed.chain.cables.has(stock)
}

pub fn Draft.gap(self, site: Site, generator: Size) -> Int {
  @nodes[generator].demand.gap(site.units[generator])
}

pub fn Draft.unpowered(self, site: Site) -> List<Size> {
  var units = List<Size>()
  for place, unit in site.units {
    if unit.kind is :equipment(_, _) and not @is_live(site, place) { units.push(place) }
  }

  units
}

// Lower is better, and an earlier field counts for more than any later one. `excess_loss` is in
// microvolts, and isn't part of the cost.
pub data Score { unpowered: Int, excess_gap: Int, excess_loss: Int = 0, cost: Int }

pub Score is Ordered

pub fn Score.is_plan(self) -> Bool { @unpowered == 0 and @excess_gap == 0 and @excess_loss == 0 }

// This takes no notice of the drop.
pub fn Draft.score(self, site: Site) -> Score {
  var score = Score { unpowered: @unpowered(site).size, excess_gap: 0, cost: 0 }
  for place, node in @nodes {
    if node.feed is some(feed) { score.cost += feed.chain.cost(@prices) }
    if site.units[place].kind is :generator(_, _) {
      score.excess_gap += excess(site, @gap(site, place))
      score.cost += @gap_cost(site, @gap(site, place))
    }
  }

  score
}

pub fn Draft.score_with_drop(self, site: Site) -> Score {
  excess_loss = @excess_losses(site).sum().to_int_clamped(0, Int.max_value())
  Score { ..@score(site), excess_loss }
}

// Adds the runs below a unit, branch by branch, and gives each its own outlet and cables.
fn Draft.add_runs(
  self,
  source: Size,
  upstream: Size?,
  edit runs: List<Run>,
  edit cables_used: List<Size>,
) {
  for bank in 0..@nodes[source].free_outlets.size {
    var number: Size = 0
    for target, node in @nodes {
      feed = node.feed else continue
      if feed.source != source or feed.bank != bank { continue }

      var cables = List<Cable>()
      for stock in feed.chain.cables {
        cables.push(Cable { stock, number: cables_used[stock] })
        cables_used[stock] += 1
      }

      runs.push(Run { source, outlet: Outlet { bank, number }, cables, target, upstream })
      number += 1
      @add_runs(target, runs.size - 1, edit runs, edit cables_used)
    }
  }
}

pub fn Draft.runs(self, site: Site) -> List<Run> {
  var runs = List<Run>(), cables_used = List<Size>.filled(site.stock.size, 0)
  for place, unit in site.units {
    if unit.kind is :generator(_, _) { @add_runs(place, none, edit runs, edit cables_used) }
  }

  runs
}

// Compares the planner with trying every wiring, on sites that are small enough for that.
import random { Rng }
import ./plan
import ./planner
import ./site { Bank, Connector, Kind, Limits, Position, Role, Site, Stock, Unit }
import ./wiring { Cable, Outlet, Run }

// Connectors 0 and 1 are single-phase, and 2 is three-phase.
fn connector(id: Size) -> Connector { Connector { id, is_three_phase: id == 2 } }

fn single_phase(edit rng: Rng) -> Connector {
  connector(if rng.chance(0.85) { 0 } else { 1 })
}

fn rating(edit rng: Rng) -> Int { [600, 1000, 1600, 3200, 3200][rng.below(5)] }

fn small_unit(edit rng: Rng, kind: Kind, inlet: Connector?, phases: Int) -> Unit {
  var banks = List<Bank>()
  if phases == 3 and rng.chance(0.7) {
    banks.push(Bank { connector: connector(2), rating: rating(edit rng), phase: none, count: 1 })
  }

  for _ in 0..(if phases == 0 { 0 } else { rng.between(1, 2) }) {
    banks.push(Bank {
      connector: single_phase(edit rng),
      rating: rating(edit rng),
      phase: if phases == 1 and inlet is not none { none } else { rng.below(phases) },
      count: if inlet is none { 1 } else { rng.between(1, 2) },
    })
  }

  at = Position { x: rng.below(25) * 100, y: rng.below(5) * 100 }
  Unit { name: "unit", at, kind, inlet, banks }
}

pub fn small_site(seed: Int) -> Site {
  var rng = random.new(seed), units = List<Unit>(), stock = List<Stock>()
  for phases in [3, rng.between(1, 3)] {
    units.push(small_unit(edit rng, :generator(rating(edit rng), phases), none, phases))
  }

  for _ in 0..2 {
    inlet = if rng.chance(0.5) { connector(2) } else { single_phase(edit rng) }
    units.push(
      small_unit(edit rng, :box(rating(edit rng)), inlet, if inlet.is_three_phase { 3 } else { 1 })
    )
  }

  for index in 0..rng.between(3, 4) {
    role = if index < 2 { Role.all[index] } else { Role.all[rng.below(3)] }
    inlet = if rng.chance(0.1) { connector(2) } else { single_phase(edit rng) }
    units.push(small_unit(edit rng, :equipment(rng.between(2, 12) * 50, role), inlet, 0))
  }

  for index in 0..5 {
    stock.push(Stock {
      name: "cable",
      plug: if index == 0 { connector(2) } else { single_phase(edit rng) },
      socket: if index == 0 { connector(2) } else { single_phase(edit rng) },
      length: rng.between(1, 5) * 500,
      rating: rating(edit rng),
      count: rng.between(1, 2),
    })
  }

  limits = Limits {
    load_percent: 80,
    slack: 100,
    max_phase_gap: if rng.chance(0.3) { 500 } else { none },
    max_path: if rng.chance(0.3) { 3500 } else { none },
    max_cables_per_run: rng.between(1, 3),
  }

  Site { connector_names: ["a", "b", "c"], units, stock, limits }
}

// The README's measure: the cable, 5 m for each piece, and 25 m for each amp between phases.
fn cost(site: Site, runs: [Run]) -> Int {
  var total = runs.sum(run => run.cables.sum(cable => site.stock[cable.stock].length + 500))
  for place, unit in site.units {
    :generator(_, phases) = unit.kind else continue
    loads = List.filled_by(phases, on => wiring.generator_load(site, runs, place, on)).sorted()
    total += (loads[phases - 1] - loads[0]) * 25
  }

  total
}

type Model { site: Site, runs: List<Run> = [], cheapest: Int? = none }

// Tries each way to finish the last run, whose free end is `socket`.
fn Model.try_cables(edit self, socket: Connector) {
  last = @runs.size - 1
  run = copy @runs[last]
  reaches = wiring.length(@site, run) >= @site.needed_length(run.source, run.target)

  // More cable on a run that's complete could only cost more.
  if reaches and @site.units[run.target].inlet == socket { return @try_runs() }
  if run.cables.size == @site.limits.max_cables_per_run { return }

  for place in 0..@site.stock.size {
    stock = copy @site.stock[place]
    number = @runs.sum(each => each.cables.count(cable => cable.stock == place))
    if stock.plug != socket or number == stock.count { continue }
    @runs[last].cables.push(Cable { stock: place, number })
    @try_cables(stock.socket)
    _ = @runs[last].cables.pop()
  }
}

// Judges the wiring so far, and then tries each run that could come next. To meet each tree only
// once, runs come in the order that their sources got power.
fn Model.try_runs(edit self) {
  if @runs.count(run => run.target >= 4) == @site.units.size - 4 {
    _ = plan.check(@site, @runs) catch _ { return }
    @cheapest = min(cost(@site, @runs), @cheapest else Int.max_value())
    return
  }

  for source in 0..4 {
    upstream: Size? = @runs.find_where(run => run.target == source)
    if source >= 2 and upstream is none { continue }
    for target in 2..@site.units.size {
      if @runs.any(run => run.target == target) { continue }
      if @runs.last() is some(last)
          and ((upstream else -1), source, target)
            < ((last.upstream else -1), last.source, last.target) {
        continue
      }

      for place, bank in copy @site.units[source].banks {
        number = @runs.count(run => run.source == source and run.outlet.bank == place)
        if number == bank.count { continue }
        @runs.push(Run {
          source,
          outlet: Outlet { bank: place, number },
          cables: [],
          target,
          upstream,
        })

        @try_cables(bank.connector)
        _ = @runs.pop()
      }
    }
  }
}

fn planned_cost(site: Site) -> Int? {
  found = planner.make_plan(site) catch _ { return none }
  cost(site, found.runs)
}

test "the planner finds the cheapest plan whenever there's a plan" {
  set_time_limit(240s)
  var solvable = 0
  for seed in 0..150 {
    var model = Model { site: small_site(seed) }
    model.try_runs()
    expect (seed, planned_cost(model.site)) == (seed, model.cheapest)
    if model.cheapest is not none { solvable += 1 }
  }

  expect solvable >= 25  // Agreeing that there's no plan would show little by itself.
}

// A tree of connections, and what flows through it. Each spec function defines a term that the
// rules use, and the function after it works that out for the check and the report.
import ./site { Phase, Site }

// `bank` and `stock` are places in the site's lists, and `number` counts from 0 among those alike.
pub data Outlet { bank: Size, number: Size }
pub data Cable { stock: Size, number: Size }

// Cables that are joined end to end, from an outlet of one unit to the inlet of another.
pub data Run {
  source: Size,
  outlet: Outlet,
  cables: List<Cable>,
  target: Size,
  upstream: Size?,  // The earlier run that feeds the source, or none if that's a generator.
}

pub spec fn upstream_of(runs: [Run], at: Int) -> Int? {
  claim if result is some(above) { 0 <= above < at < runs.size }

  if 0 <= at < runs.size and runs[at].upstream is some(above) and above < at { above } else { none }
}

pub fn upstream(runs: [Run], at: Size) -> Size? {
  require at < runs.size
  claim result == upstream_of(runs, at)

  if runs[at].upstream is some(above) and above < at { above } else { none }
}

// Whether the power for run `at` goes through run `through`.
pub spec fn is_downstream(runs: [Run], at: Int, through: Int) -> Bool {
  decreases max(at, 0)

  at == through or (upstream_of(runs, at) is some(above) and is_downstream(runs, above, through))
}

fn goes_through(runs: [Run], at: Size, through: Size) -> Bool {
  require at < runs.size
  claim result == is_downstream(runs, at, through)

  at == through or (upstream(runs, at) is some(above) and goes_through(runs, above, through))
}

// Whether following the cables back from run `at` ends at this generator.
pub spec fn depends_on(runs: [Run], at: Int, generator: Int) -> Bool {
  decreases max(at, 0)

  if upstream_of(runs, at) is some(above) { return depends_on(runs, above, generator) }
  0 <= at < runs.size and runs[at].source == generator
}

// The one generator that a run depends on.
pub spec fn generator_of(runs: [Run], at: Int) -> Int {
  decreases max(at, 0)
  claim if 0 <= at < runs.size {
    depends_on(runs, at, result)
      and every unit: Int { depends_on(runs, at, unit) == (unit == result) }
  }

  if upstream_of(runs, at) is some(above) { return generator_of(runs, above) }
  if runs.get(at) is some(run) { run.source } else { 0 }
}

pub fn generator(runs: [Run], at: Size) -> Size {
  require at < runs.size
  claim every unit: Int { depends_on(runs, at, unit) == (unit == result) }

  if upstream(runs, at) is some(above) { generator(runs, above) } else { runs[at].source }
}

// The generator's phase that a run is on, or none if it has all three. The first single-phase
// outlet on the way from the generator decides.
pub spec fn phase_of(site: Site, runs: [Run], at: Int) -> Phase? {
  decreases max(at, 0)

  if upstream_of(runs, at) is some(above) and phase_of(site, runs, above) is some(only) {
    return only
  }

  run = try runs.get(at)
  (try (try site.units.get(run.source)).banks.get(run.outlet.bank)).phase
}

pub fn phase(site: Site, runs: [Run], at: Size) -> Phase? {
  require at < runs.size
  claim result == phase_of(site, runs, at)

  if upstream(runs, at) is some(above) and phase(site, runs, above) is some(only) { return only }
  site.units[runs[at].source].banks[runs[at].outlet.bank].phase
}

// What the equipment at the end of a run draws from one phase. A box draws nothing itself.
pub spec fn draw_of(site: Site, runs: [Run], at: Int, on: Int) -> Int {
  claim result >= 0

  run = runs.get(at) else return 0
  unit = site.units.get(run.target) else return 0
  :equipment(amps, _) = unit.kind else return 0
  if phase_of(site, runs, at) is some(only) and only != on { 0 } else { amps }
}

fn draw(site: Site, runs: [Run], at: Size, on: Phase) -> Int {
  require at < runs.size
  claim result == draw_of(site, runs, at, on)

  :equipment(amps, _) = site.units[runs[at].target].kind else return 0
  if phase(site, runs, at) is some(only) and only != on { 0 } else { amps }
}

// The current on one phase of a run, counting everything downstream.
pub spec fn run_load_of(site: Site, runs: [Run], through: Int, on: Int) -> Int {
  range_list(0, runs.size)
    .sum(at => if is_downstream(runs, at, through) { draw_of(site, runs, at, on) } else { 0 })
}

pub fn run_load(site: Site, runs: [Run], through: Size, on: Phase) -> Int {
  claim result == run_load_of(site, runs, through, on)

  var total = 0
  for at in 0..runs.size {
    if goes_through(runs, at, through) { total += draw(site, runs, at, on) }
  }

  total
}

// The current on one phase of a generator, counting everything that depends on it.
pub spec fn generator_load_of(site: Site, runs: [Run], unit: Int, on: Int) -> Int {
  range_list(0, runs.size)
    .sum(at => if depends_on(runs, at, unit) { draw_of(site, runs, at, on) } else { 0 })
}

pub fn generator_load(site: Site, runs: [Run], unit: Size, on: Phase) -> Int {
  claim result == generator_load_of(site, runs, unit, on)

  var total = 0
  for at in 0..runs.size {
    if generator(runs, at) == unit { total += draw(site, runs, at, on) }
  }

  total
}

pub spec fn length_of(site: Site, run: Run) -> Int {
  run.cables.sum(cable => if site.stock.get(cable.stock) is some(stock) { stock.length } else { 0 })
}

pub fn length(site: Site, run: Run) -> Int {
  claim result == length_of(site, run)

  var total = 0
  for cable in run.cables { total += site.stock[cable.stock].length }
  total
}

// The length of all the cable between the generator and the end of a run.
pub spec fn path_length_of(site: Site, runs: [Run], at: Int) -> Int {
  decreases max(at, 0)

  run = runs.get(at) else return 0
  own = length_of(site, run)
  if upstream_of(runs, at) is some(above) { own + path_length_of(site, runs, above) } else { own }
}

pub fn path_length(site: Site, runs: [Run], at: Size) -> Int {
  require at < runs.size
  claim result == path_length_of(site, runs, at)

  own = length(site, runs[at])
  if upstream(runs, at) is some(above) { own + path_length(site, runs, above) } else { own }
}

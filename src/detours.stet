// Finds the measured ways that a plan cuts short. The file doesn't say which run the obstacle is
// on, so the plan stands, and the crew is asked to measure those runs.
import ./plan { Plan }
import ./safety
import ./site { MeasuredWay, Site }
import ./wiring { Run, generator_of, is_downstream }

part proofs/detours

// `length` is the sum of the ways of the runs that link the measured pair. `unmeasured` has the
// places of those that the crew has yet to measure, in the order that they're laid.
pub data Shortcut { measured: MeasuredWay, length: Int, unmeasured: List<Size> }

spec fn feed_of(runs: [Run], unit: Int) -> Int? { runs.find_where(run => run.target == unit) }

// The generator at the top of a unit's tree. A generator or an unused box is its own root.
spec fn root_of(runs: [Run], unit: Int) -> Int {
  if feed_of(runs, unit) is some(at) { generator_of(runs, at) } else { unit }
}

spec fn is_fed_through(runs: [Run], unit: Int, through: Int) -> Bool {
  feed_of(runs, unit) is some(at) and is_downstream(runs, at, through)
}

// In one tree, a run links two units if unplugging it would cut off just one of them.
spec fn link_of(runs: [Run], first: Int, second: Int) -> [Int] {
  range_list(0, runs.size)
    .filter(at => is_fed_through(runs, first, at) != is_fed_through(runs, second, at))
}

spec fn is_measured(site: Site, runs: [Run], at: Int) -> Bool {
  runs.get(at) is some(run)
    and site.measured.has((min(run.source, run.target), max(run.source, run.target)))
}

spec fn way_of(site: Site, runs: [Run], at: Int) -> Int {
  run = runs.get(at) else return 0
  safety.way_of(site, run) else 0
}

spec fn is_cut_short(site: Site, runs: [Run], measured: MeasuredWay) -> Bool {
  (first, second) = measured.between
  linking = link_of(runs, first, second)
  root_of(runs, first) == root_of(runs, second)
    and linking.sum(at => way_of(site, runs, at)) < measured.length
    and any at in linking { not is_measured(site, runs, at) }
}

spec fn is_accurate(site: Site, runs: [Run], found: Shortcut) -> Bool {
  linking = link_of(runs, found.measured.between.0, found.measured.between.1)
  found.length == linking.sum(at => way_of(site, runs, at))
    and found.unmeasured == linking.filter(at => not is_measured(site, runs, at))
}

// Returns the places of the runs that link two units, in order, or none if they aren't in one tree.
fn link(checked: Plan, first: Size, second: Size) -> List<Size>? {
  spec runs = checked.runs
  claim (result is none) == (root_of(runs, first) != root_of(runs, second))
  claim if result is some(found) { found == link_of(runs, first, second) }

  // Both ends climb until they meet. A run comes after the one that feeds it, so one pass will do.
  var a = first, b = second, places = List<Size>()
  for at, run in reverse checked.runs {
    // `a` and `b` stand in for the two ends, as far as the earlier runs can tell.
    invariant has_climbed(runs, first, a, at) and has_climbed(runs, second, b, at)
    invariant places == range_list(at, runs.size)
      .filter(each => is_fed_through(runs, first, each) != is_fed_through(runs, second, each))

    proof climbs_one_run(checked.site, runs, first, a, at)
    proof climbs_one_run(checked.site, runs, second, b, at)
    if (run.target == a) != (run.target == b) { places.insert(0, at) }
    if run.target == a { a = run.source }
    if run.target == b { b = run.source }
  }

  if a == b { places } else { none }
}

fn shortcut(checked: Plan, measured: MeasuredWay) -> Shortcut? {
  claim (result is not none) == is_cut_short(checked.site, checked.runs, measured)
  claim if result is some(found) {
    found.measured == measured and is_accurate(checked.site, checked.runs, found)
  }

  places = try link(checked, measured.between.0, measured.between.1)
  var length = 0, unmeasured = List<Size>()
  for at in places {
    run = checked.runs[at]
    length += checked.site.way_length(run.source, run.target)
    if checked.site.measured_length(run.source, run.target) is none { unmeasured.push(at) }
  }

  // This step spares the prover a long search.
  prove is_accurate(checked.site, checked.runs, Shortcut { measured, length, unmeasured })
  if length >= measured.length or unmeasured.is_empty() { return none }
  Shortcut { measured, length, unmeasured }
}

// They come in the order that the ways were entered.
pub fn shortcuts(checked: Plan) -> List<Shortcut> {
  claim result.map(found => found.measured)
    == checked.site.measured.values().filter(way => is_cut_short(checked.site, checked.runs, way))
  claim every found in result { is_accurate(checked.site, checked.runs, found) }

  checked.site.measured.values().filter_map(measured => shortcut(checked, measured))
}

// The crew is never sent out unwarned with less cable between two units of a tree than it measured,
// unless it measured each of those runs too.
pub proof fn cables_reach_unless_warned(checked: Plan, measured: MeasuredWay) {
  spec runs = checked.runs
  spec linking = link_of(runs, measured.between.0, measured.between.1)

  require root_of(runs, measured.between.0) == root_of(runs, measured.between.1)
  require not is_cut_short(checked.site, runs, measured)

  claim linking.sum(at => wiring.length_of(checked.site, runs[at])) >= measured.length
    or every at in linking { is_measured(checked.site, runs, at) }
}

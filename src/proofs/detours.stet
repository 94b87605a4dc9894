// Why one pass from the last run to the first finds the link between two units.
part of detours

// Whether climbing from `start`, by the runs from `done` on, ends at `unit`.
spec fn has_climbed(runs: [Run], start: Int, unit: Int, done: Int) -> Bool {
  (feed_of(runs, unit) else -1) < done
    and root_of(runs, unit) == root_of(runs, start)
    and every at in 0..done {
      is_fed_through(runs, unit, at) == is_fed_through(runs, start, at)
    }
}

proof fn climbs_one_run(site: Site, runs: [Run], start: Int, unit: Int, at: Int) {
  require safety.is_tree(site, runs) and 0 <= at < runs.size
  require has_climbed(runs, start, unit, at + 1)
  claim is_fed_through(runs, start, at) == (runs[at].target == unit)
  claim has_climbed(runs, start, if runs[at].target == unit { runs[at].source } else { unit }, at)

  // Nothing is fed twice, so going from a run's target to its source is going one run upstream.
  prove feed_of(runs, runs[at].target) == at
    and feed_of(runs, runs[at].source) == wiring.upstream_of(runs, at)

  if feed_of(runs, unit) is some(feed) { upstream_is_earlier(runs, feed, at) }
}

proof fn upstream_is_earlier(runs: [Run], at: Int, through: Int) {
  decreases max(at, 0)
  claim if is_downstream(runs, at, through) { through <= at }

  if wiring.upstream_of(runs, at) is some(above) { upstream_is_earlier(runs, above, through) }
}

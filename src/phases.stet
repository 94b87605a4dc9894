// Proofs that a safe wiring counts each load on the right phases. None of this runs.
import ./safety { is_safe, socket_after }
import ./site { Site, Unit }
import ./wiring { Run, depends_on, draw_of, generator_load_of, phase_of }

pub spec fn has_three_phase_inlet(site: Site, unit: Int) -> Bool {
  site.units.get(unit) is some(found) and found.inlet is some(inlet) and inlet.is_three_phase
}

// No string of adapters turns a single-phase outlet into a three-phase one, or the other way.
pub proof fn cables_keep_the_phases(site: Site, run: Run, count: Int) {
  require safety.has_matching_connectors(site, run) and 0 <= count <= run.cables.size
  decreases count
  claim socket_after(site, run, 0)?.is_three_phase == socket_after(site, run, count)?.is_three_phase

  if count > 0 { cables_keep_the_phases(site, run, count - 1) }
}

// A run has all three phases if it feeds a three-phase inlet, and otherwise just one. They're all
// lines that its generator has.
pub proof fn is_on_real_lines(site: Site, runs: [Run], at: Int, generator: Int) {
  require is_safe(site, runs) and 0 <= at < runs.size and depends_on(runs, at, generator)
  decreases at
  claim (phase_of(site, runs, at) is none) == has_three_phase_inlet(site, runs[at].target)
  claim site.units.get(generator) is some(unit)
    and unit.kind is :generator(_, lines)
    and (phase_of(site, runs, at) else 2) < lines

  cables_keep_the_phases(site, runs[at], runs[at].cables.size)
  if runs[at].upstream is some(above) { is_on_real_lines(site, runs, above, generator) }
}

// No load is put on a line that its generator doesn't have, where no limit on the gap would see it.
pub proof fn missing_line_is_idle(site: Site, runs: [Run], generator: Int, on: Int) {
  require is_safe(site, runs) and on < 3
  require site.units.get(generator) is some(unit)
    and unit.kind is :generator(_, lines)
    and lines <= on
  claim generator_load_of(site, runs, generator, on) == 0

  prove every at in 0..runs.size {
    if depends_on(runs, at, generator) { draw_of(site, runs, at, on) == 0 }
  } by {
    is_on_real_lines(site, runs, at, generator)
  }
}

// Everything that's fed through a single-phase run is on that run's phase.
pub proof fn other_phase_is_idle(site: Site, runs: [Run], through: Int, on: Int) {
  require phase_of(site, runs, through) is some(only) and only != on
  claim wiring.run_load_of(site, runs, through, on) == 0

  prove every at in 0..runs.size {
    if wiring.is_downstream(runs, at, through) { draw_of(site, runs, at, on) == 0 }
  } by {
    phase_is_passed_on(site, runs, at, through)
  }
}

proof fn phase_is_passed_on(site: Site, runs: [Run], at: Int, through: Int) {
  require wiring.is_downstream(runs, at, through) and phase_of(site, runs, through) is not none
  decreases max(at, 0)
  claim phase_of(site, runs, at) == phase_of(site, runs, through)

  if at != through and wiring.upstream_of(runs, at) is some(above) {
    phase_is_passed_on(site, runs, above, through)
  }
}

// What a unit draws, over all of its phases.
pub spec fn demand_of(unit: Unit) -> Int {
  :equipment(draw, _) = unit.kind else return 0
  if unit.inlet is some(inlet) and inlet.is_three_phase { draw * 3 } else { draw }
}

// What a unit draws if it's tied to this generator.
pub spec fn tied_demand_of(unit: Unit, generator: Int) -> Int {
  if unit.tied_to is some(own) and own == generator { demand_of(unit) } else { 0 }
}

// What a generator gives, over all of its phases.
pub spec fn output_of(site: Site, runs: [Run], generator: Int) -> Int {
  generator_load_of(site, runs, generator, 0)
    + generator_load_of(site, runs, generator, 1)
    + generator_load_of(site, runs, generator, 2)
}

// The generators' loads add up to all that the equipment draws, so none is lost or counted twice.
pub proof fn every_amp_is_counted(site: Site, runs: [Run]) {
  require is_safe(site, runs)
  claim range_list(0, site.units.size).sum(unit => output_of(site, runs, unit))
    == site.units.sum(unit => demand_of(unit))

  units = range_list(0, site.units.size)
  places = range_list(0, runs.size)

  // Both sides are what the runs deliver, since each run has one generator and one target.
  prove every unit in units {
    output_of(site, runs, unit) == places.sum(at => drawn_from(site, runs, at, unit))
  } by {
    output_is_drawn(site, runs, unit, runs.size)
  }

  prove every at in places {
    delivered(site, runs, at) == units.sum(unit => drawn_from(site, runs, at, unit))
  } by {
    run_has_one_generator(site, runs, at)
  }

  sum_by_rows_or_columns(
    units,
    places,
    (unit, at) => drawn_from(site, runs, at, unit),
    unit => output_of(site, runs, unit),
    at => delivered(site, runs, at),
  )

  prove every unit in units {
    demand_at(site, unit) == places.sum(at => delivered_to(site, runs, at, unit))
  } by {
    unit_has_one_run(site, runs, unit)
  }

  prove every at in places {
    delivered(site, runs, at) == units.sum(unit => delivered_to(site, runs, at, unit))
  } by {
    only_term(site.units.size, runs[at].target, unit => delivered_to(site, runs, at, unit))
  }

  sum_by_rows_or_columns(
    units,
    places,
    (unit, at) => delivered_to(site, runs, at, unit),
    unit => demand_at(site, unit),
    at => delivered(site, runs, at),
  )
}

// A generator gives at least what the equipment that's tied to it draws.
pub proof fn tied_demand_is_drawn(site: Site, runs: [Run], generator: Int) {
  require is_safe(site, runs)
  claim site.units.sum(unit => tied_demand_of(unit, generator)) <= output_of(site, runs, generator)

  units = range_list(0, site.units.size)
  places = range_list(0, runs.size)

  // The left side is what the runs deliver to tied equipment, and each of those runs depends on it.
  prove every unit in units {
    tied_demand_at(site, unit, generator)
      == places.sum(at => delivered_if_tied(site, runs, at, unit, generator))
  } by {
    tied_unit_has_one_run(site, runs, unit, generator)
  }

  prove every at in places {
    tied_delivery(site, runs, at, generator)
      == units.sum(unit => delivered_if_tied(site, runs, at, unit, generator))
  } by {
    only_term(
      site.units.size,
      runs[at].target,
      unit => delivered_if_tied(site, runs, at, unit, generator),
    )
  }

  sum_by_rows_or_columns(
    units,
    places,
    (unit, at) => delivered_if_tied(site, runs, at, unit, generator),
    unit => tied_demand_at(site, unit, generator),
    at => tied_delivery(site, runs, at, generator),
  )

  prove every at in places {
    tied_delivery(site, runs, at, generator) <= drawn_from(site, runs, at, generator)
  }

  prove places.sum(at => tied_delivery(site, runs, at, generator))
    <= places.sum(at => drawn_from(site, runs, at, generator))
  output_is_drawn(site, runs, generator, runs.size)
}

spec fn tied_demand_at(site: Site, unit: Int, generator: Int) -> Int {
  if site.units.get(unit) is some(found) { tied_demand_of(found, generator) } else { 0 }
}

spec fn tied_delivery(site: Site, runs: [Run], at: Int, generator: Int) -> Int {
  if runs.get(at) is some(run) { tied_demand_at(site, run.target, generator) } else { 0 }
}

spec fn delivered_if_tied(site: Site, runs: [Run], at: Int, unit: Int, generator: Int) -> Int {
  if runs.get(at) is some(run) and run.target == unit {
    tied_demand_at(site, unit, generator)
  } else {
    0
  }
}

proof fn tied_unit_has_one_run(site: Site, runs: [Run], unit: Int, generator: Int) {
  require is_safe(site, runs) and 0 <= unit < site.units.size
  claim range_list(0, runs.size).sum(at => delivered_if_tied(site, runs, at, unit, generator))
    == tied_demand_at(site, unit, generator)

  if runs.find_where(run => run.target == unit) is some(only) {
    only_term(runs.size, only, at => delivered_if_tied(site, runs, at, unit, generator))
  }
}

spec fn demand_at(site: Site, unit: Int) -> Int {
  if site.units.get(unit) is some(found) { demand_of(found) } else { 0 }
}

spec fn delivered(site: Site, runs: [Run], at: Int) -> Int {
  if runs.get(at) is some(run) { demand_at(site, run.target) } else { 0 }
}

spec fn delivered_to(site: Site, runs: [Run], at: Int, unit: Int) -> Int {
  if runs.get(at) is some(run) and run.target == unit { demand_at(site, unit) } else { 0 }
}

spec fn drawn_from(site: Site, runs: [Run], at: Int, generator: Int) -> Int {
  if depends_on(runs, at, generator) { delivered(site, runs, at) } else { 0 }
}

proof fn only_term(count: Int, only: Int, term: fn(Int) -> Int) {
  require 0 <= only < count
  require every i in 0..count { i == only or term(i) == 0 }
  claim range_list(0, count).sum(term) == term(only)
}

proof fn output_is_drawn(site: Site, runs: [Run], generator: Int, count: Int) {
  require is_safe(site, runs) and 0 <= count <= runs.size
  decreases count

  spec done = range_list(0, count)
  claim done.sum(at => drawn_from(site, runs, at, generator))
    == done.sum(at => if depends_on(runs, at, generator) { draw_of(site, runs, at, 0) } else { 0 })
      + done.sum(at => if depends_on(runs, at, generator) { draw_of(site, runs, at, 1) } else { 0 })
      + done.sum(at => if depends_on(runs, at, generator) { draw_of(site, runs, at, 2) } else { 0 })

  if count > 0 {
    output_is_drawn(site, runs, generator, count - 1)
    if depends_on(runs, count - 1, generator) { is_on_real_lines(site, runs, count - 1, generator) }
  }
}

proof fn run_has_one_generator(site: Site, runs: [Run], at: Int) {
  require is_safe(site, runs) and 0 <= at < runs.size
  claim range_list(0, site.units.size).sum(unit => drawn_from(site, runs, at, unit))
    == delivered(site, runs, at)

  generator = wiring.generator_of(runs, at)
  is_on_real_lines(site, runs, at, generator)
  only_term(site.units.size, generator, unit => drawn_from(site, runs, at, unit))
}

proof fn unit_has_one_run(site: Site, runs: [Run], unit: Int) {
  require is_safe(site, runs) and 0 <= unit < site.units.size
  claim range_list(0, runs.size).sum(at => delivered_to(site, runs, at, unit))
    == demand_at(site, unit)

  if runs.find_where(run => run.target == unit) is some(only) {
    only_term(runs.size, only, at => delivered_to(site, runs, at, unit))
  }
}

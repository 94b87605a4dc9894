// Proofs that a safe wiring counts each load on the right phases. None of this runs.
import ./safety { is_safe, socket_after }
import ./site { Site, Unit }
import ./wiring { Run, depends_on, draw_of, generator_load_of, phase_of }

part proofs/phases

pub spec fn has_three_phase_inlet(site: Site, unit: Int) -> Bool {
  site.units.get(unit) is some(found) and found.inlet is some(inlet) and inlet.is_three_phase
}

// No string of adapters turns a single-phase outlet into a three-phase one, or the other way.
pub proof fn cables_keep_the_phases(site: Site, run: Run, count: Int) {
  require safety.has_matching_connectors(site, run) and 0 <= count <= run.cables.size
  decreases count
  claim socket_after(site, run, 0)?.is_three_phase == socket_after(site, run, count)?.is_three_phase

  if count > 0 { cables_keep_the_phases(site, run, count - 1) }
}

// A run has all three phases if it feeds a three-phase inlet, and otherwise just one. They're all
// lines that its generator has.
pub proof fn is_on_real_lines(site: Site, runs: [Run], at: Int, generator: Int) {
  require is_safe(site, runs) and 0 <= at < runs.size and depends_on(runs, at, generator)
  decreases at
  claim (phase_of(site, runs, at) is none) == has_three_phase_inlet(site, runs[at].target)
  claim site.units.get(generator) is some(unit)
    and unit.kind is :generator(_, lines)
    and (phase_of(site, runs, at) else 2) < lines

  cables_keep_the_phases(site, runs[at], runs[at].cables.size)
  if runs[at].upstream is some(above) { is_on_real_lines(site, runs, above, generator) }
}

// No load is put on a line that its generator doesn't have, where no limit on the gap would see it.
pub proof fn missing_line_is_idle(site: Site, runs: [Run], generator: Int, on: Int) {
  require is_safe(site, runs) and on < 3
  require site.units.get(generator) is some(unit)
    and unit.kind is :generator(_, lines)
    and lines <= on
  claim generator_load_of(site, runs, generator, on) == 0

  prove every at in 0..runs.size {
    if depends_on(runs, at, generator) { draw_of(site, runs, at, on) == 0 }
  } by {
    is_on_real_lines(site, runs, at, generator)
  }
}

// Everything that's fed through a single-phase run is on that run's phase.
pub proof fn other_phase_is_idle(site: Site, runs: [Run], through: Int, on: Int) {
  require phase_of(site, runs, through) is some(only) and only != on
  claim wiring.run_load_of(site, runs, through, on) == 0

  prove every at in 0..runs.size {
    if wiring.is_downstream(runs, at, through) { draw_of(site, runs, at, on) == 0 }
  } by {
    phase_is_passed_on(site, runs, at, through)
  }
}

// What a unit draws, over all of its phases.
pub spec fn demand_of(unit: Unit) -> Int {
  :equipment(draw, _) = unit.kind else return 0
  if unit.inlet is some(inlet) and inlet.is_three_phase { draw * 3 } else { draw }
}

// What a unit draws if it's tied to this generator.
pub spec fn tied_demand_of(unit: Unit, generator: Int) -> Int {
  if unit.tied_to is some(own) and own == generator { demand_of(unit) } else { 0 }
}

// What a generator gives, over all of its phases.
pub spec fn output_of(site: Site, runs: [Run], generator: Int) -> Int {
  generator_load_of(site, runs, generator, 0)
    + generator_load_of(site, runs, generator, 1)
    + generator_load_of(site, runs, generator, 2)
}

// The generators' loads add up to all that the equipment draws, so none is lost or counted twice.
pub proof fn every_amp_is_counted(site: Site, runs: [Run]) {
  require is_safe(site, runs)
  claim range_list(0, site.units.size).sum(unit => output_of(site, runs, unit))
    == site.units.sum(unit => demand_of(unit))

  // Both sides are what the runs deliver, since each run has one generator and one target.
  outputs_are_delivered(site, runs)
  units_are_delivered(site, runs, unit => demand_of(unit))
}

// A generator gives at least what the equipment that's tied to it draws.
pub proof fn tied_demand_is_drawn(site: Site, runs: [Run], generator: Int) {
  require is_safe(site, runs)
  claim site.units.sum(unit => tied_demand_of(unit, generator)) <= output_of(site, runs, generator)

  // The left side is what the runs deliver to tied equipment, and each of those runs depends on it.
  units_are_delivered(site, runs, unit => tied_demand_of(unit, generator))
  places = range_list(0, runs.size)
  prove every at in places {
    of_target(site, runs, at, unit => tied_demand_of(unit, generator))
      <= drawn_from(site, runs, at, generator)
  }

  output_is_drawn(site, runs, generator, runs.size)
}

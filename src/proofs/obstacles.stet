// Why a site that has a safe wiring has none of the obstacles.
part of obstacles

proof fn safe_wiring_has_no_obstacle(site: Site, runs: [Run]) {
  require is_safe(site, runs)
  claim has_no_obstacle(site)

  vocals_need_two_generators(site, runs)
  demand_needs_supply(site, runs)
  prove every unit in 0..site.units.size { can_be_fed(site, site.units[unit]) } by {
    equipment_needs_its_run(site, runs, unit)
  }

  prove every unit in 0..site.units.size { can_keep_its_ties(site, unit) } by {
    phases.tied_demand_is_drawn(site, runs, unit)
    output_is_within_supply(site, runs, unit)
  }
}

// The outlet and the last cable of the equipment's own run are good enough for it.
proof fn equipment_needs_its_run(site: Site, runs: [Run], unit: Int) {
  require is_safe(site, runs) and 0 <= unit < site.units.size
  claim can_be_fed(site, site.units[unit])

  if site.units[unit].kind is :equipment(draw, _)
      and runs.find_where(run => run.target == unit) is some(at) {
    run = runs[at]
    on = wiring.phase_of(site, runs, at) else 0
    phases.cables_keep_the_phases(site, run, run.cables.size)
    prove draw <= wiring.run_load_of(site, runs, at, on)
    prove safety.can_carry(site, run, wiring.run_load_of(site, runs, at, on))
  }
}

proof fn vocals_need_two_generators(site: Site, runs: [Run]) {
  require is_safe(site, runs)
  claim has_enough_generators(site)

  if site.units.find_where(unit => unit.kind is :equipment(_, :main_vocals)) is some(main)
      and site.units.find_where(unit => unit.kind is :equipment(_, :backup_vocals)) is some(backup)
      and runs.find_where(run => run.target == main) is some(main_run)
      and runs.find_where(run => run.target == backup) is some(backup_run) {
    first = wiring.generator_of(runs, main_run)
    second = wiring.generator_of(runs, backup_run)
    phases.is_on_real_lines(site, runs, main_run, first)
    phases.is_on_real_lines(site, runs, backup_run, second)

    // Each supplies one of the systems, so they can't be the same generator.
    prove safety.supplies(site, runs, first, :main_vocals)
      and safety.supplies(site, runs, second, :backup_vocals)

    two_generators_count(site.units, min(first, second), max(first, second))
  }
}

proof fn two_generators_count(units: [Unit], first: Int, second: Int) {
  require 0 <= first < second < units.size
  require units[first].kind is :generator(_, _) and units[second].kind is :generator(_, _)
  claim units.count(unit => unit.kind is :generator(_, _)) >= 2
}

proof fn demand_needs_supply(site: Site, runs: [Run]) {
  require is_safe(site, runs)
  claim has_enough_supply(site)

  phases.every_amp_is_counted(site, runs)
  outputs_are_within_supply(site, runs, site.units.size)
}

proof fn outputs_are_within_supply(site: Site, runs: [Run], count: Int) {
  require is_safe(site, runs) and 0 <= count <= site.units.size
  decreases count
  claim range_list(0, count).sum(unit => phases.output_of(site, runs, unit))
    <= site.units[..count].sum(unit => supply_of(site, unit))

  if count > 0 {
    outputs_are_within_supply(site, runs, count - 1)
    output_is_within_supply(site, runs, count - 1)
  }
}

proof fn output_is_within_supply(site: Site, runs: [Run], unit: Int) {
  require is_safe(site, runs) and 0 <= unit < site.units.size
  claim phases.output_of(site, runs, unit) <= supply_of(site, site.units[unit])

  if site.units[unit].kind is :generator(rating, lines) {
    prove every on in 0..3 {
      wiring.generator_load_of(site, runs, unit, on) <= rating * site.limits.load_percent / 100
    }

    // Only the lines that it has add to its output.
    prove every on in lines..3 { wiring.generator_load_of(site, runs, unit, on) == 0 } by {
      phases.missing_line_is_idle(site, runs, unit, on)
    }
  } else {
    prove every at in 0..runs.size { not wiring.depends_on(runs, at, unit) }
  }
}

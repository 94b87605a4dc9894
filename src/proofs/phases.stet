// Why a phase reaches all that's downstream, and why a sum over the units is one over the runs.
part of phases

proof fn phase_is_passed_on(site: Site, runs: [Run], at: Int, through: Int) {
  require wiring.is_downstream(runs, at, through) and phase_of(site, runs, through) is not none
  decreases max(at, 0)
  claim phase_of(site, runs, at) == phase_of(site, runs, through)

  if at != through and wiring.upstream_of(runs, at) is some(above) {
    phase_is_passed_on(site, runs, above, through)
  }
}

spec fn of_unit(site: Site, unit: Int, amount: fn(Unit) -> Int) -> Int {
  if site.units.get(unit) is some(found) { amount(found) } else { 0 }
}

spec fn of_target(site: Site, runs: [Run], at: Int, amount: fn(Unit) -> Int) -> Int {
  if runs.get(at) is some(run) { of_unit(site, run.target, amount) } else { 0 }
}

spec fn if_target(site: Site, runs: [Run], at: Int, unit: Int, amount: fn(Unit) -> Int) -> Int {
  if runs.get(at) is some(run) and run.target == unit { of_unit(site, unit, amount) } else { 0 }
}

// Each piece of equipment is the target of one run. So any amount that only equipment has adds up
// to the same over the units as over the runs' targets.
proof fn units_are_delivered(site: Site, runs: [Run], amount: fn(Unit) -> Int) {
  require is_safe(site, runs)
  require every unit in site.units { unit.kind is :equipment(_, _) or amount(unit) == 0 }
  claim site.units.sum(amount)
    == range_list(0, runs.size).sum(at => of_target(site, runs, at, amount))

  units = range_list(0, site.units.size)
  places = range_list(0, runs.size)
  prove every unit in units {
    of_unit(site, unit, amount) == places.sum(at => if_target(site, runs, at, unit, amount))
  } by {
    unit_has_one_run(site, runs, unit, amount)
  }

  prove every at in places {
    of_target(site, runs, at, amount) == units.sum(unit => if_target(site, runs, at, unit, amount))
  } by {
    only_term(site.units.size, runs[at].target, unit => if_target(site, runs, at, unit, amount))
  }

  sum_by_rows_or_columns(
    units,
    places,
    (unit, at) => if_target(site, runs, at, unit, amount),
    unit => of_unit(site, unit, amount),
    at => of_target(site, runs, at, amount),
  )
}

proof fn unit_has_one_run(site: Site, runs: [Run], unit: Int, amount: fn(Unit) -> Int) {
  require is_safe(site, runs) and 0 <= unit < site.units.size
  require site.units[unit].kind is :equipment(_, _) or amount(site.units[unit]) == 0
  claim range_list(0, runs.size).sum(at => if_target(site, runs, at, unit, amount))
    == of_unit(site, unit, amount)

  // Nothing is fed twice, so no other run adds to the sum.
  if runs.find_where(run => run.target == unit) is some(only) {
    only_term(runs.size, only, at => if_target(site, runs, at, unit, amount))
  }
}

spec fn delivered(site: Site, runs: [Run], at: Int) -> Int {
  of_target(site, runs, at, unit => demand_of(unit))
}

spec fn drawn_from(site: Site, runs: [Run], at: Int, generator: Int) -> Int {
  if depends_on(runs, at, generator) { delivered(site, runs, at) } else { 0 }
}

// Each run depends on one generator, so together they give what the runs deliver.
proof fn outputs_are_delivered(site: Site, runs: [Run]) {
  require is_safe(site, runs)
  claim range_list(0, site.units.size).sum(unit => output_of(site, runs, unit))
    == range_list(0, runs.size).sum(at => delivered(site, runs, at))

  units = range_list(0, site.units.size)
  places = range_list(0, runs.size)
  prove every unit in units {
    output_of(site, runs, unit) == places.sum(at => drawn_from(site, runs, at, unit))
  } by {
    output_is_drawn(site, runs, unit, runs.size)
  }

  prove every at in places {
    delivered(site, runs, at) == units.sum(unit => drawn_from(site, runs, at, unit))
  } by {
    run_has_one_generator(site, runs, at)
  }

  sum_by_rows_or_columns(
    units,
    places,
    (unit, at) => drawn_from(site, runs, at, unit),
    unit => output_of(site, runs, unit),
    at => delivered(site, runs, at),
  )
}

proof fn only_term(count: Int, only: Int, term: fn(Int) -> Int) {
  require 0 <= only < count
  require every i in 0..count { i == only or term(i) == 0 }
  claim range_list(0, count).sum(term) == term(only)
}

proof fn output_is_drawn(site: Site, runs: [Run], generator: Int, count: Int) {
  require is_safe(site, runs) and 0 <= count <= runs.size
  decreases count

  spec done = range_list(0, count)
  claim done.sum(at => drawn_from(site, runs, at, generator))
    == done.sum(at => if depends_on(runs, at, generator) { draw_of(site, runs, at, 0) } else { 0 })
      + done.sum(at => if depends_on(runs, at, generator) { draw_of(site, runs, at, 1) } else { 0 })
      + done.sum(at => if depends_on(runs, at, generator) { draw_of(site, runs, at, 2) } else { 0 })

  if count > 0 {
    output_is_drawn(site, runs, generator, count - 1)
    if depends_on(runs, count - 1, generator) { is_on_real_lines(site, runs, count - 1, generator) }
  }
}

proof fn run_has_one_generator(site: Site, runs: [Run], at: Int) {
  require is_safe(site, runs) and 0 <= at < runs.size
  claim range_list(0, site.units.size).sum(unit => drawn_from(site, runs, at, unit))
    == delivered(site, runs, at)

  generator = wiring.generator_of(runs, at)
  is_on_real_lines(site, runs, at, generator)
  only_term(site.units.size, generator, unit => drawn_from(site, runs, at, unit))
}

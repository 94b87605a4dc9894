// The search only proposes a wiring. This check decides, and nothing else can make a Plan.
import ./safety
import ./site { Connector, Role, Site }
import ./voltage
import ./wiring { Run }

pub type Plan { pub readonly site: Site, pub readonly runs: List<Run> }
  claim safety.is_safe(@site, @runs)

pub type BrokenRule =
  | not_a_tree
  | unpowered_equipment
  | part_used_twice
  | wrong_connector
  | too_short
  | overloaded_run
  | overloaded_generator
  | shared_vocals
  | wrong_generator
  | phase_gap
  | cable_limit
  | voltage_drop

pub fn check(site: Site, runs: [Run]) -> Plan {
  claim succeeds == safety.is_safe(site, runs)
  claim if succeeds { identical(result.site, site) and result.runs == runs }

  if not is_tree(site, runs) { fail BrokenRule.not_a_tree }
  if not powers_all_equipment(site, runs) { fail BrokenRule.unpowered_equipment }
  if not uses_each_part_once(runs) { fail BrokenRule.part_used_twice }
  if not runs.all(run => has_matching_connectors(site, run)) { fail BrokenRule.wrong_connector }
  if not runs.all(run => is_long_enough(site, run)) { fail BrokenRule.too_short }
  if not overloads_no_run(site, runs) { fail BrokenRule.overloaded_run }
  if not overloads_no_generator(site, runs) { fail BrokenRule.overloaded_generator }
  if not keeps_vocals_apart(site, runs) { fail BrokenRule.shared_vocals }
  if not keeps_ties(site, runs) { fail BrokenRule.wrong_generator }
  if not keeps_phase_gap(site, runs) { fail BrokenRule.phase_gap }
  if not keeps_cable_limits(site, runs) { fail BrokenRule.cable_limit }
  if not keeps_drop_limits(site, runs) { fail BrokenRule.voltage_drop }

  Plan { site, runs }
}

// Whatever its phase and the electrician's share, no equipment is fed through a cable that's too
// thin for it, however far upstream. This would fail if the sums ever left a load out.
pub proof fn no_cable_is_too_thin(plan: Plan, at: Size, through: Size, draw: Int) {
  require at < plan.runs.size and through < plan.runs.size
  require wiring.is_downstream(plan.runs, at, through)
  require plan.site.units.get(plan.runs[at].target) is some(unit)
    and unit.kind is :equipment(amps, _)
    and amps == draw
  claim every cable in plan.runs[through].cables {
    plan.site.stock.get(cable.stock) is some(stock) and draw <= stock.rating
  }

  on = wiring.phase_of(plan.site, plan.runs, at) else 0
  prove range_list(0, plan.runs.size)[at] == at
  prove draw <= wiring.run_load_of(plan.site, plan.runs, through, on)
  prove safety.can_carry(
    plan.site,
    plan.runs[through],
    wiring.run_load_of(plan.site, plan.runs, through, on),
  )
}

// A plan's table of voltages never shows a drop that's over the limit beside it.
pub proof fn no_reading_is_over(plan: Plan) {
  claim every reading in voltage.readings(plan.site, plan.runs) {
    if reading.limit is some(most) { reading.drop <= most }
  }
}

fn is_connected(site: Site, runs: [Run], at: Size) -> Bool {
  require at < runs.size
  claim result == safety.is_connected(site, runs, at)

  run = runs[at]
  source = site.units.get(run.source) else return false
  target = site.units.get(run.target) else return false
  bank = source.banks.get(run.outlet.bank) else return false
  if target.kind is :generator(_, _) or run.outlet.number >= bank.count { return false }
  for cable in run.cables {
    stock = site.stock.get(cable.stock) else return false
    if cable.number >= stock.count { return false }
  }

  above = run.upstream else return source.kind is :generator(_, _)
  source.kind is :box(_) and above < at and runs[above].target == run.source
}

fn is_tree(site: Site, runs: [Run]) -> Bool {
  claim result == safety.is_tree(site, runs)

  for at, run in runs {
    if not is_connected(site, runs, at) { return false }
    for other in 0..at {
      if runs[other].target == run.target { return false }
    }
  }

  true
}

fn powers_all_equipment(site: Site, runs: [Run]) -> Bool {
  claim result == safety.powers_all_equipment(site, runs)

  for place, unit in site.units {
    if unit.kind is :equipment(_, _) and not runs.any(run => run.target == place) { return false }
  }

  true
}

fn uses_each_part_once(runs: [Run]) -> Bool {
  claim result == safety.uses_each_part_once(runs)

  for at, run in runs {
    for i, cable in run.cables {
      for j in 0..i {
        if run.cables[j] == cable { return false }
      }
    }

    for other in 0..at {
      if runs[other].source == run.source and runs[other].outlet == run.outlet { return false }
      if run.cables.any(cable => runs[other].cables.has(cable)) { return false }
    }
  }

  true
}

fn has_matching_connectors(site: Site, run: Run) -> Bool {
  claim result == safety.has_matching_connectors(site, run)

  var socket: Connector = site.units[run.source].banks[run.outlet.bank].connector
  for cable in run.cables {
    stock = site.stock[cable.stock]
    if stock.plug != socket { return false }
    socket = stock.socket
  }

  not run.cables.is_empty() and site.units[run.target].inlet == socket
}

fn is_long_enough(site: Site, run: Run) -> Bool {
  claim result == safety.is_long_enough(site, run)

  wiring.length(site, run) >= site.needed_length(run.source, run.target)
}

// Returns the most that a run may carry on each phase, which its weakest part decides.
pub fn run_limit(site: Site, run: Run) -> Int {
  claim every load: Int { (load <= result) == safety.can_carry(site, run, load) }

  var limit = site.limits.allowed(site.units[run.source].banks[run.outlet.bank].rating)
  if site.units[run.target].kind is :box(rating) { limit = min(limit, site.limits.allowed(rating)) }
  for cable in run.cables {
    limit = min(limit, site.limits.allowed(site.stock[cable.stock].rating))
  }

  limit
}

fn overloads_no_run(site: Site, runs: [Run]) -> Bool {
  claim result == safety.overloads_no_run(site, runs)

  for at, run in runs {
    limit = run_limit(site, run)
    for on in 0..3 {
      if wiring.run_load(site, runs, at, on) > limit { return false }
    }
  }

  true
}

fn overloads_no_generator(site: Site, runs: [Run]) -> Bool {
  claim result == safety.overloads_no_generator(site, runs)

  for place, unit in site.units {
    :generator(rating, _) = unit.kind else continue
    for on in 0..3 {
      if wiring.generator_load(site, runs, place, on) > site.limits.allowed(rating) { return false }
    }
  }

  true
}

pub fn supplies(site: Site, runs: [Run], generator: Size, role: Role) -> Bool {
  claim result == safety.supplies(site, runs, generator, role)

  for at, run in runs {
    if site.units[run.target].has_role(role) and wiring.generator(runs, at) == generator {
      return true
    }
  }

  false
}

fn keeps_vocals_apart(site: Site, runs: [Run]) -> Bool {
  claim result == safety.keeps_vocals_apart(site, runs)

  for unit in 0..site.units.size {
    if supplies(site, runs, unit, :main_vocals) and supplies(site, runs, unit, :backup_vocals) {
      return false
    }
  }

  true
}

fn keeps_ties(site: Site, runs: [Run]) -> Bool {
  claim result == safety.keeps_ties(site, runs)

  for at, run in runs {
    generator = site.units[run.target].tied_to else continue
    if wiring.generator(runs, at) != generator { return false }
  }

  true
}

fn keeps_phase_gap(site: Site, runs: [Run]) -> Bool {
  claim result == safety.keeps_phase_gap(site, runs)

  gap = site.limits.max_phase_gap else return true
  for place, unit in site.units {
    :generator(_, phases) = unit.kind else continue
    for a in 0..phases {
      load = wiring.generator_load(site, runs, place, a)
      for b in 0..phases {
        if load - wiring.generator_load(site, runs, place, b) > gap { return false }
      }
    }
  }

  true
}

fn keeps_cable_limits(site: Site, runs: [Run]) -> Bool {
  claim result == safety.keeps_cable_limits(site, runs)

  for at, run in runs {
    if site.limits.max_path is some(most) and wiring.path_length(site, runs, at) > most {
      return false
    }

    if site.limits.max_cables_per_run is some(most) and run.cables.size > most { return false }
  }

  true
}

fn keeps_drop_limits(site: Site, runs: [Run]) -> Bool {
  claim result == safety.keeps_drop_limits(site, runs)

  if runs.all(run => site.drop_limit(run.target) is none) { return true }
  volts = site.volts else return false
  for at, loss in voltage.losses(site, runs) {
    if site.drop_limit(runs[at].target) is some(most) and loss > volts * most { return false }
  }

  true
}

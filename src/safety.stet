// The rules in NOTES.md, as definitions for the proofs. None of this runs: plan.stet has the check.
import ./site { Connector, Role, Site }
import ./voltage { loss_of }
import ./wiring { Run, depends_on, generator_load_of, length_of, path_length_of, run_load_of }

// A run joins things that the crew owns, and starts at a generator or at a box that's already fed.
pub spec fn is_connected(site: Site, runs: [Run], at: Int) -> Bool {
  run = runs.get(at) else return false
  source = site.units.get(run.source) else return false
  target = site.units.get(run.target) else return false
  bank = source.banks.get(run.outlet.bank) else return false
  is_fed = if run.upstream is some(above) {
    source.kind is :box(_) and above < at and runs[above].target == run.source
  } else {
    source.kind is :generator(_, _)
  }

  is_fed
    and target.kind is not :generator(_, _)
    and run.outlet.number < bank.count
    and every cable in run.cables {
      site.stock.get(cable.stock) is some(stock) and cable.number < stock.count
    }
}

pub spec fn is_tree(site: Site, runs: [Run]) -> Bool {
  (every at in 0..runs.size { is_connected(site, runs, at) }) and every at in 0..runs.size {
    every other in 0..at { runs[at].target != runs[other].target }
  }
}

pub spec fn powers_all_equipment(site: Site, runs: [Run]) -> Bool {
  every unit in 0..site.units.size {
    if site.units[unit].kind is :equipment(_, _) {
      any run in runs { run.target == unit }
    }
  }
}

pub spec fn uses_each_part_once(runs: [Run]) -> Bool {
  every at in 0..runs.size {
    (every i in 0..runs[at].cables.size {
      every j in 0..i { runs[at].cables[i] != runs[at].cables[j] }
    })
      and every other in 0..at {
        (runs[at].source != runs[other].source or runs[at].outlet != runs[other].outlet)
          and every cable in runs[at].cables { not runs[other].cables.has(cable) }
      }
  }
}

// The socket that a run offers after its first `count` cables.
pub spec fn socket_after(site: Site, run: Run, count: Int) -> Connector? {
  if count == 0 {
    source = try site.units.get(run.source)
    return source.banks.get(run.outlet.bank)?.connector
  }

  cable = try run.cables.get(count - 1)
  site.stock.get(cable.stock)?.socket
}

pub spec fn has_matching_connectors(site: Site, run: Run) -> Bool {
  target = site.units.get(run.target) else return false
  run.cables.size > 0
    and socket_after(site, run, run.cables.size) == target.inlet
    and every i in 0..run.cables.size {
      site.stock.get(run.cables[i].stock) is some(stock)
        and socket_after(site, run, i) == stock.plug
    }
}

// How far it is between the ends of a run, without the slack.
pub spec fn way_of(site: Site, run: Run) -> Int? {
  from = try site.units.get(run.source)
  to = try site.units.get(run.target)
  site.measured.get((min(run.source, run.target), max(run.source, run.target)))?.length
    else (
      max(from.at.x, to.at.x)
        - min(from.at.x, to.at.x)
        + max(from.at.y, to.at.y)
        - min(from.at.y, to.at.y)
    )
}

pub spec fn is_long_enough(site: Site, run: Run) -> Bool {
  way_of(site, run) is some(way) and length_of(site, run) >= way + site.limits.slack
}

pub spec fn is_within(site: Site, load: Int, rating: Int) -> Bool {
  load * 100 <= rating * site.limits.load_percent
}

// The run's outlet, each of its cables and the box that it feeds can all take this current.
pub spec fn can_carry(site: Site, run: Run, load: Int) -> Bool {
  source = site.units.get(run.source) else return false
  target = site.units.get(run.target) else return false
  bank = source.banks.get(run.outlet.bank) else return false
  is_within(site, load, bank.rating)
    and (if target.kind is :box(rating) { is_within(site, load, rating) } else { true })
    and every cable in run.cables {
      site.stock.get(cable.stock) is some(stock) and is_within(site, load, stock.rating)
    }
}

pub spec fn overloads_no_run(site: Site, runs: [Run]) -> Bool {
  every at in 0..runs.size {
    every on in 0..3 { can_carry(site, runs[at], run_load_of(site, runs, at, on)) }
  }
}

pub spec fn overloads_no_generator(site: Site, runs: [Run]) -> Bool {
  every unit in 0..site.units.size {
    if site.units[unit].kind is :generator(rating, _) {
      every on in 0..3 {
        is_within(site, generator_load_of(site, runs, unit, on), rating)
      }
    }
  }
}

// Whether some equipment with this role depends on the generator.
pub spec fn supplies(site: Site, runs: [Run], generator: Int, role: Role) -> Bool {
  any at in 0..runs.size {
    depends_on(runs, at, generator)
      and site.units.get(runs[at].target) is some(unit)
      and unit.kind is :equipment(_, own)
      and own == role
  }
}

pub spec fn keeps_vocals_apart(site: Site, runs: [Run]) -> Bool {
  every unit in 0..site.units.size {
    not (supplies(site, runs, unit, :main_vocals) and supplies(site, runs, unit, :backup_vocals))
  }
}

pub spec fn keeps_ties(site: Site, runs: [Run]) -> Bool {
  every at in 0..runs.size {
    if site.units.get(runs[at].target) is some(unit) and unit.tied_to is some(generator) {
      depends_on(runs, at, generator)
    }
  }
}

pub spec fn keeps_phase_gap(site: Site, runs: [Run]) -> Bool {
  gap = site.limits.max_phase_gap else return true
  every unit in 0..site.units.size {
    if site.units[unit].kind is :generator(_, phases) {
      every a in 0..phases {
        every b in 0..phases {
          generator_load_of(site, runs, unit, a) - generator_load_of(site, runs, unit, b) <= gap
        }
      }
    }
  }
}

pub spec fn keeps_cable_limits(site: Site, runs: [Run]) -> Bool {
  every at in 0..runs.size {
    (if site.limits.max_path is some(most) { path_length_of(site, runs, at) <= most } else { true })
      and (if site.limits.max_cables_per_run is some(most) {
        runs[at].cables.size <= most
      } else {
        true
      })
  }
}

// Whether a loss, in microvolts, is at most this many hundredths of a percent of the voltage.
pub spec fn is_within_drop(site: Site, loss: Int, limit: Int) -> Bool {
  site.volts is some(volts) and loss * 10_000 <= (volts * 10_000) * limit
}

// Equipment keeps both its own limit and the site's.
pub spec fn keeps_drop_limit(site: Site, runs: [Run], at: Int) -> Bool {
  run = runs.get(at) else return true
  unit = site.units.get(run.target) else return true
  if unit.kind is not :equipment(_, _) { return true }
  loss = loss_of(site, runs, at)
  (if unit.max_drop is some(own) { is_within_drop(site, loss, own) } else { true })
    and (if site.limits.max_drop is some(most) { is_within_drop(site, loss, most) } else { true })
}

pub spec fn keeps_drop_limits(site: Site, runs: [Run]) -> Bool {
  every at in 0..runs.size { keeps_drop_limit(site, runs, at) }
}

pub spec fn is_safe(site: Site, runs: [Run]) -> Bool {
  is_tree(site, runs)
    and powers_all_equipment(site, runs)
    and uses_each_part_once(runs)
    and (every run in runs { has_matching_connectors(site, run) })
    and (every run in runs { is_long_enough(site, run) })
    and overloads_no_run(site, runs)
    and overloads_no_generator(site, runs)
    and keeps_vocals_apart(site, runs)
    and keeps_ties(site, runs)
    and keeps_phase_gap(site, runs)
    and keeps_cable_limits(site, runs)
    and keeps_drop_limits(site, runs)
}

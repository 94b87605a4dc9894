// What the crew loses when one generator stops.
import ./plan { Plan }
import ./safety
import ./site { Role, Site }
import ./wiring { Run, depends_on }

// `silent` has places in the site's units. A vocal system is only counted if all of it has power.
pub data Outage { silent: List<Size>, has_main_vocals: Bool, has_backup_vocals: Bool }

spec fn falls_silent(site: Site, runs: [Run], at: Int, stopped: Int) -> Bool {
  run = runs.get(at) else return false
  site.units.get(run.target) is some(unit)
    and unit.kind is :equipment(_, _)
    and depends_on(runs, at, stopped)
}

// Whether a unit has a run that leads back to something other than the stopped generator.
spec fn stays_on(runs: [Run], unit: Int, stopped: Int) -> Bool {
  any at in 0..runs.size {
    runs[at].target == unit and not depends_on(runs, at, stopped)
  }
}

spec fn stays_whole(site: Site, runs: [Run], role: Role, stopped: Int) -> Bool {
  site.has_role(role) and every unit in 0..site.units.size {
    if site.units[unit].has_role(role) { stays_on(runs, unit, stopped) }
  }
}

fn survives(checked: Plan, role: Role, stopped: Size) -> Bool {
  claim result == stays_whole(checked.site, checked.runs, role, stopped)
  claim result
    == (checked.site.has_role(role)
      and not safety.supplies(checked.site, checked.runs, stopped, role))

  checked.site.has_role(role) and not plan.supplies(checked.site, checked.runs, stopped, role)
}

pub fn of(checked: Plan, stopped: Size) -> Outage {
  require stopped < checked.site.units.size

  spec runs = checked.runs
  claim every at in 0..runs.size {
    if falls_silent(checked.site, runs, at, stopped) { result.silent.has(runs[at].target) }
  }

  claim every unit in result.silent {
    any at in 0..runs.size {
      runs[at].target == unit and falls_silent(checked.site, runs, at, stopped)
    }
  }

  claim result.has_main_vocals == stays_whole(checked.site, runs, :main_vocals, stopped)
  claim result.has_backup_vocals == stays_whole(checked.site, runs, :backup_vocals, stopped)

  // Whichever generator stops, the singers keep one whole system.
  claim if checked.site.has_role(:main_vocals) and checked.site.has_role(:backup_vocals) {
    result.has_main_vocals or result.has_backup_vocals
  }

  // Tied equipment falls silent with its own generator, and with no other.
  claim every place, unit in checked.site.units {
    if unit.kind is :equipment(_, _) and unit.tied_to is some(generator) {
      result.silent.has(place) == (generator == stopped)
    }
  }

  var silent = List<Size>()
  for at, run in checked.runs {
    is_equipment = checked.site.units[run.target].kind is :equipment(_, _)
    if is_equipment and wiring.generator(checked.runs, at) == stopped { silent.push(run.target) }
  }

  Outage {
    silent,
    has_main_vocals: survives(checked, :main_vocals, stopped),
    has_backup_vocals: survives(checked, :backup_vocals, stopped),
  }
}

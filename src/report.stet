// Writes a plan out for the crew: what to lay, what each branch carries, and what a failure costs.
import decimal
import unicode
import ./detours { Shortcut }
import ./figures { Branch }
import ./outage
import ./plan { Plan }
import ./site { Centivolts, Site, meters_text, volts_text }
import ./voltage
import ./wiring { Cable, Run }

fn shortcut_warning(plan: Plan, shortcut: Shortcut) -> Text {
  units = plan.site.units
  (first, second) = shortcut.measured.between
  runs = shortcut.unmeasured.map(
    at => "{units[plan.runs[at].source].name} to {units[plan.runs[at].target].name}"
  )
  "WARNING: {units[first].name} and {units[second].name} are "
    + "{meters_text(shortcut.measured.length)} apart as measured, "
    + "but the plan links them in {meters_text(shortcut.length)}. Measure {runs.join(", ")}.\n"
}

fn summary(plan: Plan) -> Text {
  cables = plan.runs.sum(run => run.cables.size).with_noun("cable", "cables")
  length = meters_text(plan.runs.sum(run => wiring.length(plan.site, run)))
  var text = "POWER PLAN: {plan.runs.size.with_noun("run", "runs")}, {cables}, {length}\n"
  if not plan.site.has_role(:main_vocals) {
    text += "WARNING: no equipment is marked as main vocals.\n"
  }

  if not plan.site.has_role(:backup_vocals) {
    text += "WARNING: no equipment is marked as backup vocals.\n"
  }

  for shortcut in detours.shortcuts(plan) { text += shortcut_warning(plan, shortcut) }
  text
}

// A unit's outlets are numbered from 1, in the order that the crew entered them.
fn outlet_label(site: Site, run: Run) -> Text {
  banks = site.units[run.source].banks
  bank = banks[run.outlet.bank]
  number = banks[..run.outlet.bank].sum(earlier => earlier.count) + run.outlet.number + 1
  phase = if bank.phase is some(only) { " L{only + 1}" } else { "" }
  "{number}: {site.connector_names[bank.connector.id]}{phase}"
}

fn cable_label(site: Site, cable: Cable) -> Text {
  stock = site.stock[cable.stock]
  "{stock.name} #{cable.number + 1} ({meters_text(stock.length)})"
}

fn laying_list(plan: Plan) -> Text {
  site = plan.site
  var rows: List<List<Text>> = [["From", "Outlet", "To", "Needs", "Cables, from the outlet on"]]
  for run in plan.runs {
    rows.push([
      site.units[run.source].name,
      outlet_label(site, run),
      site.units[run.target].name,
      meters_text(site.needed_length(run.source, run.target)),
      run.cables.map(cable => cable_label(site, cable)).join(" + "),
    ])
  }

  "CABLE LAYING LIST\n" + unicode.format_table(rows, [:left, :left, :left, :right])
}

fn list_or_none(names: [Text]) -> Text {
  if names.is_empty() { "none" } else { names.join(", ") }
}

fn leftovers(plan: Plan) -> Text {
  var cables = List<Text>(), units = List<Text>()
  for place, stock in plan.site.stock {
    left = figures.spare_cables(plan, place)
    if left > 0 { cables.push("{left} x {stock.name}") }
  }

  for place, unit in plan.site.units {
    if not plan.runs.any(run => run.source == place or run.target == place) {
      units.push(unit.name)
    }
  }

  "Spare cables: {list_or_none(cables)}\nUnused generators and boxes: {list_or_none(units)}\n"
}

fn load_row(label: Text, branch: Branch) -> List<Text> {
  loads = branch.loads.map(load => if load is some(amps) { decimal.text(amps, 2) } else { "-" })
  [label] + loads + [decimal.text(branch.limit, 2), "{branch.percent_used()}%"]
}

fn depth(runs: [Run], at: Size) -> Size {
  if runs[at].upstream is some(above) { depth(runs, above) + 1 } else { 1 }
}

fn branch_row(plan: Plan, at: Size) -> List<Text> {
  label = "  ".repeat(depth(plan.runs, at)) + plan.site.units[plan.runs[at].target].name
  load_row(label, figures.of_run(plan, at))
}

fn load_table(plan: Plan) -> Text {
  site = plan.site
  var rows: List<List<Text>> = [["Branch", "L1", "L2", "L3", "Limit", "Used", "Phase gap"]]
  for place, unit in site.units {
    :generator(_, phases) = unit.kind else continue
    supply = figures.of_generator(plan, place)
    var row = load_row(unit.name, supply)
    if phases > 1 { row.push(decimal.text(supply.gap(), 2)) }
    rows.push(row)
    for at in 0..plan.runs.size {
      if wiring.generator(plan.runs, at) == place { rows.push(branch_row(plan, at)) }
    }
  }

  "LOADS IN AMPS (a limit is {site.limits.load_percent}% of the branch's lowest rating)\n"
    + unicode.format_table(rows, [:left, :right, :right, :right, :right, :right, :right])
}

fn voltage_table(plan: Plan, volts: Centivolts) -> Text {
  var rows: List<List<Text>> = [["Equipment", "Volts", "Drop", "Limit"]]
  for reading in voltage.readings(plan.site, plan.runs) {
    rows.push([
      plan.site.units[reading.unit].name,
      decimal.text(reading.volts, 2),
      "{decimal.text(reading.drop, 2)}%",
      if reading.limit is some(most) { "{decimal.text(most, 2)}%" } else { "-" },
    ])
  }

  "VOLTAGE AT FULL LOAD (from {volts_text(volts)})\n"
    + unicode.format_table(rows, [:left, :right, :right, :right])
}

table singers(has_main: Bool, has_backup: Bool) -> Str {
  true  | true  => "heard on both vocal systems"
  true  | false => "heard on the main vocals"
  false | true  => "heard on the backup vocals"
  false | false => "NOT HEARD"
}

fn outages(plan: Plan) -> Text {
  var text = "IF A GENERATOR STOPS\n"
  for place, unit in plan.site.units {
    if unit.kind is not :generator(_, _) { continue }
    stop = outage.of(plan, place)
    text += "{unit.name}: the singers are {singers(stop.has_main_vocals, stop.has_backup_vocals)}.\n"
    if stop.silent.is_empty() { text += "  Nothing falls silent.\n" }
    for silent in stop.silent { text += "  Silent: {plan.site.units[silent].name}\n" }
  }

  text
}

pub fn write(plan: Plan) -> Text {
  var sections: List<Text> = [summary(plan), laying_list(plan), leftovers(plan), load_table(plan)]
  if plan.site.volts is some(volts) { sections.push(voltage_table(plan, volts)) }
  sections.push(outages(plan))
  sections.join("\n")
}

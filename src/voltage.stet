// The voltage that a wiring loses at full load. As in wiring.stet, each spec function defines a
// term, and the function after it works that out. Losses are in microvolts, which is milliohms
// times milliamps, so nothing is rounded. The largest that a file can describe don't fit in an Int.
import ./site { DropLimit, Phase, Site }
import ./wiring { Cable, Run, phase_of, run_load_of, upstream_of }

// 22.5 milliohms for each meter of one square millimeter, rounded up for each cable.
spec fn cable_resistance_of(site: Site, cable: Cable) -> Int {
  claim result >= 0

  stock = site.stock.get(cable.stock) else return 0
  section = stock.section else return 0
  (225 * stock.length).ceil_div(10 * section)
}

spec fn resistance_of(site: Site, run: Run) -> Int {
  claim result >= 0

  run.cables.sum(cable => cable_resistance_of(site, cable))
}

fn resistance(site: Site, run: Run) -> Int {
  claim result == resistance_of(site, run)

  var total = 0
  for cable in run.cables {
    total += site.stock[cable.stock].resistance() else panic("with volts, a cable has a section")
  }

  total
}

// The milliamps that count on one line of a run. A single-phase run's load all comes back by the
// neutral. A three-phase run's line adds what its load exceeds the mean of the other two by.
spec fn current_of(site: Site, runs: [Run], at: Int, on: Phase) -> Int {
  load = 10 * run_load_of(site, runs, at, on)
  if phase_of(site, runs, at) is not none { return 2 * load }
  others = run_load_of(site, runs, at, (on + 1) % 3) + run_load_of(site, runs, at, (on + 2) % 3)
  load + max(load - 5 * others, 0)
}

fn current(site: Site, runs: [Run], at: Size, on: Phase) -> Int {
  require at < runs.size
  claim result == current_of(site, runs, at, on)

  load = wiring.run_load(site, runs, at, on)
  if wiring.phase(site, runs, at) is not none { return 20 * load }
  next = wiring.run_load(site, runs, at, (on + 1) % 3)
  last = wiring.run_load(site, runs, at, (on + 2) % 3)
  10 * load + 5 * max(2 * load - next - last, 0)
}

// What one line loses between the generator and the end of a run.
spec fn line_loss_of(site: Site, runs: [Run], at: Int, on: Phase) -> Int {
  decreases max(at, 0)

  run = runs.get(at) else return 0
  own = resistance_of(site, run) * current_of(site, runs, at, on)
  if upstream_of(runs, at) is some(above) { own + line_loss_of(site, runs, above, on) } else { own }
}

fn line_losses(site: Site, runs: [Run], on: Phase) -> List<i128> {
  claim result.size == runs.size
  claim every at in 0..runs.size { result[at] == line_loss_of(site, runs, at, on) }

  var totals = List<i128>()
  for at, run in runs {
    own = i128(resistance(site, run)) * current(site, runs, at, on)
    totals.push(if wiring.upstream(runs, at) is some(above) { own + totals[above] } else { own })
  }

  totals
}

// What the unit at the end of a run loses on its line, or on the worst of the three.
pub spec fn loss_of(site: Site, runs: [Run], at: Int) -> Int {
  if phase_of(site, runs, at) is some(only) { return line_loss_of(site, runs, at, only) }
  max(
    line_loss_of(site, runs, at, 0),
    max(line_loss_of(site, runs, at, 1), line_loss_of(site, runs, at, 2)),
  )
}

// Returns the loss at the end of each run.
pub fn losses(site: Site, runs: [Run]) -> List<i128> {
  claim result.size == runs.size
  claim every at in 0..runs.size { result[at] == loss_of(site, runs, at) }

  lines = [line_losses(site, runs, 0), line_losses(site, runs, 1), line_losses(site, runs, 2)]
  var found = List<i128>()
  for at in 0..runs.size {
    found.push(
      if wiring.phase(site, runs, at) is some(only) {
        lines[only][at]
      } else {
        max(lines[0][at], max(lines[1][at], lines[2][at]))
      }
    )
  }

  found
}

// What reaches a piece of equipment, which is a place in the site's units. `volts` is in hundredths
// and `drop` in hundredths of a percent, and both are rounded toward the worse.
pub data Reading { unit: Size, volts: i128, drop: i128, limit: DropLimit? }

// Returns a reading for each piece of equipment, in the order of the runs, or none without `volts`.
pub fn readings(site: Site, runs: [Run]) -> List<Reading> {
  volts = site.volts else return []
  var found = List<Reading>()
  for at, loss in losses(site, runs) {
    unit = runs[at].target
    if site.units[unit].kind is not :equipment(_, _) { continue }
    found.push(Reading {
      unit,
      volts: max(volts * 10_000 - loss, 0) / 10_000,
      drop: (loss + volts - 1) / volts,
      limit: site.drop_limit(unit),
    })
  }

  found
}

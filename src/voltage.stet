// The voltage that a wiring loses at full load. As in wiring.stet, each spec function defines a
// term, and the function after it works that out. Losses are in microvolts, which is milliohms
// times milliamps, so nothing is rounded. The largest that a file can describe don't fit in an Int.
import ./site { DropLimit, Phase, Site }
import ./wiring { Cable, Run, phase_of, run_load_of, upstream_of }

// 22.5 milliohms for each meter of one square millimeter, rounded up for each cable.
spec fn cable_resistance_of(site: Site, cable: Cable) -> Int {
  claim result >= 0

  stock = site.stock.get(cable.stock) else return 0
  section = stock.section else return 0
  (225 * stock.length).ceil_div(10 * section)
}

spec fn resistance_of(site: Site, run: Run) -> Int {
  claim result >= 0

  run.cables.sum(cable => cable_resistance_of(site, cable))
}

fn resistance(site: Site, run: Run) -> Int {
  claim result == resistance_of(site, run)

  var total = 0
  for cable in run.cables {
    total += site.stock[cable.stock].resistance() else panic("with volts, a cable has a section")
  }

  total
}

// The milliamps that count on one line of a run. A single-phase run's load all comes back by the
// neutral. A three-phase run's line adds what its load exceeds the mean of the other two by.
spec fn current_of(site: Site, runs: [Run], at: Int, on: Phase) -> Int {
  claim result >= 10 * run_load_of(site, runs, at, on) >= 0

  load = 10 * run_load_of(site, runs, at, on)
  if phase_of(site, runs, at) is not none { return 2 * load }
  others = run_load_of(site, runs, at, (on + 1) % 3) + run_load_of(site, runs, at, (on + 2) % 3)
  load + max(load - 5 * others, 0)
}

fn current(site: Site, runs: [Run], at: Size, on: Phase) -> Int {
  require at < runs.size
  claim result == current_of(site, runs, at, on)

  load = wiring.run_load(site, runs, at, on)
  if wiring.phase(site, runs, at) is not none { return 20 * load }
  next = wiring.run_load(site, runs, at, (on + 1) % 3)
  last = wiring.run_load(site, runs, at, (on + 2) % 3)
  10 * load + 5 * max(2 * load - next - last, 0)
}

// What one line loses between the generator and the end of a run.
spec fn line_loss_of(site: Site, runs: [Run], at: Int, on: Phase) -> Int {
  decreases max(at, 0)
  claim result >= 0

  run = runs.get(at) else return 0
  own = resistance_of(site, run) * current_of(site, runs, at, on)
  if upstream_of(runs, at) is some(above) { own + line_loss_of(site, runs, above, on) } else { own }
}

fn line_losses(site: Site, runs: [Run], on: Phase) -> List<i128> {
  claim result.size == runs.size
  claim every at in 0..runs.size { result[at] == line_loss_of(site, runs, at, on) }

  var totals = List<i128>()
  for at, run in runs {
    own = i128(resistance(site, run)) * current(site, runs, at, on)
    totals.push(if wiring.upstream(runs, at) is some(above) { own + totals[above] } else { own })
  }

  totals
}

// What the unit at the end of a run loses on its line, or on the worst of the three.
pub spec fn loss_of(site: Site, runs: [Run], at: Int) -> Int {
  if phase_of(site, runs, at) is some(only) { return line_loss_of(site, runs, at, only) }
  max(
    line_loss_of(site, runs, at, 0),
    max(line_loss_of(site, runs, at, 1), line_loss_of(site, runs, at, 2)),
  )
}

// Whatever its line and however the neutral is counted, equipment is never said to lose less than
// its own draw does in any one run on its way. This would fail if a sum took the wrong line, or
// left out a run or a load.
pub proof fn no_run_is_overlooked(site: Site, runs: [Run], at: Int, through: Int, draw: Int) {
  require 0 <= at < runs.size and 0 <= through < runs.size
  require wiring.is_downstream(runs, at, through)
  require site.units.get(runs[at].target)?.kind is some(:equipment(amps, _)) and amps == draw
  claim loss_of(site, runs, at) >= resistance_of(site, runs[through]) * 10 * draw

  on = phase_of(site, runs, at) else 0
  prove range_list(0, runs.size)[at] == at
  prove draw <= run_load_of(site, runs, through, on)
  line_loss_counts_each_run(site, runs, at, through, on)
}

proof fn line_loss_counts_each_run(site: Site, runs: [Run], at: Int, through: Int, on: Phase) {
  require 0 <= at < runs.size and 0 <= through < runs.size
  require wiring.is_downstream(runs, at, through)
  decreases at
  claim line_loss_of(site, runs, at, on)
    >= resistance_of(site, runs[through]) * current_of(site, runs, through, on)

  if at != through and upstream_of(runs, at) is some(above) {
    line_loss_counts_each_run(site, runs, above, through, on)
  }
}

// Returns the loss at the end of each run.
pub fn losses(site: Site, runs: [Run]) -> List<i128> {
  claim result.size == runs.size
  claim every at in 0..runs.size { result[at] == loss_of(site, runs, at) }

  lines = [line_losses(site, runs, 0), line_losses(site, runs, 1), line_losses(site, runs, 2)]
  var found = List<i128>()
  for at in 0..runs.size {
    found.push(
      if wiring.phase(site, runs, at) is some(only) {
        lines[only][at]
      } else {
        max(lines[0][at], max(lines[1][at], lines[2][at]))
      }
    )
  }

  found
}

// What reaches a piece of equipment, which is a place in the site's units. `volts` is in hundredths
// and `drop` in hundredths of a percent, and both are rounded toward the worse.
pub data Reading { unit: Size, volts: i128, drop: i128, limit: DropLimit? }

spec fn feeds_equipment(site: Site, runs: [Run], at: Int) -> Bool {
  runs.get(at) is some(run) and site.units.get(run.target)?.kind is some(:equipment(_, _))
}

// Whether a reading is the one for the end of a run.
pub spec fn is_reading_of(site: Site, runs: [Run], at: Int, reading: Reading) -> Bool {
  run = runs.get(at) else return false
  volts = site.volts else return false
  loss = loss_of(site, runs, at)
  reading.unit == run.target
    and reading.unit < site.units.size
    and reading.limit == site.drop_limit(reading.unit)
    and reading.volts * 10_000 <= max(volts * 10_000 - loss, 0) < (reading.volts + 1) * 10_000
    and (reading.drop - 1) * volts < loss <= reading.drop * volts
}

pub spec fn equipment_runs(site: Site, runs: [Run], count: Int) -> [Int] {
  range_list(0, count).filter(at => feeds_equipment(site, runs, at))
}

// Returns a reading for each piece of equipment, in the order of the runs, or none without `volts`.
pub fn readings(site: Site, runs: [Run]) -> List<Reading> {
  spec wanted = equipment_runs(site, runs, runs.size)
  claim result.size == if site.volts is none { 0 } else { wanted.size }
  claim every row, reading in result { is_reading_of(site, runs, wanted[row], reading) }

  volts = site.volts else return []
  var found = List<Reading>()
  for at, loss in losses(site, runs) {
    invariant found.size == equipment_runs(site, runs, at).size
    invariant every row, reading in found {
      is_reading_of(site, runs, equipment_runs(site, runs, at)[row], reading)
    }

    unit = runs[at].target
    if site.units[unit].kind is not :equipment(_, _) { continue }
    found.push(Reading {
      unit,
      volts: max(volts * 10_000 - loss, 0) / 10_000,
      drop: (loss + volts - 1) / volts,
      limit: site.drop_limit(unit),
    })
  }

  found
}

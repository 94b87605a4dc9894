// Finds the measured ways that a plan cuts short. The file doesn't say which run the obstacle is
// on, so the plan stands, and the crew is asked to measure those runs.
import ./plan { Plan }
import ./site { MeasuredWay }
import ./wiring { Run }

// `length` is the sum of the ways of the runs that link the measured pair. `unmeasured` has the
// places of those that the crew has yet to measure, in the order that they're laid.
pub data Shortcut { measured: MeasuredWay, length: Int, unmeasured: List<Size> }

// Returns the places of the runs that link two units, in order, or none if they aren't in one tree.
fn link(runs: [Run], first: Size, second: Size) -> List<Size>? {
  // Both ends climb until they meet. A run comes after the one that feeds it, so one pass will do.
  var a = first, b = second, places = List<Size>()
  for at, run in reverse runs {
    if (run.target == a) != (run.target == b) { places.insert(0, at) }
    if run.target == a { a = run.source }
    if run.target == b { b = run.source }
  }

  if a == b { places } else { none }
}

fn shortcut(checked: Plan, measured: MeasuredWay) -> Shortcut? {
  places = try link(checked.runs, measured.between.0, measured.between.1)
  var length = 0, unmeasured = List<Size>()
  for at in places {
    run = checked.runs[at]
    length += checked.site.way_length(run.source, run.target)
    if checked.site.measured_length(run.source, run.target) is none { unmeasured.push(at) }
  }

  if length >= measured.length or unmeasured.is_empty() { return none }
  Shortcut { measured, length, unmeasured }
}

// They come in the order that the ways were entered.
pub fn shortcuts(checked: Plan) -> List<Shortcut> {
  checked.site.measured.values().filter_map(measured => shortcut(checked, measured))
}

// The numbers that the report prints about a plan, before they're turned into text.
import ./phases
import ./plan { Plan }
import ./safety
import ./wiring { Cable, Run, generator_load_of, run_load_of }

part proofs/figures

// What a generator or a run carries on L1, L2 and L3. A load is none on a phase that it doesn't
// have.
pub type Branch { pub readonly loads: List<Int?>, pub readonly limit: Int }
  claim @loads.size == 3 and any load in @loads { load is not none }
  claim every load in @loads { 0 <= (load else 0) <= @limit }

pub fn of_generator(checked: Plan, unit: Size) -> Branch {
  require checked.site.units.get(unit)?.kind is some(:generator(_, _))

  // So a phase that's left blank hides no load.
  claim every on in 0..3 {
    (result.loads[on] else 0) == generator_load_of(checked.site, checked.runs, unit, on)
  }

  claim checked.site.units[unit].kind is :generator(rating, lines)
    and (every on in 0..3 { (result.loads[on] is none) == (on >= lines) })
    and every load: Int {
      (load <= result.limit) == safety.is_within(checked.site, load, rating)
    }

  :generator(rating, lines) = checked.site.units[unit].kind else panic("it's required")
  prove every on in lines..3 { generator_load_of(checked.site, checked.runs, unit, on) == 0 } by {
    phases.missing_line_is_idle(checked.site, checked.runs, unit, on)
  }

  var loads = List<Int?>.filled(3, none)
  for on in 0..lines {
    loads[on] = wiring.generator_load(checked.site, checked.runs, unit, on)
  }

  Branch { loads, limit: checked.site.limits.allowed(rating) }
}

pub fn of_run(checked: Plan, at: Size) -> Branch {
  require at < checked.runs.size
  claim every on in 0..3 {
    (result.loads[on] else 0) == run_load_of(checked.site, checked.runs, at, on)
      and (result.loads[on] is none)
        == ((wiring.phase_of(checked.site, checked.runs, at) else on) != on)
  }

  claim every load: Int {
    (load <= result.limit) == safety.can_carry(checked.site, checked.runs[at], load)
  }

  only = wiring.phase(checked.site, checked.runs, at)
  prove every on in 0..3 {
    if (only else on) != on { run_load_of(checked.site, checked.runs, at, on) == 0 }
  } by {
    phases.other_phase_is_idle(checked.site, checked.runs, at, on)
  }

  var loads = List<Int?>.filled(3, none)
  for on in 0..3 {
    if only is none or only == on {
      loads[on] = wiring.run_load(checked.site, checked.runs, at, on)
    }
  }

  Branch { loads, limit: plan.run_limit(checked.site, checked.runs[at]) }
}

fn Branch.peak(self) -> Int {
  claim @loads.has(result) and every load in @loads { (load else 0) <= result }

  max(@loads[0] else 0, max(@loads[1] else 0, @loads[2] else 0))
}

// Returns the share of the limit that the busiest phase uses, rounded up.
pub fn Branch.percent_used(self) -> Int {
  claim 0 <= result <= 100
  claim every load in @loads { (load else 0) * 100 <= result * @limit }
  claim result == 0 or any load in @loads { (load else 0) * 100 > (result - 1) * @limit }

  // A limit is 0 only for a rating below 1 A at a tiny share, and then the load is 0 too.
  peak = @peak()
  if peak == 0 { 0 } else { (peak * 100).ceil_div(@limit) }
}

// Returns the difference between the busiest and the idlest of the phases that the branch has.
pub fn Branch.gap(self) -> Int {
  claim every a in @loads {
    every b in @loads {
      if a is some(high) and b is some(low) { high - low <= result }
    }
  }

  claim any a in @loads {
    any b in @loads { a is some(high) and b is some(low) and high - low == result }
  }

  peak = @peak()
  peak - min(@loads[0] else peak, min(@loads[1] else peak, @loads[2] else peak))
}

spec fn is_laid(runs: [Run], stock: Int, number: Int) -> Bool {
  any run in runs {
    any cable in run.cables { cable.stock == stock and cable.number == number }
  }
}

// Returns how many cables of one kind are in no run.
pub fn spare_cables(checked: Plan, stock: Size) -> Int {
  require stock < checked.site.stock.size
  claim result == range_list(0, checked.site.stock[stock].count)
    .count(number => not is_laid(checked.runs, stock, number))

  proof laid_cables_add_up(checked, stock)
  laid = checked.runs.sum(run => run.cables.count(cable => cable.stock == stock))
  checked.site.stock[stock].count - laid
}

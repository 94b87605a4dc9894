// The voltage that a draft loses, in microvolts. These are floats, which can't overflow, and are
// exact for any loss that's near a limit. voltage.stet has the figures that are checked and
// printed.
part of draft

// A figure for each of a unit's lines. As in a Demand, a single-phase unit only uses the first.
type Lines = [F64; 3]

const unlimited: Lines = [F64.infinity(); 3]

// Returns the milliamps that count toward each line's loss, with its share of the neutral.
fn Demand.currents(self) -> Lines {
  total = @amps[0] + @amps[1] + @amps[2]
  var currents = [0.0; 3]
  for line, load in @amps {
    currents[line] = F64(10 * load + 5 * max(3 * load - total, 0))
  }

  currents
}

// A margin is what may still be lost. Given those at the end of a run, this returns those at its
// outlet, on the lines of the unit that has the outlet.
fn Feed.margins_above(self, below: Lines, demand: Demand) -> Lines {
  currents = demand.currents()
  var left = unlimited
  if @phase is some(only) {
    left[only] = below[0] - F64(@resistance) * currents[0]
  } else {
    for line in 0..3 { left[line] = below[line] - F64(@resistance) * currents[line] }
  }

  left
}

fn lower_of(a: Lines, b: Lines) -> Lines { [min(a[0], b[0]), min(a[1], b[1]), min(a[2], b[2])] }
fn shortfall(margin: F64) -> F64 { max(-margin, 0.0) }

// Returns what a piece of equipment may lose on its lines, or none if it has no limit.
fn own_margins(site: Site, unit: Size) -> Lines? {
  limit = try site.drop_limit(unit)
  most = F64(limit * (site.volts else panic("a limit on the drop needs volts")))
  if site.units[unit].inlet?.is_three_phase == true {
    [most; 3]
  } else {
    [most, unlimited[1], unlimited[2]]
  }
}

// Returns how much more each unit loses than it may, on the way from its root.
pub fn Draft.excess_losses(self, site: Site) -> List<F64> {
  List.filled_by(@nodes.size, unit => {
    var left = own_margins(site, unit) else return 0.0
    var at = unit
    while @nodes[at].feed is some(feed) {
      left = feed.margins_above(left, @nodes[at].demand)
      at = feed.source
    }

    shortfall(min(left[0], min(left[1], left[2])))
  })
}

// `by_unit` has what may be lost before each unit without putting any of its branch over a limit,
// and `price` is for each microvolt that's over.
pub type Margins { by_unit: List<Lines>, price: F64 }

// `drop_price` is for each 0.01% that equipment loses beyond its limit.
pub fn Draft.margins(self, site: Site, drop_price: Int) -> Margins {
  price = F64(drop_price) / F64(site.volts else panic("a limit on the drop needs volts"))
  var by_unit = List.filled(@nodes.size, unlimited)
  for unit in 0..@nodes.size {
    var left = own_margins(site, unit) else continue
    var at = unit
    by_unit[unit] = left
    while @nodes[at].feed is some(feed) {
      left = feed.margins_above(left, @nodes[at].demand)
      at = feed.source
      by_unit[at] = lower_of(by_unit[at], left)
    }
  }

  Margins { by_unit, price }
}

// What plugging a unit into an outlet would do to the drop. Its branch keeps its limits if its run
// has at most `allowance` milliohms, which may be negative, and each one more costs `price`. `harm`
// is the cost of putting other equipment further over, which is negative if the neutral is eased.
pub type Outlook { allowance: F64, price: F64, harm: F64 }

// A cost or an allowance beyond this is as good as endless, and sums of them still fit in an Int.
const endless = 1 << 60

pub fn Outlook.cost(self, resistance: Int) -> Int {
  (@harm + shortfall(@allowance - F64(resistance)) * @price).round()
    .to_int_clamped(-endless, endless)
}

// Returns a share of the allowance, in whole milliohms.
pub fn Outlook.wanted_resistance(self, percent: Int) -> Int {
  (@allowance * F64(percent) / 100.0).floor().to_int_clamped(0, endless)
}

// Returns a resistance above which a run's own drop would cost more than `extra`.
pub fn Outlook.max_resistance(self, extra: Int) -> Int {
  (max(@allowance, 0.0) + F64(extra) / @price).ceil().to_int_clamped(0, endless)
}

// The costs are estimates, since they only count the worst equipment on each line.
pub fn Draft.outlook(self, margins: Margins, unit: Size, source: Size, outlets: Bank) -> Outlook {
  var own = margins.by_unit[unit], added = @nodes[unit].demand.through(outlets.phase)
  var phase = outlets.phase, before = unlimited, after = unlimited, at = source
  while @nodes[at].feed is some(feed) {
    demand = @nodes[at].demand
    currents = demand.plus(added).currents()
    for line in 0..3 {
      own[line] -= F64(feed.resistance) * currents[phase else line]
    }

    before = feed.margins_above(lower_of(before, margins.by_unit[at]), demand)
    after = feed.margins_above(lower_of(after, margins.by_unit[at]), demand.plus(added))
    added = added.through(feed.phase)
    phase = feed.phase else phase
    at = feed.source
  }

  var outlook = Outlook { allowance: F64.infinity(), price: 0.0, harm: 0.0 }
  for line, current in @nodes[unit].demand.currents() {
    outlook.harm += (shortfall(after[line]) - shortfall(before[line])) * margins.price
    if current > 0.0 and own[line] / current < outlook.allowance {
      outlook.allowance = own[line] / current
      outlook.price = current * margins.price
    }
  }

  outlook
}

// What the crew has on the street. Currents are in hundredths of an amp and lengths are in
// centimeters, so that every comparison with a rating is exact.
import decimal

// These ranges are far beyond any rehearsal. They keep the arithmetic from overflowing.
pub type Centiamps = Int where 0 < it <= 10_000_000
pub type Centimeters = Int where 0 <= it <= 10_000_000
pub type Coordinate = Int where -10_000_000 <= it <= 10_000_000
pub type Count = Int where 0 <= it <= 100_000
pub type Percent = Int where 1 <= it <= 100
pub type Centivolts = Int where 0 < it <= 10_000_000

// The section of a copper wire, in hundredths of a square millimeter.
pub type Section = Int where 0 < it <= 10_000_000

// A share of the voltage, in hundredths of a percent.
pub type DropLimit = Int where 0 < it <= 10_000

// L1, L2 and L3 are numbered from 0.
pub type Phase = Int where 0 <= it < 3
pub type PhaseCount = Int where 1 <= it <= 3

pub data Position { x: Coordinate, y: Coordinate }

// A plug fits a socket if they have the same connector. `id` is a place in `Site.connector_names`.
pub data Connector { id: Size, is_three_phase: Bool }

// A number of outlets that are alike. Each has the rating to itself.
pub data Bank {
  connector: Connector,
  rating: Centiamps,
  phase: Phase?,  // This is none if the outlets pass on every phase that reaches their unit.
  count: Count,
}

pub type Role = main_vocals | backup_vocals | other

// A rating or a draw is for each phase.
pub type Kind =
  | generator(rating: Centiamps, phases: PhaseCount)
  | box(rating: Centiamps)
  | equipment(draw: Centiamps, role: Role)

// A three-phase outlet has all three of a supply's lines, and a single-phase one has one of them.
fn Bank.is_wired_to(self, lines: PhaseCount) -> Bool {
  if @phase is some(only) { return not @connector.is_three_phase and only < lines }
  @connector.is_three_phase and lines == 3
}

// Whether a unit can have these outlets. The loads are only on the right phases if it can.
pub fn Bank.suits(self, kind: Kind, inlet: Connector?) -> Bool {
  match kind {
    :generator(_, phases) => @is_wired_to(phases)
    :box(_) if inlet?.is_three_phase == true => @is_wired_to(3)
    // A power strip is on whichever phase it's plugged into.
    :box(_) => not @connector.is_three_phase and @phase is none
    :equipment(_, _) => false
  }
}

// Anything that stands on the street.
pub data Unit {
  name: Text,
  at: Position,
  kind: Kind,
  inlet: Connector?,
  banks: List<Bank>,
  max_drop: DropLimit? = none,
  tied_to: Size? = none,  // The place in `Site.units` of the generator that has to feed it.
} where (inlet is none) == (kind is :generator(_, _)) and banks.all(bank => bank.suits(kind, inlet))

// A number of cables that are alike. The plug is the end that points to the generator.
pub data Stock {
  name: Text,
  plug: Connector,
  socket: Connector,
  length: Centimeters,
  rating: Centiamps,
  count: Count,
  section: Section? = none,
} where plug.is_three_phase == socket.is_three_phase

pub data Limits {
  load_percent: Percent,
  slack: Centimeters,
  max_phase_gap: Centiamps? = none,
  max_path: Centimeters? = none,
  max_cables_per_run: Count? = none,
  max_drop: DropLimit? = none,
}

// `between` has two places in `Site.units`, in the order that the crew named them.
pub data MeasuredWay { between: (Size, Size), length: Centimeters }

pub data Site {
  connector_names: List<Text>,
  units: List<Unit>,
  stock: List<Stock>,
  limits: Limits,
  // The ways that the crew measured, by the places of their ends in `units`, with the lower first.
  measured: Map<(Size, Size), MeasuredWay> = Map(),
  volts: Centivolts? = none,  // From line to neutral. With this, every cable has a section.
}

pub fn Unit.has_role(self, role: Role) -> Bool { @kind is :equipment(_, own) and own == role }
pub fn Unit.is_vocal(self) -> Bool { @has_role(:main_vocals) or @has_role(:backup_vocals) }

pub fn Site.has_role(self, role: Role) -> Bool {
  claim result == any unit in @units { unit.kind is :equipment(_, own) and own == role }

  @units.any(unit => unit.has_role(role))
}

// Returns a unit's name as a reason for having no plan gives it.
pub fn Site.name_with_tie(self, unit: Unit) -> Text {
  generator = unit.tied_to else return unit.name
  "{unit.name} (tied to {@units[generator].name})"
}

// Returns the resistance of one wire, in milliohms, rounded up. Copper has 22.5 for each meter of
// one square millimeter.
pub fn Stock.resistance(self) -> Int? { (@length * 45).ceil_div(2 * (try @section)) }

// Returns the most that the electrician allows on something with this rating.
pub fn Limits.allowed(self, rating: Centiamps) -> Int {
  claim every load: Int { (load <= result) == (load * 100 <= rating * @load_percent) }
  claim 0 <= result <= rating

  rating * @load_percent / 100
}

// Returns the lower of a piece of equipment's own limit and the site's. Nothing else has one.
pub fn Site.drop_limit(self, unit: Size) -> DropLimit? {
  require unit < @units.size

  spec given = [@units[unit].max_drop, @limits.max_drop]
  claim if @units[unit].kind is :equipment(_, _) {
    given.has(result) and every limit in given {
      if limit is some(most) { result is some(lower) and lower <= most }
    }
  } else {
    result is none
  }

  if @units[unit].kind is not :equipment(_, _) { return none }
  own = @units[unit].max_drop else return @limits.max_drop
  min(own, @limits.max_drop else own)
}

pub fn Site.measured_length(self, from: Size, to: Size) -> Centimeters? {
  @measured.get((min(from, to), max(from, to)))?.length
}

// Returns how far it is between two units, as measured or else along the streets.
pub fn Site.way_length(self, from: Size, to: Size) -> Int {
  require from < @units.size and to < @units.size

  a = @units[from].at
  b = @units[to].at
  along_streets = (a.x - b.x).abs() + (a.y - b.y).abs()
  @measured_length(from, to) else along_streets
}

// Returns how much cable it takes to join two units, with the slack.
pub fn Site.needed_length(self, from: Size, to: Size) -> Int {
  require from < @units.size and to < @units.size

  @way_length(from, to) + @limits.slack
}

// Returns a length that no string of runs between two units can be shorter than. A measured way may
// cut a corner, but is never shorter than a straight line.
pub fn Site.least_length(self, from: Size, to: Size) -> Int {
  require from < @units.size and to < @units.size

  along = (@units[from].at.x - @units[to].at.x).abs()
  across = (@units[from].at.y - @units[to].at.y).abs()
  (if @measured.is_empty() { along + across } else { max(along, across) }) + @limits.slack
}

pub fn amps_text(centiamps: Int) -> Text {
  "{decimal.text(centiamps, 2).without_trailing_zeros()} A"
}

pub fn meters_text(centimeters: Int) -> Text {
  "{decimal.text(centimeters, 2).without_trailing_zeros()} m"
}

pub fn volts_text(centivolts: Int) -> Text {
  "{decimal.text(centivolts, 2).without_trailing_zeros()} V"
}

pub fn percent_text(hundredths: i128) -> Text {
  "{decimal.text(hundredths, 2).without_trailing_zeros()}%"
}

expect amps_text(1250) == "12.5 A" and meters_text(10_000) == "100 m" and amps_text(0) == "0 A"

// A share that isn't a whole number of hundredths is rounded down.
expect Limits { load_percent: 75, slack: 0 }.allowed(1001) == 750

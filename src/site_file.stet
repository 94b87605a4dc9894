// Reads the JSON file in which the crew describes its site, and refuses one that makes no sense.
import json { Json }
import scan
import unicode
import ./site {
  Bank, Connector, Count, Limits, MeasuredWay, Percent, Phase, PhaseCount, Position, Role, Site,
  Stock, Unit,
}

pub data InvalidSite { message: Text }

type Hundredths = Decimal(2)
type Amps = Hundredths where 0 < it <= 100_000, "must be above 0 and at most 100000"
type Length = Hundredths where 0 < it <= 100_000, "must be above 0 and at most 100000"
type Volts = Hundredths where 0 < it <= 100_000, "must be above 0 and at most 100000"
type Area = Hundredths where 0 < it <= 100_000, "must be above 0 and at most 100000"
type Drop = Hundredths where 0 < it <= 100, "must be above 0 and at most 100"
type Slack = Hundredths where 0 <= it <= 100_000, "must be 0 to 100000"
type Offset = Hundredths where -100_000 <= it <= 100_000, "must be -100000 to 100000"
type PhaseNumber = Int where 1 <= it <= 3
type CableLimit = Int where 1 <= it <= 100_000
type Name = Text where is_name(it), "can't be blank or hold control characters"

// Returns the words of a name as the crew sees them. Nothing else may tell two names apart, or be
// printed, since the load table shows what feeds a unit by indenting its name.
fn visible(name: Str) -> Text {
  shown = unicode.split_where(name, c => unicode.is_default_ignorable(c)).join("")
  unicode.words(shown).join(" ")
}

fn is_name(text: Str) -> Bool {
  not visible(text).is_empty() and not text.chars.any(c => c.is_unsafe_to_print())
}

data SiteFile {
  volts: Volts?,
  limits: LimitsEntry,
  connectors: ConnectorsEntry,
  generators: List<GeneratorEntry>,
  boxes: List<BoxEntry> = [],
  equipment: List<EquipmentEntry>,
  cables: List<CableEntry>,
  measured: List<MeasuredEntry> = [],
}

data LimitsEntry {
  load_percent: Percent,
  slack_meters: Slack,
  max_phase_gap_amps: Amps?,
  max_path_meters: Length?,
  max_cables_per_run: CableLimit?,
  max_drop_percent: Drop?,
}

data ConnectorsEntry { single_phase: List<Name> = [], three_phase: List<Name> = [] }
data OutletEntry { connector: Name, amps: Amps, phase: PhaseNumber?, count: Count = 1 }

data GeneratorEntry {
  name: Name,
  at: (Offset, Offset),
  phase_amps: Amps,
  phases: PhaseCount = 3,
  outlets: List<OutletEntry>,
}

data BoxEntry {
  name: Name,
  at: (Offset, Offset),
  inlet: Name,
  amps: Amps,
  outlets: List<OutletEntry>,
}

data EquipmentEntry {
  name: Name,
  at: (Offset, Offset),
  inlet: Name,
  amps: Amps,
  role: Role = :other,
  max_drop_percent: Drop?,
  // This isn't a Name, so that the refusal of a blank one names the equipment too.
  generator: Text?,
}

data CableEntry {
  name: Name,
  plug: Name,
  socket: Name,
  meters: Length,
  amps: Amps,
  count: Count = 1,
  mm2: Area?,
}

data MeasuredEntry { between: (Name, Name), meters: Length }

SiteFile is Json

// Numbers names in the order that they're added. Case and blanks don't tell two apart.
type Names { noun: Text, places: Map<Text, Size> = Map() }

fn Names.add(edit self, name: Str) {
  key = unicode.name_key(visible(name))
  if @places.has(key) {
    fail InvalidSite { message: "more than one {@noun} is named {visible(name)}" }
  }

  @places[key] = @places.size
}

fn Names.find(self, name: Str, owner: Str) -> Size {
  @places.get(unicode.name_key(visible(name)))
    else fail InvalidSite { message: "{owner}: no {@noun} is named {name}" }
}

// The single-phase connectors come first.
type Connectors { names: Names, single_phase_count: Size }

fn Connectors.new(entry: ConnectorsEntry) -> Connectors {
  var names = Names { noun: "connector" }
  for name in entry.single_phase + entry.three_phase { names.add(name) }
  Connectors { names, single_phase_count: entry.single_phase.size }
}

fn Connectors.find(self, name: Str, owner: Str) -> Connector {
  id = @names.find(name, owner)
  Connector { id, is_three_phase: id >= @single_phase_count }
}

fn position(at: (Offset, Offset)) -> Position { Position { x: at.0.units, y: at.1.units } }

// Returns the phase that an outlet is wired to, on a unit that has this many phases.
fn outlet_phase(
  entry: OutletEntry,
  connector: Connector,
  phases: PhaseCount,
  owner: Str,
) -> Phase? {
  outlet = "{owner}: its {entry.connector} outlet"
  if connector.is_three_phase {
    if phases < 3 {
      fail InvalidSite { message: "{outlet} needs a three-phase supply" }
    }

    if entry.phase is none { return none }
    fail InvalidSite { message: "{outlet} has all three phases, so leave out \"phase\"" }
  }

  number = entry.phase else {
    if phases == 1 { return none }
    fail InvalidSite { message: "{outlet} needs a \"phase\", from 1 to {phases}" }
  }

  if number > phases {
    has = phases.with_noun("phase", "phases")
    fail InvalidSite { message: "{outlet} is on phase {number}, but the supply has {has}" }
  }

  if phases == 1 { none } else { number - 1 }
}

// Each outlet has the rating and the count that the crew entered, and is on the phase that it
// named. If it named none, or the supply has just one line, the `where` on Unit leaves only one
// choice.
spec fn is_as_entered(wired: [Bank], entries: [OutletEntry]) -> Bool {
  wired.size == entries.size and every i, entry in entries {
    wired[i].rating == entry.amps.units
      and wired[i].count == entry.count
      and (wired[i].phase else 0) + 1 == (entry.phase else 1)
  }
}

fn banks(
  entries: [OutletEntry],
  phases: PhaseCount,
  owner: Str,
  connectors: Connectors,
) -> List<Bank> {
  claim if succeeds { is_as_entered(result, entries) }

  var wired = List<Bank>()
  for entry in entries {
    connector = connectors.find(entry.connector, owner)
    phase = outlet_phase(entry, connector, phases, owner)
    wired.push(Bank { connector, rating: entry.amps.units, phase, count: entry.count })
  }

  wired
}

fn GeneratorEntry.unit(self, connectors: Connectors) -> Unit {
  claim never panics
  claim if succeeds { is_as_entered(result.banks, @outlets) }

  // The only line of a small generator is its L1.
  wired = banks(@outlets, @phases, @name, connectors)
    .map(bank => if @phases == 1 { Bank { ..bank, phase: 0 } } else { bank })
  Unit {
    name: visible(@name),
    at: position(@at),
    kind: :generator(@phase_amps.units, @phases),
    inlet: none,
    banks: wired,
  }
}

fn BoxEntry.unit(self, connectors: Connectors) -> Unit {
  claim never panics
  claim if succeeds { is_as_entered(result.banks, @outlets) }

  inlet = connectors.find(@inlet, @name)
  Unit {
    name: visible(@name),
    at: position(@at),
    kind: :box(@amps.units),
    inlet,
    banks: banks(@outlets, if inlet.is_three_phase { 3 } else { 1 }, @name, connectors),
  }
}

fn EquipmentEntry.unit(self, connectors: Connectors) -> Unit {
  Unit {
    name: visible(@name),
    at: position(@at),
    kind: :equipment(@amps.units, @role),
    inlet: connectors.find(@inlet, @name),
    banks: [],
    max_drop: @max_drop_percent?.units,
  }
}

fn CableEntry.stock(self, connectors: Connectors) -> Stock {
  plug = connectors.find(@plug, @name)
  socket = connectors.find(@socket, @name)
  if plug.is_three_phase != socket.is_three_phase {
    fail InvalidSite { message: "{@name}: only one end is three-phase, so enter it as a box" }
  }

  Stock {
    name: visible(@name),
    plug,
    socket,
    length: @meters.units,
    rating: @amps.units,
    count: @count,
    section: @mm2?.units,
  }
}

fn LimitsEntry.limits(self) -> Limits {
  Limits {
    load_percent: @load_percent,
    slack: @slack_meters.units,
    max_phase_gap: @max_phase_gap_amps?.units,
    max_path: @max_path_meters?.units,
    max_cables_per_run: @max_cables_per_run,
    max_drop: @max_drop_percent?.units,
  }
}

fn add_measured(edit into: Site, entry: MeasuredEntry, unit_names: Names) {
  way = "the measured way between {entry.between.0} and {entry.between.1}"
  from = unit_names.find(entry.between.0, way)
  to = unit_names.find(entry.between.1, way)
  ends = (min(from, to), max(from, to))
  if from == to {
    fail InvalidSite { message: "{way} needs two different ends" }
  }

  if into.measured.has(ends) { fail InvalidSite { message: "{way} is given twice" } }

  a = into.units[from].at
  b = into.units[to].at
  if entry.meters.units < ((a.x - b.x).pow(2) + (a.y - b.y).pow(2)).isqrt() {
    fail InvalidSite { message: "{way} is shorter than a straight line" }
  }

  into.measured[ends] = MeasuredWay { between: (from, to), length: entry.meters.units }
}

// The site's units are in the file's order, with the generators first and the equipment last.
fn add_ties(edit into: Site, file: SiteFile) {
  var generator_names = Names { noun: "generator" }
  for entry in file.generators { generator_names.add(entry.name) }
  for place, entry in file.equipment {
    name = entry.generator else continue
    edit unit = into.units[file.generators.size + file.boxes.size + place]
    unit.tied_to = generator_names.find(name, unit.name)
  }
}

// With a voltage every cable has a section, and without one nothing has a limit on the drop.
spec fn has_what_the_drop_needs(described: Site) -> Bool {
  if described.volts is none {
    described.limits.max_drop is none and every unit in described.units { unit.max_drop is none }
  } else {
    every stock in described.stock { stock.section is not none }
  }
}

fn check_drop_fields(described: Site) {
  claim succeeds == has_what_the_drop_needs(described)

  if described.volts is none {
    needs_volts = `"max_drop_percent" needs "volts", at the top of the file`
    if described.limits.max_drop is not none { fail InvalidSite { message: needs_volts } }
    if described.units.first_where(unit => unit.max_drop is not none) is some(unit) {
      fail InvalidSite { message: "{unit.name}: its {needs_volts}" }
    }
  } else if described.stock.first_where(stock => stock.section is none) is some(stock) {
    fail InvalidSite { message: "{stock.name}: it needs \"mm2\", since \"volts\" is given" }
  }
}

pub fn read(source: Str) -> Site {
  claim if succeeds { has_what_the_drop_needs(result) }

  file = json.decode_strict<SiteFile>(source) catch e {
    line = if e.offset is some(offset) { "line {scan.position(source, offset).line}: " } else { "" }
    fail InvalidSite { message: "{line}{e}" }
  }

  if file.generators.is_empty() { fail InvalidSite { message: "there's no generator" } }
  if file.equipment.is_empty() {
    fail InvalidSite { message: "there's no equipment to connect" }
  }

  connectors = Connectors(file.connectors)
  var described = Site {
    connector_names: (file.connectors.single_phase + file.connectors.three_phase).map(
      name => visible(name)
    ),
    units: file.generators.map(entry => entry.unit(connectors))
      + file.boxes.map(entry => entry.unit(connectors))
      + file.equipment.map(entry => entry.unit(connectors)),
    stock: file.cables.map(entry => entry.stock(connectors)),
    limits: file.limits.limits(),
    volts: file.volts?.units,
  }

  var unit_names = Names { noun: "generator, box or piece of equipment" }
  var cable_names = Names { noun: "kind of cable" }
  for unit in described.units { unit_names.add(unit.name) }
  for stock in described.stock { cable_names.add(stock.name) }
  for entry in file.measured { add_measured(edit described, entry, unit_names) }
  add_ties(edit described, file)
  check_drop_fields(described)

  described
}

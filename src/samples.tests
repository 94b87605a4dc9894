// Sites and wirings that several modules' tests share.
import ./site { Site }
import ./site_file
import ./wiring { Cable, Outlet, Run }

pub const corner_json: Str = embed "../examples/corner.json"
pub const tower_json: Str = embed "../test/sites/tower.json"
pub const shared_strip_json: Str = embed "../test/sites/shared_strip.json"
pub const tied_cavaquinho_json: Str = embed "../test/sites/tied_cavaquinho.json"
pub const two_towers_json: Str = embed "../test/sites/two_towers.json"

// The places of the example's units and kinds of cable.
pub const truck = 0
pub const portable = 1
pub const corner_box = 2
pub const lead_vocals = 3
pub const spare_vocals = 4
pub const cavaquinho = 5
pub const subwoofer = 6
pub const far_speakers = 7
pub const trunk = 0
pub const long = 1
pub const short = 2

pub fn corner() -> Site { site_file.read(corner_json) }

// Returns the example after a change to its text.
pub fn corner_with(before: Str, after: Str) -> Site {
  expect corner_json.contains(before)
  site_file.read(corner_json.replace(before, after))
}

// Returns the example's text with a voltage, and a section for each cable.
pub fn corner_at(volts: Str) -> Text {
  corner_json
    .replace(`"limits"`, "\"volts\": {volts}, \"limits\"")
    .replace(`"Trunk",`, `"Trunk", "mm2": 6,`)
    .replace(`"Long",`, `"Long", "mm2": 2.5,`)
    .replace(`"Short",`, `"Short", "mm2": 1.5,`)
}

// Adds a limit on the drop to the whole site.
pub fn with_max_drop(source: Str, percent: Str) -> Text {
  source.replace(`"slack`, "\"max_drop_percent\": {percent}, \"slack")
}

// Adds a limit on the drop to one piece of equipment.
pub fn with_own_max_drop(source: Str, name: Str, percent: Str) -> Text {
  expect source.contains(name)
  source.replace("\"{name}\",", "\"{name}\", \"max_drop_percent\": {percent},")
}

// Ties one piece of equipment to a generator.
pub fn with_tie(source: Str, name: Str, generator: Str) -> Text {
  expect source.contains(name)
  source.replace("\"{name}\",", "\"{name}\", \"generator\": \"{generator}\",")
}

// Returns the example with ties, each of which names some equipment and then its generator.
pub fn tied_corner(ties: [(Str, Str)]) -> Site {
  var source: Text = corner_json
  for (name, generator) in ties { source = with_tie(source, name, generator) }
  site_file.read(source)
}

// Fills in a site's empty list of measured ways. Each has two names and the meters between them.
pub fn with_measured(source: Str, ways: [(Str, Str, Str)]) -> Text {
  expect source.contains(`"measured": []`)
  entries =
    ways.map(((a, b, meters)) => "\{ \"between\": [\"{a}\", \"{b}\"], \"meters\": {meters} }")
  source.replace(`"measured": []`, "\"measured\": [{entries.join(", ")}]")
}

fn run(source: Size, outlet: (Size, Size), cables: [(Size, Size)], target: Size) -> Run {
  Run {
    source,
    outlet: Outlet { bank: outlet.0, number: outlet.1 },
    cables: cables.map(((stock, number)) => Cable { stock, number }),
    target,
    upstream: if source == corner_box { 0 } else { none },
  }
}

// A safe wiring for the example, which was worked out by hand.
pub fn corner_runs() -> List<Run> {
  [
    run(truck, (0, 0), [(trunk, 0), (trunk, 1)], corner_box),
    run(corner_box, (0, 0), [(short, 0)], lead_vocals),
    run(corner_box, (0, 1), [(short, 1)], cavaquinho),
    run(corner_box, (1, 0), [(long, 0)], subwoofer),
    run(corner_box, (2, 0), [(long, 1), (long, 2)], far_speakers),
    run(portable, (0, 0), [(short, 2)], spare_vocals),
  ]
}

import ./samples {
  corner, corner_at, corner_json, corner_with, portable, tied_cavaquinho_json, tied_corner,
  two_towers_json, with_max_drop, with_own_max_drop, with_tie,
}
import ./site_file

test "the example gets a plan" { expect make_plan(corner()).runs.size == 6 }

test "one generator can't serve both vocal systems" {
  var site = corner()
  _ = site.units.remove(portable)
  expect make_plan(site) fails :impossible(["The main and backup vocals need two generators."])
}

test "too much load in all" {
  expect make_plan(corner_with(`"phase_amps": 40`, `"phase_amps": 5`)) fails :impossible([
    "Over all phases, the equipment draws 32.5 A, and the generators may give 28 A.",
  ])
}

test "equipment that no outlet or cable can carry" {
  expect make_plan(corner_with("3.5", "16.01")) fails :impossible([
    "Cavaquinho: no single-phase outlet may carry its 16.01 A.",
  ])
  expect make_plan(
    corner_with(`"meters": 25, "amps": 20`, `"meters": 25, "amps": 12`)
  ) fails :impossible(["Subwoofer: no cable that ends in NBR20 may carry its 10 A."])
}

test "too little cable" {
  expect make_plan(corner_with("[75, 0]", "[175, 0]")) fails :not_found([
    "Far speakers is left out: the nearest outlet with room is on Corner box, and the cables left make no suitable run of 132 m from NBR20 to NBR20.",
  ])
}

const no_adapter_json: Str = embed "../test/sites/no_adapter.json"

fn with_portable_outlets(outlets: Str) -> Text {
  no_adapter_json.replace(`{ "connector": "CEE16", "amps": 16 }`, outlets)
}

test "a missing adapter is named by both its connectors" {
  expect make_plan(site_file.read(no_adapter_json)) fails :not_found([
    "Tower is left out: the nearest outlet with room is on Portable, and the cables left make no suitable run of 5 m from CEE16 to NBR20.",
  ])
}

test "the equipment's own connector is named if an outlet with room has it" {
  source = with_portable_outlets(
    `{ "connector": "CEE16", "amps": 16 }, { "connector": "NBR20", "amps": 20 }`
  )
  expect make_plan(site_file.read(source.replace("[60, 0]", "[97, 0]"))) fails :not_found([
    "Tower is left out: the nearest outlet with room is on Portable, and the cables left make no suitable run of 42 m from NBR20 to NBR20.",
  ])
}

test "otherwise the first outlet with room is named" {
  source = with_portable_outlets(
    `{ "connector": "NBR20", "amps": 5 }, { "connector": "CEE32", "amps": 32 }, { "connector": "CEE16", "amps": 16 }`
  )
  expect make_plan(site_file.read(source)) fails :not_found([
    "Tower is left out: the nearest outlet with room is on Portable, and the cables left make no suitable run of 5 m from CEE32 to NBR20.",
  ])
}

test "of two units that are as near, the first is named, though only the other's outlet fits" {
  source = no_adapter_json
    .replace("[0, 0]", "[63, 0]")
    .replace(`"inlet": "NBR20"`, `"inlet": "CEE16"`)
    .replace(`"plug": "NBR20", "socket": "NBR20"`, `"plug": "CEE32", "socket": "CEE16"`)
  expect make_plan(site_file.read(source)) fails :not_found([
    "Tower is left out: the nearest outlet with room is on Truck, and the cables left make no suitable run of 5 m from NBR20 to CEE16.",
  ])
}

// The corner box comes after the four pieces that needed it, whose reasons don't mention it.
fn corner_box_line(before: Str, after: Str) -> Text {
  _ = make_plan(corner_with(before, after)) catch e {
    :not_found(reasons) = e else panic("it takes a search to see this")
    expect reasons.size == 5
    expect reasons[..4].all(
      reason => reason.ends_with("no outlet of its kind is free and has power.")
    )
    return reasons[4]
  }

  "there's a plan"
}

test corner_box_line {
  "[45, 0]", "[49, 0]"                                         => "Corner box isn't connected: the nearest outlet with room is on Truck, and the cables left make no suitable run of 51 m from CEE32 to CEE32."
  `32, "count": 2`, `32, "count": 1`                           => "Corner box isn't connected: the nearest outlet with room is on Truck, and the cables left make no suitable run of 47 m from CEE32 to CEE32."
  `"slack`, `"max_cables_per_run": 1, "slack`                  => "Corner box isn't connected: the nearest outlet with room is on Truck, and the cables left make no suitable run of 47 m from CEE32 to CEE32."
  `"slack`, `"max_path_meters": 46, "slack`                    => "Corner box isn't connected: each outlet with room would put it over 46 m of cable from its generator."
  `"slack`, `"max_path_meters": 50, "slack`                    => "Corner box isn't connected: it would put what's left out over 50 m of cable from its generator."
  `"slack`, `"max_path_meters": 54, "slack`                    => "Corner box isn't connected."
  `"CEE32", "amps": 32 }`, `"CEE32", "amps": 32, "count": 0 }` => "Corner box isn't connected: no outlet of its kind is free and has power."
}

test "a three-phase box has no outlet on a generator with only single-phase ones" {
  _ = make_plan(corner_with(`"CEE32", "amps": 32 }`, `"NBR20", "amps": 20, "phase": 1 }`)) catch e {
    :not_found(reasons) = e else panic("it takes a search to see this")
    expect reasons.last()
      == "Corner box isn't connected: no outlet of its kind is free and has power."
    return
  }

  expect false
}

test "no room on any phase" {
  var site = corner_with(`"phase_amps": 40`, `"phase_amps": 12`)
  site.units[portable].kind = :generator(1200, 1)
  expect make_plan(site) fails :not_found([
    "Subwoofer is left out: its 10 A would overload each outlet that it could use, or something upstream.",
  ])
}

test "a second generator that can't serve the backup" {
  var site = corner()
  site.units[portable].banks.clear()
  _ = make_plan(site) catch e {
    :not_found([reason]) = e else panic("only one system is left out")
    expect reason.ends_with("each free outlet depends on a generator of the other vocal system.")
    return
  }

  expect false
}

test "phases that can't be brought close enough" {
  expect make_plan(corner_with(`"slack`, `"max_phase_gap_amps": 0.5, "slack`)) fails :not_found([
    "Truck has 1 A between its phases, and the limit is 0.5 A.",
  ])
}

test "too far from a generator" {
  expect make_plan(corner_with(`"slack`, `"max_path_meters": 80, "slack`)) fails :not_found([
    "Far speakers is left out: each outlet with room would put it over 80 m of cable from its generator.",
  ])
}

test "each piece of equipment that loses too much is named, with no trailing zeros" {
  source = with_own_max_drop(with_max_drop(corner_at("120"), "7"), "Spare vocals", "0.5")
  expect make_plan(site_file.read(source)) fails :not_found([
    "Far speakers would lose 8.16% of its voltage, and its limit is 7%.",
    "Spare vocals would lose 1% of its voltage, and its limit is 0.5%.",
  ])
}

fn tied(source: Str, name: Str, generator: Str) -> Site {
  site_file.read(with_tie(source, name, generator))
}

test "a reason that no plan is possible names the tie" {
  expect make_plan(
    tied(corner_json.replace("3.5", "16.01"), "Cavaquinho", "truck")
  ) fails :impossible(["Cavaquinho (tied to Truck): no single-phase outlet may carry its 16.01 A."])

  thin = corner_json.replace(`"meters": 25, "amps": 20`, `"meters": 25, "amps": 12`)
  expect make_plan(tied(thin, "Subwoofer", "Portable")) fails :impossible([
    "Subwoofer (tied to Portable): no cable that ends in NBR20 may carry its 10 A.",
  ])
}

test "the run that tied equipment lacks is from its own generator, though another is nearer" {
  expect make_plan(tied(no_adapter_json, "Tower", "Truck")) fails :not_found([
    "Tower (tied to Truck) is left out: the nearest outlet with room is on Truck, and the cables left make no suitable run of 62 m from NBR20 to NBR20.",
  ])
}

// In each of these, the truck is near, and has an outlet with room.
fn why_cavaquinho_is_left_out(before: Str, after: Str) -> Text {
  _ = make_plan(site_file.read(tied_cavaquinho_json.replace(before, after))) catch e {
    :not_found([reason]) = e else panic("it takes a search to see this")
    return reason.strip_prefix("Cavaquinho (tied to Inverter) is left out: ")
      else panic("it's named")
  }

  "it isn't"
}

test why_cavaquinho_is_left_out {
  `"slack`, `"max_path_meters": 30, "slack` => "each outlet with room would put it over 30 m of cable from its generator."
  `"amps": 10`, `"amps": 3`                 => "its 3 A would overload each outlet that it could use, or something upstream."
  `"amps": 3,`, `"amps": 8,`                => "it isn't"
  `"amps": 10`, `"amps": 10, "count": 0`    => "no outlet of its kind is free and has power."
}

test "ties can't put both vocal systems on one generator" {
  expect make_plan(tied_corner([
    ("Lead vocals", "Truck"),
    ("Spare vocals", "truck"),
  ])) fails :impossible([
    "Lead vocals and Spare vocals are both tied to Truck, but the main and backup vocals need different generators.",
  ])
}

test "ties can't ask more of a generator than it may give" {
  ties = ["Lead vocals", "Subwoofer", "Far speakers"].map(name => (name, "Portable"))
  expect make_plan(tied_corner(ties)) fails :impossible([
    "Over all phases, the equipment tied to Portable draws 25 A, and Portable may give 16 A.",
  ])
}

fn lengths_laid(site: Site) -> List<List<Int>> {
  make_plan(site).runs.map(run => run.cables.map(cable => site.stock[cable.stock].length / 100))
}

test "long cables are shared where the short ones are few, with no limit on joining them" {
  source = two_towers_json
    .replace(`, "max_cables_per_run": 3`, "")
    .replace("40, 0]", "30, 0]")
    .replace(`"meters": 25`, `"meters": 20`)
    .replace(`10, "amps": 20, "count": 20`, `5, "amps": 20, "count": 6`)
  expect lengths_laid(site_file.read(source)) == [[20, 5, 5, 5], [20, 5, 5, 5]]
}

test "ten towers get one long cable each" {
  var site = site_file.read(two_towers_json)
  tower = copy site.units[2]
  site.units.truncate(1)
  site.units[0].kind = :generator(10_000, 1)
  site.units[0].banks[0].count = 10
  site.units.grow_by(10, tower)
  site.stock[0].count = 10
  site.stock[1].count = 100
  expect lengths_laid(site).all(run => run == [25, 10, 10])
}

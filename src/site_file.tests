import ./samples { corner_at, corner_json, with_max_drop, with_own_max_drop, with_tie }

// Returns why the example is refused after a change to its text.
fn refusal(before: Str, after: Str, source: Str = corner_json) -> Text {
  expect source.contains(before)
  _ = read(source.replace(before, after)) catch e { return e.message }
  "accepted"
}

fn measured_before_cables(entries: Str) -> Text { `"measured": [` + entries + `], "cables":` }

test "a site is read in exact units" {
  found = read(corner_json)
  single = Connector { id: 0, is_three_phase: false }
  expect found.limits == Limits { load_percent: 80, slack: 200 }
  expect found.units.map(unit => unit.kind) == [
    :generator(4000, 3),
    :generator(2000, 1),
    :box(3200),
    :equipment(600, :main_vocals),
    :equipment(400, :backup_vocals),
    :equipment(350, :other),
    :equipment(1000, :other),
    :equipment(900, :other),
  ]
  expect found.units[0].banks[0].phase is none and found.units[1].banks[0].phase == 0
  expect found.units[2].banks[2] == Bank { connector: single, rating: 2000, phase: 2, count: 2 }
  expect found.stock[2]
    == Stock { name: "Short", plug: single, socket: single, length: 1000, rating: 1000, count: 3 }
}

test "the optional limits are read" {
  more = `"max_phase_gap_amps": 7.5, "max_path_meters": 120, "max_cables_per_run": 2, "slack`
  expect read(corner_json.replace(`"slack`, more)).limits == Limits {
    load_percent: 80,
    slack: 200,
    max_phase_gap: 750,
    max_path: 12_000,
    max_cables_per_run: 2,
  }
}

test "the voltage and the cables' sections are read" {
  found = read(corner_at("127.5"))
  expect found.volts == 12_750 and found.stock.map(stock => stock.section) == [600, 250, 150]
  expect read(corner_json).volts is none
}

test "a cable needs its section only if there's a voltage" {
  expect refusal(`"mm2": 2.5,`, "", corner_at("127"))
    == `Long: it needs "mm2", since "volts" is given`
  expect refusal(`"Long",`, `"Long", "mm2": 2.5,`) == "accepted"
}

test "a voltage or a section is above 0, with up to two decimal places" {
  bad = each("0", "-1", "1.005", "100000.01")
  expect refusal("127", bad, corner_at("127")).starts_with(`line 2: "volts": `)
  expect refusal("2.5", bad, corner_at("127")).contains(`"cables[1].mm2": `)
}

test "the lower limit on the drop applies, and only to equipment" {
  own = with_own_max_drop(
    with_own_max_drop(corner_at("127"), "Lead vocals", "3.25"),
    "Subwoofer",
    "100",
  )
  found = read(with_max_drop(own, "7"))
  expect List.filled_by(8, unit => found.drop_limit(unit))
    == [none, none, none, 325, 700, 700, 700, 700]
  expect read(own).drop_limit(6) == 10_000 and read(own).drop_limit(7) is none
}

test "a limit on the drop needs a voltage" {
  expect read(with_max_drop(corner_json, "5")) fails InvalidSite {
    message: `"max_drop_percent" needs "volts", at the top of the file`,
  }

  expect read(with_own_max_drop(corner_json, "Subwoofer", "5")) fails InvalidSite {
    message: `Subwoofer: its "max_drop_percent" needs "volts", at the top of the file`,
  }
}

test "a limit on the drop is above 0 and at most 100, and a box can't have one" {
  bad = each("0", "100.01", "1.005")
  expect refusal("77", bad, with_max_drop(corner_at("127"), "77"))
    .starts_with(`line 2: "limits.max_drop_percent": `)
  expect refusal("77", bad, with_own_max_drop(corner_at("127"), "Subwoofer", "77"))
    .starts_with(`line 22: "equipment[3].max_drop_percent": `)
  expect read(with_own_max_drop(corner_at("127"), "Corner box", "5")) fails InvalidSite { .. }
}

test "a tie names a generator, whatever its case and spaces" {
  source =
    with_tie(with_tie(corner_json, "Cavaquinho", " portABLE\u{200b} "), "Far speakers", "Truck")
  expect read(source).units.map(unit => unit.tied_to) == [none, none, none, none, none, 1, none, 0]
}

test "a tie to anything but a generator is refused, with both names" {
  name = each("Inverter", "Corner box", "Cavaquinho", "Trunk", "Port able", "", " ")
  expect refusal("NAME", name, with_tie(corner_json, "Cavaquinho", "NAME"))
    == "Cavaquinho: no generator is named {name}"
}

test "only equipment can be tied" {
  name = each("Corner box", "Portable")
  expect read(with_tie(corner_json, name, "Truck")) fails InvalidSite { .. }
}

test "two generators with one name are refused like any two units" {
  expect refusal("Portable", "truck", with_tie(corner_json, "Cavaquinho", "Truck"))
    == "more than one generator, box or piece of equipment is named truck"
}

test "a cable follows the streets, unless the way was measured" {
  expect read(corner_json).needed_length(2, 5) == 300 + 400 + 200

  way = `{ "between": ["cavaquinho", "Corner box"], "meters": 5 }`
  found = read(corner_json.replace(`"cables":`, measured_before_cables(way)))
  expect found.needed_length(2, 5) == 700 and found.needed_length(5, 2) == 700
  expect found.needed_length(2, 6) == 1700
}

test "a measured way has to be possible" {
  way = `{ "between": ["Truck", "Subwoofer"], "meters": 30 }`
  expect refusal(`"cables":`, measured_before_cables(way.replace("30", "29.99")))
    == "the measured way between Truck and Subwoofer is shorter than a straight line"
  expect refusal(`"cables":`, measured_before_cables("{way}, {way}")).ends_with("is given twice")
  expect refusal(`"cables":`, measured_before_cables(way.replace("Subwoofer", "Truck")))
    .ends_with("needs two different ends")
  expect refusal(`"cables":`, measured_before_cables(way.replace("Subwoofer", "Sub")))
    .ends_with("no generator, box or piece of equipment is named Sub")
}

test "a bad number or a misspelled word is refused with its line" {
  expect refusal("3.5", "-3.5")
    == `line 21: "equipment[2].amps": must be above 0 and at most 100000`
  expect refusal("3.5", "3.505").starts_with("line 21: ")
  expect refusal(": 80", ": 101") == `line 2: "limits.load_percent": must be 1 to 100`
  expect refusal(`"role": "main`, `"rol": "main`).starts_with("line 19: ")
  expect refusal("backup_vocals", "backup").starts_with("line 20: ")
  expect refusal(`"load_percent": 80,`, "").contains("load_percent")
}

test "names have to be printable, known and different" {
  expect refusal("Cavaquinho", " ").ends_with("can't be blank or hold control characters")
  expect refusal("Cavaquinho", `a\nb`).ends_with("can't be blank or hold control characters")
  expect refusal("Cavaquinho", "TRUCK")
    == "more than one generator, box or piece of equipment is named TRUCK"
  expect refusal("Short", "Long") == "more than one kind of cable is named Long"
  expect refusal(`["CEE32"]`, `["CEE32", "nbr20"]`) == "more than one connector is named nbr20"
  expect refusal(`"plug": "CEE32"`, `"plug": "CEE23"`) == "Trunk: no connector is named CEE23"
}

test "what can't be seen doesn't make a name, or tell two apart" {
  expect refusal("Short", "Long\u{200b}") == "more than one kind of cable is named Long"
  expect refusal("Subwoofer", "Far\u{a0}speakers").ends_with("is named Far speakers")
  expect refusal("Subwoofer", "\u{200b}").ends_with("can't be blank or hold control characters")
}

test "wiring that can't exist is refused" {
  expect refusal(`"phase": 2, `, "") == `Corner box: its NBR20 outlet needs a "phase", from 1 to 3`
  expect refusal(`"inlet": "CEE32"`, `"inlet": "NBR20"`)
    == "Corner box: its NBR20 outlet is on phase 2, but the supply has 1 phase"
  expect refusal(`"phase_amps": 40`, `"phase_amps": 40, "phases": 2`)
    == "Truck: its CEE32 outlet needs a three-phase supply"
  expect refusal(`"amps": 32 }]`, `"amps": 32, "phase": 1 }]`)
    == `Truck: its CEE32 outlet has all three phases, so leave out "phase"`
  expect refusal(`"socket": "CEE32"`, `"socket": "NBR20"`)
    == "Trunk: only one end is three-phase, so enter it as a box"
}

test "a damaged file is read or refused, and never crashes" (position: u16, new_byte: u8?) {
  var source = copy corner_json.bytes
  index = Int(position) % source.size
  if new_byte is some(byte) { source[index] = byte } else { source.truncate(index) }
  _ = read(source.utf8_lossy()) catch e {
    expect not e.message.is_empty()
    return
  }
}

// Returns the phase that's read for the one outlet of a unit, unless the file is refused.
fn phase_read(supply: Str, connector: Str, phase: Str) -> Text {
  outlet = `{ "connector": "C", "amps": 20 }`.replace("C", connector).replace(" }", phase + " }")
  unit = `{ "name": "New", "at": [0, 0], ` + supply + `, "outlets": [` + outlet + "] },"
  list = if supply.contains("inlet") { `"boxes": [` } else { `"generators": [` }
  found = read(corner_json.replace(list, list + unit)) catch _ { return "refused" }
  added = found.units.first_where(each => each.name == "New") else panic("it was entered")
  if added.banks[0].phase is some(only) { "L{only + 1}" } else { "as supplied" }
}

// Tries an outlet with no phase, and then with 1, 2 and 3.
fn readings(supply: Str, connector: Str) -> List<Text> {
  phases: List<Text> = ["", `, "phase": 1`, `, "phase": 2`, `, "phase": 3`]
  phases.map(phase => phase_read(supply, connector, phase))
}

test readings {
  `"phase_amps": 9, "phases": 1`, "NBR20" => ["L1", "L1", "refused", "refused"]
  `"phase_amps": 9, "phases": 2`, "NBR20" => ["refused", "L1", "L2", "refused"]
  `"phase_amps": 9, "phases": 3`, "NBR20" => ["refused", "L1", "L2", "L3"]
  `"inlet": "NBR20", "amps": 9`, "NBR20"  => ["as supplied", "as supplied", "refused", "refused"]
  `"inlet": "CEE32", "amps": 9`, "NBR20"  => ["refused", "L1", "L2", "L3"]
  `"phase_amps": 9, "phases": 1`, "CEE32" => ["refused", "refused", "refused", "refused"]
  `"phase_amps": 9, "phases": 2`, "CEE32" => ["refused", "refused", "refused", "refused"]
  `"phase_amps": 9, "phases": 3`, "CEE32" => ["as supplied", "refused", "refused", "refused"]
  `"inlet": "NBR20", "amps": 9`, "CEE32"  => ["refused", "refused", "refused", "refused"]
  `"inlet": "CEE32", "amps": 9`, "CEE32"  => ["as supplied", "refused", "refused", "refused"]
}

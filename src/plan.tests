import ./samples {
  cavaquinho, corner, corner_at, corner_runs, corner_with, long, portable, short, spare_vocals,
  truck, with_max_drop, with_own_max_drop,
}
import ./site_file
import ./wiring { Cable }

fn verdict(site: Site, runs: [Run]) -> BrokenRule? {
  _ = check(site, runs) catch broken { return broken }
  none
}

// Checks the hand-made wiring after a change to it.
fn rewired(change: fn(edit List<Run>)) -> BrokenRule? {
  var runs = corner_runs()
  change(edit runs)
  verdict(corner(), runs)
}

// Checks the hand-made wiring after a change to the site's text.
fn on_site(before: Str, after: Str) -> BrokenRule? {
  verdict(corner_with(before, after), corner_runs())
}

fn with_limit(limit: Str) -> BrokenRule? { on_site(`"slack`, limit + `, "slack`) }

test "a safe wiring passes" { expect verdict(corner(), corner_runs()) is none }

test "a wiring has to be a tree that reaches all the equipment" {
  expect rewired(runs => runs[1].upstream = none) == :not_a_tree
  expect rewired(runs => runs[1].upstream = 1) == :not_a_tree
  expect rewired(runs => runs[2].upstream = 1) == :not_a_tree
  expect rewired(runs => runs[2].target = runs[1].target) == :not_a_tree
  expect rewired(runs => runs[5].target = truck) == :not_a_tree
  expect rewired(runs => runs.truncate(5)) == :unpowered_equipment
  expect rewired(runs => runs.clear()) == :unpowered_equipment
}

test "only what the crew owns is used, and only once" {
  expect rewired(runs => runs[1].cables[0].number = 3) == :not_a_tree
  expect rewired(runs => runs[1].outlet.number = 2) == :not_a_tree
  expect rewired(runs => runs[2].cables[0].number = 0) == :part_used_twice
  expect rewired(runs => runs[4].cables[1].number = 1) == :part_used_twice
  expect rewired(runs => runs[2].outlet.number = 0) == :part_used_twice
}

test "every joint has to match" {
  expect on_site(`"inlet": "NBR20", "amps": 9`, `"inlet": "CEE32", "amps": 9`) == :wrong_connector
  expect on_site(`"CEE32", "socket": "CEE32"`, `"NBR20", "socket": "NBR20"`) == :wrong_connector
  expect rewired(runs => runs[1].cables.clear()) == :wrong_connector
  expect rewired(runs => {
    runs[4].cables[1] = runs[0].cables[1]
    runs[0].cables[1] = Cable { stock: long, number: 2 }
  }) == :wrong_connector
}

test "a run may be exactly long enough" {
  expect on_site(`"slack_meters": 2`, `"slack_meters": 3`) is none
  expect on_site(`"slack_meters": 2`, `"slack_meters": 3.01`) == :too_short
}

test "a cable, an outlet, a box and a phase may each be exactly at the limit" {
  expect on_site(`"meters": 10, "amps": 10`, `"meters": 10, "amps": 7.5`) is none
  expect on_site(`"meters": 10, "amps": 10`, `"meters": 10, "amps": 7.49`) == :overloaded_run
  expect on_site(`"amps": 32 }]`, `"amps": 12.5 }]`) is none
  expect on_site(`"amps": 32 }]`, `"amps": 12.49 }]`) == :overloaded_run
  expect on_site(`"inlet": "CEE32", "amps": 32`, `"inlet": "CEE32", "amps": 12.5`) is none
  expect on_site(`"inlet": "CEE32", "amps": 32`, `"inlet": "CEE32", "amps": 12.49`)
    == :overloaded_run
  expect on_site(`"phase_amps": 40`, `"phase_amps": 12.5`) is none
  expect on_site(`"phase_amps": 40`, `"phase_amps": 12.49`) == :overloaded_generator
}

test "a thin cable in the middle of a run limits all of it" {
  expect rewired(runs => {
    runs[4].cables[1] = Cable { stock: short, number: 2 }
    runs[5].cables[0] = Cable { stock: long, number: 2 }
  }) == :overloaded_run
}

test "no part of the backup may share a generator with the main vocals" {
  expect on_site(`"amps": 3.5`, `"amps": 3.5, "role": "main_vocals"`) is none
  expect on_site(`"amps": 3.5`, `"amps": 3.5, "role": "backup_vocals"`) == :shared_vocals
}

fn verdict_if_tied(unit: Size, generator: Size) -> BrokenRule? {
  var site = corner()
  site.units[unit].tied_to = generator
  verdict(site, corner_runs())
}

test "tied equipment is fed by its generator, directly or through a box" {
  expect verdict_if_tied(spare_vocals, portable) is none
  expect verdict_if_tied(spare_vocals, truck) == :wrong_generator
  expect verdict_if_tied(cavaquinho, truck) is none
  expect verdict_if_tied(cavaquinho, portable) == :wrong_generator
}

test "the electrician's other limits are kept" {
  expect with_limit(`"max_phase_gap_amps": 1`) is none
  expect with_limit(`"max_phase_gap_amps": 0.99`) == :phase_gap
  expect with_limit(`"max_path_meters": 100`) is none
  expect with_limit(`"max_path_meters": 99.99`) == :cable_limit
  expect with_limit(`"max_cables_per_run": 2`) is none
  expect with_limit(`"max_cables_per_run": 1`) == :cable_limit
}

fn on_source(source: Str) -> BrokenRule? { verdict(site_file.read(source), corner_runs()) }

test "a drop may equal its limit, and isn't rounded first" {
  // The spare vocals lose exactly 1.2 V.
  expect on_source(with_own_max_drop(corner_at("120"), "Spare vocals", "1")) is none
  expect on_source(with_own_max_drop(corner_at("119.99"), "Spare vocals", "1")) == :voltage_drop
}

test "neither limit on the drop excuses the other" {
  expect on_source(with_max_drop(corner_at("127"), "7.72")) is none
  tight = with_max_drop(corner_at("127"), "7.71")
  expect on_source(with_own_max_drop(tight, "Far speakers", "10")) == :voltage_drop
  loose = with_max_drop(corner_at("127"), "10")
  expect on_source(with_own_max_drop(loose, "Cavaquinho", "2.23")) == :voltage_drop
}

test "a limit on the drop isn't kept by leaving out the voltage" {
  var site = corner()
  site.limits.max_drop = 10_000
  expect verdict(site, corner_runs()) == :voltage_drop
}

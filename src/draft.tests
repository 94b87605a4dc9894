import ./samples {
  corner, corner_box, corner_runs, corner_with, far_speakers, portable, spare_vocals, subwoofer,
  truck,
}

fn by_hand(site: Site) -> Draft {
  var draft = Draft(site)
  for run in corner_runs() {
    chain = Chain { cables: run.cables.map(cable => cable.stock), length: wiring.length(site, run) }
    draft.plug(site, run.target, run.source, run.outlet.bank, chain)
  }

  draft
}

test "a draft's runs are listed branch by branch, with their own outlets and cables" {
  site = corner()
  draft = by_hand(site)
  expect draft.runs(site) == corner_runs()
  expect draft.path_length(far_speakers) == 10_000

  // There are 8 cables with 155 m in all, and the phases are 1 A apart.
  expect draft.score(site) == Score { unpowered: 0, excess_gap: 0, cost: 15_500 + 4000 + 2500 }
}

test "unplugging gives everything back, in any order" (first: u8) {
  site = corner()
  var draft = by_hand(site)
  for step in 0..8 { draft.unplug((Int(first) + step) % 8) }
  expect draft == Draft(site)
}

test "an unplugged box keeps its branch, which then has no power" {
  site = corner()
  var draft = by_hand(site)
  draft.unplug(corner_box)
  expect draft.root(subwoofer) == corner_box and draft.load(corner_box) == 1000
  expect draft.load(truck) == 0 and draft.score(site).unpowered == 4
}

test "access says what's in the way, or what the balance would cost" {
  site = corner_with(`"meters": 25, "amps": 32`, `"meters": 25, "amps": 20`)
  var draft = by_hand(site)
  draft.unplug(far_speakers)
  expect draft.access(site, far_speakers, corner_box, 0) == :blocked(:no_outlet)
  expect draft.access(site, far_speakers, corner_box, 1) == :blocked(:overload)
  expect draft.access(site, far_speakers, corner_box, 2) == :open(-900 * 25)

  draft.unplug(spare_vocals)
  expect draft.access(site, spare_vocals, corner_box, 2) == :blocked(:other_vocals)
  expect draft.access(site, spare_vocals, portable, 0) == :open(0)
}

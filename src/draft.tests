import ./samples {
  cavaquinho, corner, corner_at, corner_box, corner_runs, corner_with, far_speakers, portable,
  spare_vocals, subwoofer, tied_corner, truck, with_max_drop,
}
import ./site_file
import ./voltage

fn by_hand(site: Site) -> Draft {
  var draft = Draft(site)
  for run in corner_runs() {
    chain = Chain { cables: run.cables.map(cable => cable.stock), length: wiring.length(site, run) }
    draft.plug(site, run.target, run.source, run.outlet.bank, chain)
  }

  draft
}

test "a draft's runs are listed branch by branch, with their own outlets and cables" {
  site = corner()
  draft = by_hand(site)
  expect draft.runs(site) == corner_runs()
  expect draft.path_length(far_speakers) == 10_000

  // There are 8 cables with 155 m in all, and the phases are 1 A apart.
  expect draft.score(site) == Score { unpowered: 0, excess_gap: 0, cost: 15_500 + 4000 + 2500 }
}

test "unplugging gives everything back, in any order" (first: u8) {
  site = corner()
  var draft = by_hand(site)
  for step in 0..8 { draft.unplug((Int(first) + step) % 8) }
  expect draft == Draft(site)
}

test "an unplugged box keeps its branch, which then has no power" {
  site = corner()
  var draft = by_hand(site)
  draft.unplug(corner_box)
  expect draft.root(subwoofer) == corner_box and draft.load(corner_box) == 1000
  expect draft.load(truck) == 0 and draft.score(site).unpowered == 4
}

test "access says what's in the way, or what the balance would cost" {
  site = corner_with(`"meters": 25, "amps": 32`, `"meters": 25, "amps": 20`)
  var draft = by_hand(site)
  draft.unplug(far_speakers)
  expect draft.access(site, far_speakers, corner_box, 0) == :blocked(:no_outlet)
  expect draft.access(site, far_speakers, corner_box, 1) == :blocked(:overload)
  expect draft.access(site, far_speakers, corner_box, 2) == :open(-900 * 25)

  draft.unplug(spare_vocals)
  expect draft.access(site, spare_vocals, corner_box, 2) == :blocked(:other_vocals)
  expect draft.access(site, spare_vocals, portable, 0) == :open(0)
}

test "tied equipment only has access to what its generator feeds" {
  site = tied_corner([("Cavaquinho", "Portable"), ("Far speakers", "Truck")])
  var draft = by_hand(site)
  for unit in [cavaquinho, far_speakers, spare_vocals] { draft.unplug(unit) }
  expect draft.access(site, cavaquinho, corner_box, 2) == :blocked(:other_generator)
  expect draft.access(site, cavaquinho, portable, 0) is :open(_)
  expect draft.access(site, far_speakers, corner_box, 2) is :open(_)
  expect draft.access(site, far_speakers, portable, 0) == :blocked(:other_generator)
}

test "an unplugged box is tied for as long as any of its branch is" {
  site =
    tied_corner([("Cavaquinho", "Portable"), ("Subwoofer", "Truck"), ("Far speakers", "Truck")])
  var draft = by_hand(site)
  for unit in [cavaquinho, corner_box, far_speakers] { draft.unplug(unit) }
  expect draft.tied_to(corner_box) == truck
  expect draft.access(site, cavaquinho, corner_box, 2) == :blocked(:other_generator)
  expect draft.access(site, far_speakers, corner_box, 2) is :open(_)

  draft.unplug(subwoofer)
  expect draft.tied_to(corner_box) is none
  expect draft.access(site, cavaquinho, corner_box, 2) is :open(_)
}

fn limited(percent: Str) -> Site { site_file.read(with_max_drop(corner_at("127"), percent)) }

test "a draft's losses are those of its runs" {
  site = limited("0.01")
  excess = by_hand(site).excess_losses(site)
  for at, loss in voltage.losses(site, corner_runs())[1..] {
    expect excess[corner_runs()[at + 1].target] == F64(Int(loss) - 12_700)
  }
}

test "only the score with the drop counts it" {
  site = limited("7")
  expect by_hand(site).score(site).is_plan()
  expect by_hand(site).score_with_drop(site).excess_loss == 9_792_000 - 7 * 1_270_000
}

test "an outlook allows for what's lost upstream, and for the others on the line" {
  site = limited("7")
  var draft = by_hand(site)
  draft.unplug(far_speakers)
  margins = draft.margins(site, drop_price: 12_700)  // This makes a microvolt cost 1.
  banks = site.units[corner_box].banks

  // On L3, the trunk loses 188 milliohms times 9 A, of the 8.89 V that may be lost.
  alone = draft.outlook(margins, far_speakers, corner_box, banks[2])
  expect alone.wanted_resistance(100) == (8_890_000 - 188 * 9000) / 18_000
  expect alone.cost(399) == 0 and alone.cost(450) == 9_792_000 - 8_890_000
  expect alone.max_resistance(alone.cost(450)) == 450

  // On L2, the trunk counts 33.25 A, and the subwoofer loses 4.5 V more in its own run.
  shared = draft.outlook(margins, far_speakers, corner_box, banks[1])
  expect shared.cost(0) == 188 * 33_250 + 4_500_000 - 8_890_000
}

test "a source has room if its outlet could take the load, or could through a three-phase box" {
  site = tied_corner([("Cavaquinho", "Portable")])
  var draft = by_hand(site)
  for unit in [cavaquinho, far_speakers, spare_vocals] { draft.unplug(unit) }
  expect draft.has_room(site, far_speakers, corner_box)
  expect not draft.has_room(site, far_speakers, truck)
  expect not draft.has_room(site, spare_vocals, corner_box)

  draft.unplug(corner_box)
  expect draft.has_room(site, far_speakers, truck) and not draft.has_room(site, cavaquinho, truck)
}

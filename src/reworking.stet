// One round's change to a draft: some units are unplugged, and then plugged in again.
// Changing any number here, or the order of the random draws, gives sites other plans.
import random { Rng }
import ./draft { Draft }
import ./placing { Placer }
import ./rationing { Rationing }
import ./site { Site }

// These keep a round short, however large the street is.
const max_left_out_retried = 4
const max_neighbors = 6
const max_of_generator = 40
const max_vocals = 20
const max_of_box = 12
const max_others = 5

// A trade is among two or three of this many boxes that are nearest.
const trade_neighbors = 4

const center_on_left_out_chance = 0.5
const trade_chance = 0.2
const unplug_empty_box_chance = 0.5
const blame_upstream_chance = 0.3

// In centimeters of cable. They range from always taking the cheapest outlet to taking almost any.
const noise_levels = [0, 500, 3000, 10_000, 100_000]

// Returns up to `count` units, chosen at random among those that pass the test.
fn sample_where(site: Site, edit rng: Rng, count: Size, wanted: fn(Size) -> Bool) -> List<Size> {
  var units = List<Size>()
  for unit in 0..site.units.size {
    if wanted(unit) { units.push(unit) }
  }

  rng.sample(units, count)
}

fn nearest_plugged(site: Site, draft: Draft, center: Size, count: Size) -> List<Size> {
  var nearest = List<(Int, Size)>()
  for unit in 0..site.units.size {
    if draft.source(unit) is none { continue }
    entry = (site.needed_length(center, unit), unit)
    if nearest.size == count and not (nearest.last() is some(last) and entry < last) { continue }
    nearest.insert(nearest.partition_point(other => other < entry), entry)
    nearest.truncate(count)
  }

  nearest.map(((_, unit)) => unit)
}

// Chooses some equipment that's over its limit on the drop, or a box on its way to the generator.
pub fn choose_suspect(site: Site, draft: Draft, excess: [F64], edit rng: Rng) -> Size? {
  var suspect = try sample_where(site, edit rng, 1, unit => excess[unit] > 0.0).first()
  while draft.source(suspect) is some(above)
      and draft.source(above) is not none
      and rng.chance(blame_upstream_chance) {
    suspect = above
  }

  suspect
}

// Chooses for a search that's stuck, perhaps because one run has the cables that another needs.
// Eight rounds in ten still leave the choice to the placer.
fn choose_rationing(site: Site, edit rng: Rng) -> Rationing? {
  match rng.below(10) {
    0 => :at_random
    1 => :shared_by(rng.between(1, site.units.size))
    else => none
  }
}

// Chooses the unit that a round works around.
fn choose_center(site: Site, left_out: [Size], edit rng: Rng) -> Size {
  if left_out.first() is some(unit) and rng.chance(center_on_left_out_chance) { return unit }
  rng.below(site.units.size)
}

// Chooses units that are likely to be in each other's way: the center's neighbors, and one group.
fn choose_rivals(site: Site, draft: Draft, center: Size, edit rng: Rng) -> List<Size> {
  var units = nearest_plugged(site, draft, center, rng.below(max_neighbors + 1))
  count = rng.between(1, max_others)

  // The large groups are chosen rarely, since they take longest to plug in again.
  root = draft.root(center)
  units += match rng.below(20) {
    0 => sample_where(site, edit rng, max_of_generator, unit => draft.root(unit) == root)
    1 => sample_where(site, edit rng, max_vocals, unit => site.units[unit].is_vocal())
    2..=4 => sample_where(
      site,
      edit rng,
      max_of_box,
      unit => unit == center or draft.source(unit) == center,
    )
    5..=9 if not site.stock.is_empty() => {
      stock = rng.below(site.stock.size)
      sample_where(site, edit rng, count, unit => draft.uses_stock(unit, stock))
    }
    else => sample_where(site, edit rng, count, unit => draft.source(unit) is not none)
  }

  units.retain(unit => draft.source(unit) is not none)
  units
}

// Chooses some boxes near the center, and all that's plugged into them.
fn choose_traded(site: Site, draft: Draft, center: Size, edit rng: Rng) -> List<Size> {
  var nearest = List<Size>()
  for place, unit in site.units {
    if unit.kind is :box(_) { nearest.push(place) }
  }

  nearest.sort_by_int(box => site.needed_length(center, box))
  count = rng.between(2, 3)
  boxes = rng.sample(nearest.first_items(trade_neighbors), count)

  var units = copy boxes
  for unit in 0..site.units.size {
    if draft.source(unit) is some(source) and boxes.has(source) { units.push(unit) }
  }

  units
}

// `waiting` has the units to plug in again, and its last one goes first.
fn unplug_all(edit draft: Draft, edit waiting: List<Size>, units: [Size]) {
  for unit in units {
    draft.unplug(unit)
    waiting.push_unique(unit)
  }
}

fn unplug_rivals(
  site: Site,
  edit draft: Draft,
  edit waiting: List<Size>,
  center: Size,
  edit rng: Rng,
) {
  rivals = choose_rivals(site, draft, center, edit rng)
  unplug_all(edit draft, edit waiting, rivals)
  rng.shuffle(edit waiting)
}

// A box is held to its generator for as long as any tied equipment stays plugged into it. So a
// trade empties some boxes and puts the equipment back first, whose ties then decide each box's
// generator.
fn unplug_for_trade(
  site: Site,
  edit draft: Draft,
  edit waiting: List<Size>,
  center: Size,
  edit rng: Rng,
) {
  traded = choose_traded(site, draft, center, edit rng)
  unplug_all(edit draft, edit waiting, traded)
  rng.shuffle(edit waiting)
  waiting.sort_by(unit => site.units[unit].kind is :equipment(_, _))
}

// An empty box waits until the end, when it's plugged in only if some equipment chose it.
fn unplug_empty_boxes(
  site: Site,
  edit draft: Draft,
  edit waiting: List<Size>,
  center: Size,
  edit rng: Rng,
) {
  for box, unit in site.units {
    if unit.kind is not :box(_) or draft.load(box) > 0 { continue }
    if box == center or (draft.source(box) is not none and rng.chance(unplug_empty_box_chance)) {
      draft.unplug(box)
      waiting.insert(0, box)
    }
  }
}

// `suspect` is a unit whose run is to be laid again.
pub fn rework(site: Site, edit draft: Draft, edit placer: Placer, suspect: Size? = none) {
  var waiting = placer.rng.sample(draft.unpowered(site), max_left_out_retried)
  placer.rationing = if placer.is_stuck { choose_rationing(site, edit placer.rng) } else { none }
  center = suspect else choose_center(site, waiting, edit placer.rng)
  if suspect is some(unit) { unplug_all(edit draft, edit waiting, [unit]) }

  if draft.tied_to(center) is not none and placer.rng.chance(trade_chance) {
    unplug_for_trade(site, edit draft, edit waiting, center, edit placer.rng)
  } else {
    unplug_rivals(site, edit draft, edit waiting, center, edit placer.rng)
  }

  unplug_empty_boxes(site, edit draft, edit waiting, center, edit placer.rng)
  placer.noise = noise_levels[placer.rng.below(noise_levels.size)]
  placer.plug_all(site, edit draft, waiting)
}

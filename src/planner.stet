// Makes a plan for a site, or tells the crew what's in the way.
import ./cabling { Request }
import ./draft { Draft }
import ./obstacles
import ./plan { Plan }
import ./safety
import ./search { Effort }
import ./site { Connector, Site, amps_text, meters_text, percent_text }
import ./voltage
import ./wiring { Run }

// The search doesn't try every wiring, so only `impossible` means that there's none.
pub type NoPlan = impossible(reasons: List<Text>) | not_found(reasons: List<Text>)

// Describes the run that's wanted from a source with room, and asks for an adapter only if it must.
fn missing_run(site: Site, draft: Draft, source: Size, unit: Size) -> Text {
  var with_room = List<Connector>()
  for place, bank in site.units[source].banks {
    if draft.access(site, unit, source, place) is :open(_) { with_room.push(bank.connector) }
  }

  inlet = site.units[unit].inlet else panic("only a generator has no inlet")
  outlet = if with_room.has(inlet) { inlet } else { with_room[0] }
  needed = meters_text(site.needed_length(source, unit))
  "{needed} from {site.connector_names[outlet.id]} to {site.connector_names[inlet.id]}"
}

// Describes the obstacle at the outlets that came closest to taking a unit. If it's tied, those
// that other generators feed don't count.
fn why_left_out(site: Site, draft: Draft, unit: Size) -> Text {
  var with_room = List<Size>(), is_overload = false, is_vocals = false
  for source, supplier in site.units {
    if not draft.is_live(site, source) { continue }
    for bank in 0..supplier.banks.size {
      match draft.access(site, unit, source, bank) {
        :open(_) => with_room.push(source)
        :blocked(:overload) => is_overload = true
        :blocked(:other_vocals) => is_vocals = true
        :blocked(:no_outlet) | :blocked(:other_generator) => {}
      }
    }
  }

  if site.limits.max_path is some(most) and not with_room.is_empty() {
    with_room.retain(source => draft.path_length(source) + site.needed_length(source, unit) <= most)
    if with_room.is_empty() {
      return "each outlet with room would put it over {meters_text(most)} of cable from its generator"
    }
  }

  if with_room.min_by(source => site.needed_length(source, unit)) is some(nearest) {
    needed = missing_run(site, draft, nearest, unit)
    return "the nearest outlet with room is on {site.units[nearest].name}, and the cables left make no suitable run of {needed}"
  }

  if is_overload {
    return "its {amps_text(draft.load(unit))} would overload each outlet that it could use, or something upstream"
  }

  if is_vocals {
    return "each free outlet depends on a generator of the other vocal system"
  }

  "no outlet of its kind is free and has power"
}

// Returns the least cable from a generator that an idle box would need, at any outlet that the
// cables left might join it to.
fn least_path_to(site: Site, draft: Draft, box: Size) -> Int? {
  var paths = List<Int>()
  for source, supplier in site.units {
    if not draft.is_live(site, source) { continue }
    for bank, outlets in supplier.banks {
      if draft.access(site, box, source, bank) is not :open(_) { continue }
      request = Request {
        from: outlets.connector,
        to: site.units[box].inlet else panic("a box has an inlet"),
        min_length: site.needed_length(source, box),
        max_length: (site.limits.max_path else Int.max_value()) - draft.path_length(source),
        load: 0,
      }

      if not cabling.is_ruled_out(site, draft.cables_left, request) {
        paths.push(draft.path_length(source) + request.min_length)
      }
    }
  }

  paths.min()
}

// Returns none if an idle box could be connected, and the limit on the path doesn't make it
// useless.
fn why_not_connected(site: Site, draft: Draft, box: Size) -> Text? {
  path = least_path_to(site, draft, box) else return why_left_out(site, draft, box)
  most = try site.limits.max_path
  if draft.unpowered(site).any(unit => path + site.needed_length(box, unit) <= most) { return none }
  "it would put what's left out over {meters_text(most)} of cable from its generator"
}

fn shortcomings(site: Site, draft: Draft) -> List<Text> {
  var reasons = draft.unpowered(site).map(unit => {
    "{site.name_with_tie(site.units[unit])} is left out: {why_left_out(site, draft, unit)}."
  })

  is_incomplete = not reasons.is_empty()
  for place, unit in site.units {
    if is_incomplete and unit.kind is :box(_) and not draft.is_live(site, place) {
      why = why_not_connected(site, draft, place).map(reason => ": {reason}") else ""
      reasons.push("{unit.name} isn't connected{why}.")
    }

    if unit.kind is :generator(_, _)
        and site.limits.max_phase_gap is some(most)
        and draft.gap(site, place) > most {
      gap = amps_text(draft.gap(site, place))
      reasons.push("{unit.name} has {gap} between its phases, and the limit is {amps_text(most)}.")
    }
  }

  for reading in voltage.readings(site, draft.runs(site)) {
    if reading.limit is some(most) and reading.drop > most {
      name = site.name_with_tie(site.units[reading.unit])
      reasons.push(
        "{name} would lose {percent_text(reading.drop)} of its voltage, "
          + "and its limit is {percent_text(most)}."
      )
    }
  }

  reasons
}

pub fn make_plan(site: Site, effort: Effort = 1) -> Plan {
  claim if succeeds {
    identical(result.site, site) and safety.is_safe(site, result.runs)
  }

  claim if fails NoPlan.impossible(_) {
    every runs: List<Run> { not safety.is_safe(site, runs) }
  }

  // The crew isn't told to search longer if one of these is in the way.
  claim if not obstacles.has_no_obstacle(site) { fails NoPlan.impossible(_) }

  certain = obstacles.find(site)
  if not certain.is_empty() { fail NoPlan.impossible(certain) }

  draft = search.best_draft(site, effort)
  reasons = shortcomings(site, draft)
  if not reasons.is_empty() { fail NoPlan.not_found(reasons) }

  plan.check(site, draft.runs(site)) catch broken { panic("the search broke a rule: {broken}") }
}

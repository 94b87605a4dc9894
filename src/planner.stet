// Makes a plan for a site, or tells the crew what's in the way.
import ./draft { Draft }
import ./plan { Plan }
import ./safety
import ./search { Effort }
import ./site { Site, Unit, amps_text, meters_text }

// The search doesn't try every wiring, so only `impossible` means that there's none.
pub type NoPlan = impossible(reasons: List<Text>) | not_found(reasons: List<Text>)

fn equipment_obstacle(site: Site, unit: Unit) -> Text? {
  :equipment(draw, _) = unit.kind else return none
  inlet = unit.inlet else panic("equipment has an inlet")
  has_outlet = site.units.any(source => source.banks.any(bank => {
    bank.count > 0
      and bank.connector.is_three_phase == inlet.is_three_phase
      and site.limits.allowed(bank.rating) >= draw
  }))

  if not has_outlet {
    supply = if inlet.is_three_phase { "three-phase" } else { "single-phase" }
    return "{unit.name}: no {supply} outlet may carry its {amps_text(draw)}."
  }

  if site.stock.any(
    stock => stock.count > 0 and stock.socket == inlet and site.limits.allowed(stock.rating) >= draw
  ) {
    return none
  }

  "{unit.name}: no cable that ends in {site.connector_names[inlet.id]} may carry its {amps_text(draw)}."
}

// Returns what rules out every wiring, as far as that can be seen without a search.
fn certain_obstacles(site: Site) -> List<Text> {
  var reasons = List<Text>(), generators = 0, supply = 0, demand = 0
  for unit in site.units {
    match unit.kind {
      :generator(rating, phases) => {
        generators += 1
        supply += site.limits.allowed(rating) * phases
      }
      :box(_) => {}
      :equipment(draw, _) => demand += if unit.inlet?.is_three_phase == true {
        draw * 3
      } else {
        draw
      }
    }
  }

  if generators < 2 and site.has_role(:main_vocals) and site.has_role(:backup_vocals) {
    reasons.push("The main and backup vocals need two generators.")
  }

  if demand > supply {
    reasons.push(
      "Over all phases, the equipment draws {amps_text(demand)}, and the generators may give {amps_text(supply)}."
    )
  }

  reasons + site.units.filter_map(unit => equipment_obstacle(site, unit))
}

// Describes the obstacle at the outlets that came closest to taking the equipment.
fn why_left_out(site: Site, draft: Draft, unit: Size) -> Text {
  var with_room = List<Size>(), is_overload = false, is_vocals = false
  for source, supplier in site.units {
    if not draft.is_live(site, source) { continue }
    for bank in 0..supplier.banks.size {
      match draft.access(site, unit, source, bank) {
        :open(_) => with_room.push(source)
        :blocked(:overload) => is_overload = true
        :blocked(:other_vocals) => is_vocals = true
        :blocked(:no_outlet) => {}
      }
    }
  }

  if site.limits.max_path is some(most) and not with_room.is_empty() {
    with_room.retain(source => draft.path_length(source) + site.needed_length(source, unit) <= most)
    if with_room.is_empty() {
      return "each outlet with room would put it over {meters_text(most)} of cable from its generator"
    }
  }

  if with_room.min_by(source => site.needed_length(source, unit)) is some(nearest) {
    needed = meters_text(site.needed_length(nearest, unit))
    return "the nearest outlet with room is on {site.units[nearest].name}, and the cables left make no suitable run of {needed}"
  }

  if is_overload {
    return "its {amps_text(draft.load(unit))} would overload each outlet that it could use, or something upstream"
  }

  if is_vocals {
    return "each free outlet depends on a generator of the other vocal system"
  }

  "no outlet of its kind is free and has power"
}

fn shortcomings(site: Site, draft: Draft) -> List<Text> {
  var reasons = draft.unpowered(site)
    .map(unit => "{site.units[unit].name} is left out: {why_left_out(site, draft, unit)}.")
  is_incomplete = not reasons.is_empty()
  for place, unit in site.units {
    if is_incomplete and unit.kind is :box(_) and not draft.is_live(site, place) {
      reasons.push("{unit.name} isn't connected.")
    }

    if unit.kind is :generator(_, _)
        and site.limits.max_phase_gap is some(most)
        and draft.gap(site, place) > most {
      gap = amps_text(draft.gap(site, place))
      reasons.push("{unit.name} has {gap} between its phases, and the limit is {amps_text(most)}.")
    }
  }

  reasons
}

pub fn make_plan(site: Site, effort: Effort = 1) -> Plan {
  claim if succeeds {
    identical(result.site, site) and safety.is_safe(site, result.runs)
  }

  obstacles = certain_obstacles(site)
  if not obstacles.is_empty() { fail NoPlan.impossible(obstacles) }

  draft = search.best_draft(site, effort)
  reasons = shortcomings(site, draft)
  if not reasons.is_empty() { fail NoPlan.not_found(reasons) }

  plan.check(site, draft.runs(site)) catch broken { panic("the search broke a rule: {broken}") }
}

// What rules out every wiring, as far as that can be seen without a search. The crew gives up when
// it's told of one of these, so each is proved to leave no safe wiring.
import ./phases { demand_of, tied_demand_of }
import ./safety { is_safe, is_within }
import ./site { Role, Site, Unit, amps_text }
import ./wiring { Run }

part proofs/obstacles

fn equipment_obstacle(site: Site, unit: Unit) -> Text? {
  claim (result is none) == can_be_fed(site, unit)

  :equipment(draw, _) = unit.kind else return none
  inlet = unit.inlet else panic("equipment has an inlet")
  name = site.name_with_tie(unit)
  has_outlet = site.units.any(source => source.banks.any(bank => {
    bank.count > 0
      and bank.connector.is_three_phase == inlet.is_three_phase
      and site.limits.allowed(bank.rating) >= draw
  }))

  if not has_outlet {
    supply = if inlet.is_three_phase { "three-phase" } else { "single-phase" }
    return "{name}: no {supply} outlet may carry its {amps_text(draw)}."
  }

  if site.stock.any(
    stock => stock.count > 0 and stock.socket == inlet and site.limits.allowed(stock.rating) >= draw
  ) {
    return none
  }

  "{name}: no cable that ends in {site.connector_names[inlet.id]} may carry its {amps_text(draw)}."
}

// Returns what a unit draws, over all of its phases.
fn total_draw(unit: Unit) -> Int {
  claim result == demand_of(unit)

  :equipment(draw, _) = unit.kind else return 0
  if unit.inlet?.is_three_phase == true { draw * 3 } else { draw }
}

fn first_tied(site: Site, generator: Size, role: Role) -> Size? {
  claim (result is not none) == has_tie(site, generator, role)

  site.units.find_where(unit => unit.tied_to == generator and unit.has_role(role))
}

fn tie_obstacles(site: Site, generator: Size) -> List<Text> {
  require generator < site.units.size
  claim result.is_empty() == can_keep_its_ties(site, generator)

  :generator(rating, lines) = site.units[generator].kind else return []
  name = site.units[generator].name
  var reasons = List<Text>(), demand = 0
  if first_tied(site, generator, :main_vocals) is some(main)
      and first_tied(site, generator, :backup_vocals) is some(backup) {
    reasons.push(
      "{site.units[main].name} and {site.units[backup].name} are both tied to {name}, but the main and backup vocals need different generators."
    )
  }

  for at, unit in site.units {
    invariant demand == site.units[..at].sum(each => tied_demand_of(each, generator))

    if unit.tied_to == generator { demand += total_draw(unit) }
  }

  supply = site.limits.allowed(rating) * lines
  if demand > supply {
    reasons.push(
      "Over all phases, the equipment tied to {name} draws {amps_text(demand)}, and {name} may give {amps_text(supply)}."
    )
  }

  reasons
}

pub fn find(site: Site) -> List<Text> {
  claim if not result.is_empty() {
    every runs: List<Run> { not is_safe(site, runs) }
  } by {
    prove every runs: List<Run> {
      if is_safe(site, runs) { has_no_obstacle(site) }
    } by {
      safe_wiring_has_no_obstacle(site, runs)
    }
  }

  claim result.is_empty() == has_no_obstacle(site)

  var reasons = List<Text>(), generators = 0, supply = 0, demand = 0
  for at, unit in site.units {
    invariant generators == site.units[..at].count(each => each.kind is :generator(_, _))
    invariant supply == site.units[..at].sum(each => supply_of(site, each))
    invariant demand == site.units[..at].sum(each => demand_of(each))

    demand += total_draw(unit)
    if unit.kind is :generator(rating, lines) {
      generators += 1
      supply += site.limits.allowed(rating) * lines
    }
  }

  if generators < 2 and site.has_role(:main_vocals) and site.has_role(:backup_vocals) {
    reasons.push("The main and backup vocals need two generators.")
  }

  if demand > supply {
    reasons.push(
      "Over all phases, the equipment draws {amps_text(demand)}, and the generators may give {amps_text(supply)}."
    )
  }

  for at, unit in site.units {
    invariant reasons.is_empty()
      == (has_enough_generators(site)
        and has_enough_supply(site)
        and every earlier in site.units[..at] { can_be_fed(site, earlier) })

    if equipment_obstacle(site, unit) is some(reason) { reasons.push(reason) }
  }

  spec is_clear_but_for_ties = reasons.is_empty()
  for place in 0..site.units.size {
    invariant reasons.is_empty()
      == (is_clear_but_for_ties and every earlier in 0..place { can_keep_its_ties(site, earlier) })

    reasons += tie_obstacles(site, place)
  }

  reasons
}

pub spec fn has_no_obstacle(site: Site) -> Bool {
  has_enough_generators(site)
    and has_enough_supply(site)
    and (every unit in site.units { can_be_fed(site, unit) })
    and every place in 0..site.units.size { can_keep_its_ties(site, place) }
}

spec fn has_enough_generators(site: Site) -> Bool {
  site.units.count(unit => unit.kind is :generator(_, _)) >= 2
    or not (any unit in site.units { unit.kind is :equipment(_, :main_vocals) })
    or not (any unit in site.units { unit.kind is :equipment(_, :backup_vocals) })
}

spec fn supply_of(site: Site, unit: Unit) -> Int {
  :generator(rating, lines) = unit.kind else return 0
  rating * site.limits.load_percent / 100 * lines
}

spec fn has_enough_supply(site: Site) -> Bool {
  site.units.sum(unit => demand_of(unit)) <= site.units.sum(unit => supply_of(site, unit))
}

spec fn can_be_fed(site: Site, unit: Unit) -> Bool {
  has_outlet_for(site, unit) and has_cable_for(site, unit)
}

spec fn has_outlet_for(site: Site, unit: Unit) -> Bool {
  :equipment(draw, _) = unit.kind else return true
  any source in site.units {
    any bank in source.banks {
      bank.count > 0
        and unit.inlet?.is_three_phase == bank.connector.is_three_phase
        and is_within(site, draw, bank.rating)
    }
  }
}

spec fn has_cable_for(site: Site, unit: Unit) -> Bool {
  :equipment(draw, _) = unit.kind else return true
  any stock in site.stock {
    stock.count > 0 and unit.inlet == stock.socket and is_within(site, draw, stock.rating)
  }
}

// A generator isn't tied to both vocal systems, or to more than it may give.
spec fn can_keep_its_ties(site: Site, generator: Int) -> Bool {
  unit = site.units.get(generator) else return true
  if unit.kind is not :generator(_, _) { return true }
  not (has_tie(site, generator, :main_vocals) and has_tie(site, generator, :backup_vocals))
    and site.units.sum(each => tied_demand_of(each, generator)) <= supply_of(site, unit)
}

spec fn has_tie(site: Site, generator: Int, role: Role) -> Bool {
  any unit in site.units {
    unit.tied_to is some(own)
      and own == generator
      and unit.kind is :equipment(_, its)
      and its == role
  }
}

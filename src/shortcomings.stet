// Tells the crew why the search's best attempt isn't a plan. Unlike an obstacle, a shortcoming may
// be absent from some other wiring.
import ./cabling { Request }
import ./draft { Blocker, Draft }
import ./site { Connector, Site, amps_text, meters_text, percent_text }
import ./voltage

// Returns no reasons if the draft is a plan.
pub fn find(site: Site, draft: Draft) -> List<Text> {
  left_out_lines(site, draft)
    + phase_gap_lines(site, draft)
    + box_lines(site, draft)
    + drop_lines(site, draft)
}

fn left_out_lines(site: Site, draft: Draft) -> List<Text> {
  draft.unpowered(site).map(unit => {
    reason = why_left_out(site, draft, unit, survey_outlets(site, draft, unit))
    "{site.name_with_tie(site.units[unit])} is left out: {reason}."
  })
}

fn phase_gap_lines(site: Site, draft: Draft) -> List<Text> {
  most = site.limits.max_phase_gap else return []
  var lines = List<Text>()
  for place, unit in site.units {
    if unit.kind is not :generator(_, _) or draft.gap(site, place) <= most { continue }
    gap = amps_text(draft.gap(site, place))
    lines.push("{unit.name} has {gap} between its phases, and the limit is {amps_text(most)}.")
  }

  lines
}

// A box may go unused, so it's only mentioned if some equipment is left out.
fn box_lines(site: Site, draft: Draft) -> List<Text> {
  if draft.unpowered(site).is_empty() { return [] }
  var lines = List<Text>()
  for place, unit in site.units {
    if unit.kind is not :box(_) or draft.is_live(site, place) { continue }
    why = why_not_connected(site, draft, place).map(reason => ": {reason}") else ""
    lines.push("{unit.name} isn't connected{why}.")
  }

  lines
}

fn drop_lines(site: Site, draft: Draft) -> List<Text> {
  var lines = List<Text>()
  for reading in voltage.readings(site, draft.runs(site)) {
    if reading.limit is some(most) and reading.drop > most {
      name = site.name_with_tie(site.units[reading.unit])
      lines.push(
        "{name} would lose {percent_text(reading.drop)} of its voltage, "
          + "and its limit is {percent_text(most)}."
      )
    }
  }

  lines
}

// An outlet that has power, and room for a unit. `laid` is the cable from the generator up to it,
// and `needed` is the length of a run from it to the unit.
data Opening { source: Size, connector: Connector, laid: Int, needed: Int }

fn Opening.least_path(self) -> Int { @laid + @needed }

// The outlets with room for a unit, in the order that they were entered, and what blocks the
// others.
data Survey { with_room: List<Opening> = [], blockers: List<Blocker> = [] }

fn survey_outlets(site: Site, draft: Draft, unit: Size) -> Survey {
  var survey = Survey {}
  for source, supplier in site.units {
    if not draft.is_live(site, source) { continue }
    for bank, outlets in supplier.banks {
      match draft.access(site, unit, source, bank) {
        :open(_) => survey.with_room.push(Opening {
          source,
          connector: outlets.connector,
          laid: draft.path_length(source),
          needed: site.needed_length(source, unit),
        })
        :blocked(blocker) => survey.blockers.push_unique(blocker)
      }
    }
  }

  survey
}

fn inlet_of(site: Site, unit: Size) -> Connector {
  site.units[unit].inlet else panic("only a generator has no inlet")
}

fn max_path(site: Site) -> Int { site.limits.max_path else Int.max_value() }

// Describes what's in the way at the outlets that came closest to taking a unit. If it's tied,
// those that other generators feed don't count.
fn why_left_out(site: Site, draft: Draft, unit: Size, survey: Survey) -> Text {
  inlet = inlet_of(site, unit)
  within_path = survey.with_room.filter(outlet => outlet.least_path() <= max_path(site))

  // Of the nearest unit's outlets, one that needs no adapter is asked for if there is one.
  if within_path.min_by(outlet => (outlet.needed, outlet.source, outlet.connector != inlet))
      is some(nearest) {
    names = site.connector_names
    run = "{meters_text(nearest.needed)} from {names[nearest.connector.id]} to {names[inlet.id]}"
    return "the nearest outlet with room is on {site.units[nearest.source].name}, and the cables left make no suitable run of {run}"
  }

  if not survey.with_room.is_empty() {
    return "each outlet with room would put it over {meters_text(max_path(site))} of cable from its generator"
  }

  if survey.blockers.has(:overload) {
    return "its {amps_text(draft.load(unit))} would overload each outlet that it could use, or something upstream"
  }

  if survey.blockers.has(:other_vocals) {
    return "each free outlet depends on a generator of the other vocal system"
  }

  "no outlet of its kind is free and has power"
}

// Whether the cables left might join an idle box to an outlet.
fn might_join(site: Site, draft: Draft, outlet: Opening, box: Size) -> Bool {
  request = Request {
    from: outlet.connector,
    to: inlet_of(site, box),
    min_length: outlet.needed,
    max_length: max_path(site) - outlet.laid,
    load: 0,
  }

  not cabling.is_ruled_out(site, draft.cables_left, request)
}

// Returns none if an idle box could be connected, and the limit on the path doesn't make it
// useless.
fn why_not_connected(site: Site, draft: Draft, box: Size) -> Text? {
  survey = survey_outlets(site, draft, box)
  joinable = survey.with_room.filter(outlet => might_join(site, draft, outlet, box))
  path = joinable.map(outlet => outlet.least_path()).min()
    else return why_left_out(site, draft, box, survey)
  most = try site.limits.max_path
  if draft.unpowered(site).any(unit => path + site.needed_length(box, unit) <= most) { return none }
  "it would put what's left out over {meters_text(most)} of cable from its generator"
}

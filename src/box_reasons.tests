// Compares the reasons about boxes with a slow model, which tries every cable that's left.
import random
import ./draft { Draft }
import ./exhaustive
import ./placing { Placer }
import ./shortcomings
import ./site { Connector, Site }
import ./wiring { Run }

// Whether some of the cables left lead from a socket to an inlet, with a length in this range.
fn is_joined(
  site: Site,
  left: [Int],
  socket: Connector,
  inlet: Connector?,
  range: (Int, Int),
  most: Int,
) -> Bool {
  for place, stock in site.stock {
    if most == 0 or left[place] == 0 or stock.plug != socket or stock.length > range.1 { continue }
    var others: List<Int> = left
    others[place] -= 1
    rest = (range.0 - stock.length, range.1 - stock.length)
    if (inlet == stock.socket and rest.0 <= 0)
        or is_joined(site, others, stock.socket, inlet, rest, most - 1) {
      return true
    }
  }

  false
}

data FreeOutlet { source: Size, connector: Connector, path: Int, needed: Int }

// Lists the outlets of a box's kind that are free and have power.
fn free_outlets(site: Site, runs: [Run], box: Size) -> List<FreeOutlet> {
  var free = List<FreeOutlet>()
  for source, unit in site.units {
    feed = runs.find_where(run => run.target == source)
    if feed is none and unit.kind is not :generator(_, _) { continue }
    for place, bank in unit.banks {
      taken = runs.count(run => run.source == source and run.outlet.bank == place)
      if taken == bank.count
          or site.units[box].inlet?.is_three_phase != bank.connector.is_three_phase {
        continue
      }

      path = feed.map(at => wiring.path_length(site, runs, at)) else 0
      free.push(FreeOutlet {
        source,
        connector: bank.connector,
        path,
        needed: site.needed_length(source, box),
      })
    }
  }

  free
}

// Works out how a box's line has to end, from the runs that were laid, by trying every cable.
fn true_reason(site: Site, runs: [Run], box: Size, left_out: [Size]) -> Text {
  most = site.limits.max_path else 1_000_000
  inlet = site.units[box].inlet else panic("a box has an inlet")
  left = List.filled_by(site.stock.size, place => {
    site.stock[place].count - runs.sum(run => run.cables.count(cable => cable.stock == place))
  })

  free = free_outlets(site, runs, box)
  near = free.filter(outlet => outlet.path + outlet.needed <= most)
  joined = near.filter(outlet => {
    is_joined(
      site,
      left,
      outlet.connector,
      inlet,
      (outlet.needed, most - outlet.path),
      site.limits.max_cables_per_run else 99,
    )
  })

  over = "over {most / 100} m of cable from its generator."
  if free.is_empty() { return ": no outlet of its kind is free and has power." }
  nearest = near.min_by(outlet => (outlet.needed, outlet.source, outlet.connector != inlet))
    else return ": each outlet with room would put it {over}"
  if joined.is_empty() {
    return ": the nearest outlet with room is on {site.units[nearest.source].name}, and the cables left make no suitable run of "
      + "{nearest.needed / 100} m from {site.connector_names[nearest.connector.id]} to {site.connector_names[inlet.id]}."
  }

  is_of_use = joined.any(
    outlet => left_out.any(
      unit => outlet.path + outlet.needed + site.needed_length(box, unit) <= most
    )
  )
  if is_of_use { "." } else { ": it would put what's left out {over}" }
}

test "whatever was laid, each box that isn't connected gets the reason that's true" {
  var seen = Map<Text, Int>()
  for seed in 0..2000 {
    var site = exhaustive.small_site(seed), placer = Placer { rng: random.new(seed) }
    for place, edit unit in site.units { unit.name = "Unit {place}" }
    if seed % 2 == 0 { site.limits.max_path = placer.rng.between(5, 40) * 100 }

    var draft = Draft(site)
    placer.plug_all(site, edit draft, draft.unpowered(site))
    left_out = draft.unpowered(site)
    if left_out.is_empty() { continue }

    runs = draft.runs(site)
    var expected = List<Text>()
    for box, unit in site.units {
      if unit.kind is not :box(_) or runs.any(run => run.target == box) { continue }
      reason = true_reason(site, runs, box, left_out)
      expected.push("{unit.name} isn't connected{reason}")
      seen.increment(reason.first_bytes(5))
    }

    lines = shortcomings.find(site, draft).filter(line => line.contains("isn't connected"))
    expect (seed, lines) == (seed, expected)
  }

  expect seen.size == 5 and seen.all((_, count) => count >= 30)
}

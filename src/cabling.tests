import random { Rng }
import ./site { Limits, Stock }

type ConnectorId = Int where 0 <= it < 3
type Meters = Int where 1 <= it <= 30
type Few = Int where 0 <= it <= 2

data Offer {
  plug: ConnectorId,
  socket: ConnectorId,
  meters: Meters,
  amps: Meters,
  count: Few,
  mm2: Meters = 1,
}

fn connector(id: Size) -> Connector { Connector { id, is_three_phase: false } }

fn extension(meters: Meters, amps: Meters = 10, count: Few = 2) -> Offer {
  Offer { plug: 0, socket: 0, meters, amps, count }
}

fn adapter(plug: ConnectorId, socket: ConnectorId) -> Offer {
  Offer { plug, socket, meters: 1, amps: 10, count: 2 }
}

fn site_of(offers: [Offer]) -> Site {
  stock = offers.map(offer => Stock {
    name: "cable",
    plug: connector(offer.plug),
    socket: connector(offer.socket),
    length: offer.meters * 100,
    rating: offer.amps * 100,
    count: offer.count,
    section: offer.mm2 * 100,
  })

  Site {
    connector_names: ["a", "b", "c"],
    units: [],
    stock,
    limits: Limits { load_percent: 100, slack: 0 },
  }
}

fn request(meters: Int, to: Size = 0, amps: Int = 5) -> Request {
  Request {
    from: connector(0),
    to: connector(to),
    min_length: meters * 100,
    max_length: 100_000,
    load: amps * 100,
  }
}

fn chosen(site: Site, wanted: Request) -> List<Size>? {
  find(site, site.stock.map(stock => Int(stock.count)), wanted)?.cables
}

test "the shortest cable that reaches is taken, and cables are joined if that's cheaper" {
  site = site_of([extension(5), extension(30), extension(12)])
  expect chosen(site, request(0)) == [0]
  expect chosen(site, request(10)) == [2]
  expect chosen(site, request(17)) == [2, 0]
  expect chosen(site, request(94)) == [1, 1, 2, 2, 0, 0]
  expect chosen(site, request(95)) is none
}

test "a heavy cable is saved for a heavy load" {
  site = site_of([extension(10, 20), extension(10, 10)])
  expect chosen(site, request(10, amps: 10)) == [1]
  expect chosen(site, request(10, amps: 11)) == [0]
  expect chosen(site, request(10, amps: 21)) is none
}

test "adapters go in the order that fits" {
  site = site_of([adapter(1, 0), adapter(1, 2), adapter(0, 1), extension(20)])
  expect chosen(site, request(21, to: 2)) == [3, 2, 1]
  expect chosen(site_of([adapter(1, 0), extension(20)]), request(5, to: 1)) is none
}

test "limits on the length and on joints are kept" {
  var site = site_of([extension(30), extension(8)])
  expect chosen(site, Request { ..request(20), max_length: 2900 }) is none
  expect chosen(site, request(16)) == [1, 1]
  site.limits.max_cables_per_run = 1
  expect chosen(site, request(16)) == [0]
}

test "cables that are entered one by one don't hide the only ones that fit" {
  site = site_of(List.filled(30, extension(25, count: 1)) + List.filled(4, extension(20, count: 1)))
  expect chosen(site, Request { ..request(80), max_length: 8000 }) == [30, 31, 32, 33]
  expect chosen(site, request(80)) == [30, 31, 32, 33]
}

test "short links that fit a long lead don't hide the extensions that go before it" {
  var offers: List<Offer> = [extension(25), Offer { ..adapter(0, 1), meters: 30 }]
  for meters in 1..=6 { offers.push(Offer { ..adapter(1, 1), meters }) }
  expect chosen(site_of(offers), request(80, to: 1)) == [0, 0, 1]
}

test "short extensions aren't tried once there's no room for the adapter" {
  var offers: List<Offer> = [extension(25), Offer { ..adapter(0, 1), meters: 30 }, extension(30)]
  for meters in 1..=9 { offers.push(extension(meters)) }
  expect chosen(site_of(offers), Request { ..request(55, to: 1), max_length: 5500 }) == [0, 1]
}

test "a run may join 500 cables, and no more" {
  site = site_of([extension(1)])
  expect find(site, [1000], request(500))?.cables.size == 500
  expect find(site, [1000], request(501)) is none
}

test "a run that takes more cables than are ever joined isn't ruled out" {
  var site = site_of([extension(1)])
  site.stock[0].length = 1
  expect find(site, [100_000], request(6)) is none
  expect not is_ruled_out(site, [100_000], request(6))
  expect not is_ruled_out(site, [100_000], request(1000))
  expect is_ruled_out(site, [599], request(6))
}

fn within(meters: Int, milliohms: Int, to: Size = 0) -> Request {
  Request { ..request(meters, to), resistance: :limited(milliohms, Int.max_value()) }
}

test "thicker cables are only taken as far as the resistance needs them" {
  site = site_of([Offer { ..extension(20), mm2: 3 }, Offer { ..extension(20), mm2: 1 }])
  expect chosen(site, within(40, 900)) == [1, 1]
  expect chosen(site, within(40, 899)) == [1, 0]
  expect chosen(site, within(40, 599)) == [0, 0]
}

test "a longer cable is taken if it has less resistance, even if that's still too much" {
  site = site_of([extension(10), Offer { ..extension(30), mm2: 6 }])
  expect chosen(site, within(10, 225)) == [0]
  expect chosen(site, within(10, 224)) == [1]
  expect chosen(site, within(10, 0)) == [1]
}

test "a chain that costs too much, or has too much resistance, isn't taken" {
  site = site_of([extension(10), Offer { ..extension(30), mm2: 6 }])
  expect chosen(site, Request { ..request(10), max_cost: 1500 }) == [0]
  expect chosen(site, Request { ..request(10), max_cost: 1499 }) is none
  expect chosen(site, Request { ..request(10), resistance: :limited(0, 113) }) == [1]
  expect chosen(site, Request { ..request(10), resistance: :limited(0, 112) }) is none
  expect is_ruled_out(site, [2, 2], Request { ..request(10), resistance: :limited(0, 112) })
  expect not is_ruled_out(site, [2, 2], Request { ..request(10), resistance: :limited(0, 113) })
}

test "a request that's within one with no chain has none either" (
  offers: List<Offer>,
  lengths: [Meters; 4],
  loads: [Meters; 2],
) {
  site = site_of(offers.first_items(5))
  first = Request { ..request(lengths[0], amps: loads[0]), max_length: lengths[1] * 200 }
  second = Request { ..request(lengths[2], amps: loads[1]), max_length: lengths[3] * 200 }
  if second.is_within(first) and chosen(site, first) is none { expect chosen(site, second) is none }
}

test "two thick adapters may stand in for a thin one" {
  site =
    site_of([adapter(0, 2), Offer { ..adapter(0, 1), mm2: 6 }, Offer { ..adapter(1, 2), mm2: 6 }])
  expect chosen(site, within(0, 23, to: 2)) == [0]
  expect chosen(site, within(0, 8, to: 2)) == [1, 2]
}

test "whatever is chosen fits" (
  offers: List<Offer>,
  meters: Meters,
  to: ConnectorId,
  amps: Meters,
) {
  cables = chosen(site_of(offers), request(meters * 2, to, amps)) else return
  var socket = 0
  for place in cables {
    offer = offers[place]
    expect offer.plug == socket and offer.amps >= amps
    expect cables.count(other => other == place) <= offer.count
    socket = offer.socket
  }

  expect socket == to and cables.sum(place => offers[place].meters) >= meters * 2
}

// A van's worth of extensions and adapters, of which many are alike.
fn large_stock(edit rng: Rng) -> List<Offer> {
  var offers = List<Offer>()
  for _ in 0..rng.between(3, 15) {
    plug = rng.below(3)
    socket = if rng.chance(0.7) { plug } else { rng.below(3) }
    meters = [1, 2, 3, 5, 10, 15, 20, 25, 30][rng.below(9)]
    for _ in 0..rng.between(1, 8) {
      offers.push(Offer {
        plug,
        socket,
        meters,
        amps: rng.between(1, 3) * 10,
        count: rng.between(1, 2),
      })
    }
  }

  rng.shuffle(edit offers)
  offers
}

test "a large stock gives a run wherever some of its cables were joined to make one" {
  for seed in 0..3000 {
    var rng = random.new(seed), socket = 0, meters = 0, count = 0
    offers = large_stock(edit rng)
    most = rng.between(1, 7)
    for offer in offers {
      if offer.plug != socket or count == most { continue }
      socket = offer.socket
      meters += offer.meters
      count += 1
    }

    if count == 0 { continue }

    // Each limit, if there is one, is just what those cables need.
    var site = site_of(offers), wanted = request(meters, socket)
    if rng.chance(0.5) { site.limits.max_cables_per_run = count }
    if rng.chance(0.5) { wanted.max_length = wanted.min_length }
    expect (seed, chosen(site, wanted) is not none) == (seed, true)
  }
}

fn resistance_of(offer: Offer) -> Int { (offer.meters * 45).ceil_div(offer.mm2 * 2) }

test "a large stock gives a run within the resistance of some of its cables that were joined" {
  has_adapters = each(false, true)
  for seed in 0..3000 {
    var rng = random.new(seed), socket = 0, meters = 0, milliohms = 0, count = 0
    var offers = large_stock(edit rng)
    for edit offer in offers {
      offer.mm2 = [1, 2, 4, 6][rng.below(4)]
      if not has_adapters { offer = Offer { ..offer, plug: 0, socket: 0 } }
    }

    // The steps can run out before a longer string of adapters is found.
    most = rng.between(1, if has_adapters { 5 } else { 7 })
    thinnest = rng.between(1, 4)
    for offer in offers {
      if offer.plug != socket or offer.mm2 < thinnest or count == most { continue }
      socket = offer.socket
      meters += offer.meters
      milliohms += resistance_of(offer)
      count += 1
    }

    if count == 0 { continue }

    found = chosen(site_of(offers), within(meters, milliohms, socket)) else panic("they reach")
    expect (seed, found.sum(place => resistance_of(offers[place])) <= milliohms) == (seed, true)
  }
}

fn cost_of(offers: [Offer], places: [Size]) -> Int {
  places.sum(place => offers[place].meters * 100 + 500)
}

// Tries every string of cables that begins with `taken` and has up to `most` of them.
fn cheapest(offers: [Offer], wanted: Request, most: Int, taken: [Size] = []) -> Int? {
  socket = if taken.last() is some(last) { offers[last].socket } else { 0 }
  length = taken.sum(place => offers[place].meters * 100)
  if length > wanted.max_length { return none }
  if not taken.is_empty() and socket == wanted.to.id and length >= wanted.min_length {
    return cost_of(offers, taken)
  }

  var costs = List<Int>()
  for place, offer in offers {
    is_left = taken.count(other => other == place) < offer.count
    if offer.plug != socket or not is_left or taken.size == most { continue }
    if cheapest(offers, wanted, most, taken + [place]) is some(cost) { costs.push(cost) }
  }

  costs.min()
}

test "a small stock with adapters both ways gives its cheapest run, in an order that fits" {
  var found = 0
  for seed in 0..2000 {
    var rng = random.new(seed)
    offers = List.filled_by(rng.between(3, 9), _ => Offer {
      plug: rng.below(3),
      socket: rng.below(3),
      meters: [1, 1, 2, 5, 10, 25][rng.below(6)],
      amps: 10,
      count: rng.between(1, 2),
    })

    var site = site_of(offers), wanted = request(rng.below(50), rng.below(3))
    most = rng.between(1, 7)
    site.limits.max_cables_per_run = most
    if rng.chance(0.5) { wanted.max_length = wanted.min_length + rng.below(5) * 100 }

    cables = chosen(site, wanted)
    expect (seed, cables.map(places => cost_of(offers, places)))
      == (seed, cheapest(offers, wanted, most))
    expect is_ruled_out(site, offers.map(offer => Int(offer.count)), wanted) == (cables is none)
    places = cables else continue
    expect [0] + places.map(place => Int(offers[place].socket))
      == places.map(place => Int(offers[place].plug)) + [wanted.to.id]
    found += 1
  }

  expect found >= 300
}

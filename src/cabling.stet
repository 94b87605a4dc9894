// Chooses the cables for one run, from what's left of the stock.
import ./prices { Prices, usual }
import ./site { Connector, Site, Stock }

// A large stock has too many combinations to try, so the best of the first ones is taken.
const max_steps = 500

pub data Request {
  from: Connector,
  to: Connector,
  min_length: Int,
  max_length: Int,
  load: Int,
  prices: Prices = usual,
  // In milliohms. If no chain is within this, the one that comes closest is taken.
  wanted_resistance: Int? = none,
}

// `cables` are places in the site's stock, from the outlet on.
pub data Chain { cables: List<Size>, length: Int }

pub fn Chain.cost(self, prices: Prices) -> Int { @length + prices.cable * @cables.size }

fn milliohms(stock: Stock) -> Int {
  stock.resistance() else panic("with volts, a cable has a section")
}

pub fn Chain.resistance(self, site: Site) -> Int {
  @cables.sum(stock => milliohms(site.stock[stock]))
}

// A kind of cable that can carry the load. Its resistance is 0 if the request doesn't mind that.
data Usable {
  stock: Size,
  plug: Size,
  socket: Size,
  length: Int,
  rating: Int,
  resistance: Int,
  left: Int,
}

fn Usable.is_like(self, other: Usable) -> Bool {
  @length == other.length
    and @plug == other.plug
    and @socket == other.socket
    and @resistance == other.resistance
}

type Search {
  request: Request,
  max_cables: Int,
  usable: List<Usable>,  // longest first, with those that are alike together
  adapters_needed: List<Int?>,
  // These two are only filled in if the request minds the resistance.
  thickest_first: List<Size> = [],  // places in `usable`
  adapters_resistance: List<Int?> = [],
  chain: Chain = Chain { cables: [], length: 0 },
  resistance: Int = 0,
  best: Chain? = none,
  // How far the best chain is over the wanted resistance, and then its cost. Lower is better.
  best_rank: (Int, Int) = (0, Int.max_value()),
  steps: Int = 0,
}

// For each connector, the fewest adapters that lead from it to `goal`, or none if none do.
fn adapters_needed(usable: [Usable], connector_count: Size, goal: Size) -> List<Int?> {
  var needed = List<Int?>.filled(connector_count, none), count = 0
  needed[goal] = 0
  while needed.has(count) {
    for cable in usable {
      if needed[cable.socket] == count and needed[cable.plug] is none {
        needed[cable.plug] = count + 1
      }
    }

    count += 1
  }

  needed
}

// For each connector, the least resistance of any adapters that lead from it to `goal`.
fn adapters_resistance(usable: [Usable], connector_count: Size, goal: Size) -> List<Int?> {
  var least = List<Int?>.filled(connector_count, none), is_settled = false
  least[goal] = 0
  while not is_settled {
    is_settled = true
    for cable in usable {
      total = cable.resistance + (least[cable.socket] else continue)
      if total < (least[cable.plug] else Int.max_value()) {
        least[cable.plug] = total
        is_settled = false
      }
    }
  }

  least
}

fn thickest_first(usable: [Usable]) -> List<Size> {
  var places = List<Size>.filled_by(usable.size, place => place)
  places.sort_by(place => F64(usable[place].resistance) / F64(usable[place].length))
  places
}

// Returns the sockets that one or more of the adapters left can turn this one into.
fn Search.sockets_beyond(self, socket: Size) -> List<Size> {
  var beyond = List<Size>(), from = socket, followed = 0
  loop {
    for cable in @usable {
      if cable.plug == from and cable.socket != from and cable.left > 0 {
        beyond.push_unique(cable.socket)
      }
    }

    from = beyond.get(followed) else return beyond
    followed += 1
  }
}

// Whether `extend` could still add a kind of cable, next or after some adapters.
fn Search.can_add(self, place: Size, socket: Size, first_extension: Size, beyond: [Size]) -> Bool {
  cable = @usable[place]
  is_next = cable.plug == socket and (cable.socket != socket or place >= first_extension)
  is_next or beyond.has(cable.plug)
}

// Whether the longest cables that `extend` could still add would make up the missing length.
fn Search.can_reach(self, socket: Size, first_extension: Size) -> Bool {
  beyond = @sockets_beyond(socket)
  var length = @chain.length, room = @max_cables - @chain.cables.size
  for place, cable in @usable {
    if not @can_add(place, socket, first_extension, beyond) { continue }
    count = min(cable.left, room)
    length += count * cable.length
    room -= count
  }

  length >= @request.min_length
}

// Whether some cable that fits the inlet could still be added without going over the length.
fn Search.can_end(self, socket: Size) -> Bool {
  inlet = @request.to.id
  @usable.any(cable => {
    cable.socket == inlet
      and (socket == inlet or cable.plug != inlet)
      and cable.left > 0
      and @chain.length + cable.length <= @request.max_length
  })
}

// Returns the least by which the chain would be over the wanted resistance. It still needs the
// missing length, in at best the thickest cables, and the adapters that lead to the inlet.
fn Search.least_excess(self, missing: Int, socket: Size, first_extension: Size) -> Int {
  wanted = @request.wanted_resistance else return 0
  beyond = @sockets_beyond(socket)
  var resistance = @resistance, to_add = missing
  for place in @thickest_first {
    if to_add == 0 { break }
    if not @can_add(place, socket, first_extension, beyond) { continue }
    cable = @usable[place]
    length = min(to_add, cable.length * cable.left)
    resistance += length * cable.resistance / cable.length
    to_add -= length
  }

  adapters = @adapters_resistance[socket] else panic("some adapters lead to the inlet")
  max(max(resistance, @resistance + adapters) - wanted, 0)
}

// Tries each way to finish the chain, which now ends in `socket`. The order of plain extensions
// makes no difference, so only those from `first_extension` on are tried.
fn Search.extend(edit self, socket: Size, first_extension: Size) {
  adapters = @adapters_needed[socket] else return
  prices = @request.prices
  missing = max(@request.min_length - @chain.length, 0)
  excess = @least_excess(missing, socket, first_extension)
  if missing == 0 and adapters == 0 and not @chain.cables.is_empty() {
    rank = (excess, @chain.cost(prices))
    if rank < @best_rank {
      @best = @chain
      @best_rank = rank
    }

    return
  }

  more = max(max(adapters, 1), missing.ceil_div(@usable[0].length))
  if @chain.cables.size + more > @max_cables or @steps == max_steps { return }
  if (excess, @chain.cost(prices) + missing + more * prices.cable) >= @best_rank { return }

  // Dead ends mustn't use up the steps before there's a chain.
  if @best is none and not (@can_end(socket) and @can_reach(socket, first_extension)) { return }

  @steps += 1
  for place in 0..@usable.size {
    cable = @usable[place]
    is_extension = cable.plug == cable.socket
    if cable.plug != socket or cable.left == 0 or (is_extension and place < first_extension) {
      continue
    }

    if @chain.length + cable.length > @request.max_length { continue }

    // Of cables that are alike, only the first that's left is tried, since the rest get no further.
    if place > 0 and @usable[place - 1].left > 0 and @usable[place - 1].is_like(cable) { continue }

    // Once the chain is long enough, a cable is only worth adding if it leads toward the inlet, or
    // is an adapter that may lead around a thin one.
    is_way_around = not is_extension and @request.wanted_resistance is not none
    if missing == 0
        and adapters > 0
        and @adapters_needed[cable.socket] != adapters - 1
        and not is_way_around {
      continue
    }

    @usable[place].left -= 1
    @chain.cables.push(cable.stock)
    @chain.length += cable.length
    @resistance += cable.resistance
    @extend(cable.socket, if is_extension { place } else { 0 })
    @resistance -= cable.resistance
    @chain.length -= cable.length
    _ = @chain.cables.pop()
    @usable[place].left += 1
  }
}

// Returns the cheapest chain that it finds. `left` says how many of each kind may be used.
pub fn find(site: Site, left: [Int], request: Request) -> Chain? {
  minds_resistance = request.wanted_resistance is not none
  var usable = List<Usable>()
  for place, stock in site.stock {
    if left[place] == 0 or stock.plug.is_three_phase != request.to.is_three_phase { continue }
    if site.limits.allowed(stock.rating) < request.load { continue }
    usable.push(Usable {
      stock: place,
      plug: stock.plug.id,
      socket: stock.socket.id,
      length: stock.length,
      rating: stock.rating,
      resistance: if minds_resistance { milliohms(stock) } else { 0 },
      left: left[place],
    })
  }

  if usable.is_empty() or request.min_length > request.max_length { return none }
  if usable.sum(cable => cable.length * cable.left) < request.min_length { return none }

  // Of two cables that are alike, the thinner goes first, which saves the other for a heavy load.
  usable.sort_by(
    cable => (-cable.length, cable.plug, cable.socket, -cable.resistance, cable.rating)
  )
  var search = Search {
    request,
    max_cables: site.limits.max_cables_per_run else Int.max_value(),
    adapters_needed: adapters_needed(usable, site.connector_names.size, request.to.id),
    usable,
  }

  if minds_resistance {
    search.thickest_first = thickest_first(search.usable)
    search.adapters_resistance =
      adapters_resistance(search.usable, site.connector_names.size, request.to.id)
  }

  search.extend(request.from.id, 0)

  // Chains with too much resistance only get their turn now, so that they don't use up the steps.
  if minds_resistance and search.best is none {
    search.steps = 0
    search.best_rank = (Int.max_value(), 0)
    search.extend(request.from.id, 0)
  }

  take search.best
}

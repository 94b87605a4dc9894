// Chooses the cables for one run, from what's left of the stock. The adapters come first, since
// they decide which connectors the run passes. Extensions with any of those then make up the
// length, and it makes no difference where each one goes.
import ./prices { Prices, usual }
import ./site { Connector, Site, Stock }

// A large stock has too many combinations to try, so the best of the first ones is taken.
const max_steps = 500

// Telling the crew that there's no chain takes trying them all, which is worth more steps.
const max_steps_to_rule_out = 10_000

pub data Request {
  from: Connector,
  to: Connector,
  min_length: Int,
  max_length: Int,
  load: Int,
  prices: Prices = usual,
  // In milliohms. If no chain is within this, the one that comes closest is taken.
  wanted_resistance: Int? = none,
  // A chain that's over either of these is of no use. The second needs a wanted resistance.
  max_cost: Int = Int.max_value(),
  max_resistance: Int = Int.max_value(),
}

// Whether each chain that suits this request suits the other too.
pub fn Request.is_within(self, other: Request) -> Bool {
  (@from, @to, @prices) == (other.from, other.to, other.prices)
    and @load >= other.load
    and @min_length >= other.min_length
    and @max_length <= other.max_length
    and @max_cost <= other.max_cost
    and @max_resistance <= other.max_resistance
}

// `cables` are places in the site's stock, from the outlet on.
pub data Chain { cables: List<Size>, length: Int }

pub fn Chain.cost(self, prices: Prices) -> Int { @length + prices.cable * @cables.size }

fn milliohms(stock: Stock) -> Int {
  stock.resistance() else panic("with volts, a cable has a section")
}

pub fn Chain.resistance(self, site: Site) -> Int {
  @cables.sum(stock => milliohms(site.stock[stock]))
}

// A kind of cable that can carry the load. Its resistance is 0 if the request doesn't mind that.
data Usable {
  stock: Size,
  plug: Size,
  socket: Size,
  length: Int,
  rating: Int,
  resistance: Int,
  left: Int,
}

fn Usable.is_adapter(self) -> Bool { @plug != @socket }

// `kinds` has the longest first. `thickest_first` has places in it, if the resistance matters.
type Pile { kinds: List<Usable> = [], thickest_first: List<Size> = [] }

fn Pile.rank_by_thickness(edit self) {
  @thickest_first = List<Size>.filled_by(@kinds.size, place => place)
  kinds = @kinds
  @thickest_first.sort_by(place => F64(kinds[place].resistance) / F64(kinds[place].length))
}

// Returns the fewest cables that make up a length, of the kinds from `first` on.
fn Pile.fewest(self, first: Size, length: Int) -> Int? {
  if length <= 0 { return 0 }
  var count = 0, missing = length
  for cable in @kinds[first..] {
    if cable.length * cable.left >= missing { return count + missing.ceil_div(cable.length) }
    count += cable.left
    missing -= cable.length * cable.left
  }

  none
}

// Returns the least resistance that those kinds could have over a length, even if they were cut.
fn Pile.least_resistance(self, first: Size, length: Int) -> Int {
  var resistance = 0, missing = length
  for place in @thickest_first {
    if place < first { continue }
    cable = @kinds[place]
    if cable.length * cable.left >= missing {
      return resistance + missing * cable.resistance / cable.length
    }

    resistance += cable.resistance * cable.left
    missing -= cable.length * cable.left
  }

  resistance
}

type Search {
  request: Request,
  max_cables: Int,
  usable: Pile,
  adapters: List<Size> = [],  // places in `usable`
  adapters_needed: List<Int?>,
  adapters_resistance: List<Int?> = [],  // This is only filled in if the resistance matters.
  // The chain so far has its adapters in order, and then its extensions.
  chain: Chain = Chain { cables: [], length: 0 },
  resistance: Int = 0,
  visits: List<Int>,              // how often the chain passes each connector
  extensions: Pile = Pile {},     // those that fit one of these connectors
  tried: Set<List<Int>> = Set(),  // the adapters that were left, for each chain that was begun
  best: Chain? = none,
  // How far the best chain is over the wanted resistance, and then its cost. Lower is better.
  best_rank: (Int, Int) = (0, Int.max_value()),
  steps_left: Int = 0,
}

// For each connector, the fewest adapters that lead from it to `goal`, or none if none do.
fn adapters_needed(usable: [Usable], connector_count: Size, goal: Size) -> List<Int?> {
  var needed = List<Int?>.filled(connector_count, none), count = 0
  needed[goal] = 0
  while needed.has(count) {
    for cable in usable {
      if needed[cable.socket] == count and needed[cable.plug] is none {
        needed[cable.plug] = count + 1
      }
    }

    count += 1
  }

  needed
}

// For each connector, the least resistance of any adapters that lead from it to `goal`.
fn adapters_resistance(usable: [Usable], connector_count: Size, goal: Size) -> List<Int?> {
  var least = List<Int?>.filled(connector_count, none), is_settled = false
  least[goal] = 0
  while not is_settled {
    is_settled = true
    for cable in usable {
      total = cable.resistance + (least[cable.socket] else continue)
      if total < (least[cable.plug] else Int.max_value()) {
        least[cable.plug] = total
        is_settled = false
      }
    }
  }

  least
}

// Returns the chain's rank with this much added, or none if it would be of no use or no better.
fn Search.rank_with(self, length: Int, count: Int, resistance: Int) -> (Int, Int)? {
  cost = @chain.cost(@request.prices) + length + count * @request.prices.cable
  total = @resistance + resistance
  rank = (max(total - (@request.wanted_resistance else 0), 0), cost)
  is_of_use = @chain.cables.size + count <= @max_cables
    and @chain.length + length <= @request.max_length
    and cost <= @request.max_cost
    and total <= @request.max_resistance
  if is_of_use and rank < @best_rank { rank } else { none }
}

fn Search.push(edit self, cable: Usable) {
  @chain.cables.push(cable.stock)
  @chain.length += cable.length
  @resistance += cable.resistance
}

fn Search.pop(edit self, cable: Usable) {
  _ = @chain.cables.pop()
  @chain.length -= cable.length
  @resistance -= cable.resistance
}

// Tries each way to make up the missing length, with the extensions from `first` on.
fn Search.add_extensions(edit self, first: Size, missing: Int) {
  if missing == 0 and not @chain.cables.is_empty() {
    @best_rank = @rank_with(0, 0, 0) else return
    @best = @chain
    return
  }

  count = @extensions.fewest(first, missing) else return
  resistance = @extensions.least_resistance(first, missing)
  if @rank_with(missing, count, resistance) is none or @steps_left == 0 { return }

  @steps_left -= 1
  var previous: (Int, Int)? = none
  for place in first..@extensions.kinds.size {
    // Of cables that are alike, only the first that's left is tried, since the rest get no further.
    cable = @extensions.kinds[place]
    if cable.left == 0 or previous == (cable.length, cable.resistance) { continue }
    previous = (cable.length, cable.resistance)

    if cable.length >= missing {
      if @rank_with(cable.length, 1, cable.resistance) is none { continue }
    } else if @rank_with(missing, missing.ceil_div(cable.length), resistance) is none {
      return  // It would take even more of the shorter ones.
    }

    @extensions.kinds[place].left -= 1
    @push(cable)
    @add_extensions(place, max(missing - cable.length, 0))
    @pop(cable)
    @extensions.kinds[place].left += 1
  }
}

// Finishes a chain whose adapters lead to the inlet.
fn Search.finish(edit self, missing: Int) {
  var grain = 0
  @extensions.kinds.clear()
  @extensions.kinds.reserve(@usable.kinds.size)
  for cable in @usable.kinds {
    if cable.is_adapter() or @visits[cable.plug] == 0 { continue }
    @extensions.kinds.push(cable)
    grain = grain.gcd(cable.length)
  }

  if @request.wanted_resistance is not none { @extensions.rank_by_thickness() }

  // Extensions that all come in steps of 5 m can't add 22 m without adding 25.
  @add_extensions(0, if grain == 0 { missing } else { missing.round_up(grain) })
}

// Whether the chain, which ends in `socket`, could become the best with at least `adapters` more.
fn Search.is_promising(self, socket: Size, adapters: Int) -> Bool {
  missing = max(@request.min_length - @chain.length, 0)
  longest = if adapters == 0 {
    0
  } else {
    @usable.kinds[@adapters.first() else return false].length
  }

  others = @usable.fewest(0, missing - adapters * longest) else return false
  resistance = if @request.wanted_resistance is none {
    0
  } else {
    to_inlet = @adapters_resistance[socket] else panic("some adapters lead to the inlet")
    max(@usable.least_resistance(0, missing), to_inlet)
  }

  @rank_with(missing, adapters + others, resistance) is not none
}

// Tries each way to go on from a chain of adapters that ends in `socket`. One that leads away from
// the inlet may still reach other extensions, add length, or get around a thin one.
fn Search.add_adapters(edit self, socket: Size) {
  needed = @adapters_needed[socket] else return
  if not @is_promising(socket, needed) or @steps_left == 0 { return }

  // The same adapters in another order get no further.
  if @chain.cables.size > 2 and not @tried.put(@adapters.map(place => @usable.kinds[place].left)) {
    return
  }

  if not @chain.cables.is_empty() { @steps_left -= 1 }

  @visits[socket] += 1
  if needed == 0 { @finish(max(@request.min_length - @chain.length, 0)) }

  // It takes two adapters to leave the inlet's connector and come back.
  if needed > 0 or @is_promising(socket, 2) {
    for place in @next_adapters(socket, needed) {
      cable = @usable.kinds[place]
      @usable.kinds[place].left -= 1
      @push(cable)
      @add_adapters(cable.socket)
      @pop(cable)
      @usable.kinds[place].left += 1
    }
  }

  @visits[socket] -= 1
}

// Lists the adapters that fit a socket. Those to a new connector come first, and then those toward
// the inlet, so that going in circles doesn't use up the steps before there's a chain.
fn Search.next_adapters(self, socket: Size, needed: Int) -> List<Size> {
  var places = List<Size>(), previous: (Size, Int, Int)? = none
  for place in @adapters {
    cable = @usable.kinds[place]
    if cable.plug != socket or cable.left == 0 { continue }
    if previous != (cable.socket, cable.length, cable.resistance) { places.push(place) }
    previous = (cable.socket, cable.length, cable.resistance)
  }

  places.sort_by(place => {
    next = @usable.kinds[place].socket
    (@visits[next] > 0, @adapters_needed[next] != needed - 1)
  })

  places
}

// Moves each extension to the first place among the adapters where it fits.
fn Chain.put_in_order(edit self, site: Site) {
  adapters = @cables.count(place => site.stock[place].plug != site.stock[place].socket)
  for at in adapters..@cables.size {
    extension = @cables.remove(at)
    plug = site.stock[extension].plug
    place = @cables[..at].find_where(
      other => site.stock[other].plug == plug and site.stock[other].socket != plug
    )
    @cables.insert(place else at, extension)
  }
}

// Lists the kinds of cable that are left and can carry the load, in no order.
fn usable_kinds(site: Site, left: [Int], request: Request) -> List<Usable> {
  var kinds = List<Usable>()
  kinds.reserve(site.stock.size)
  for place, stock in site.stock {
    if left[place] == 0 or stock.plug.is_three_phase != request.to.is_three_phase { continue }
    if site.limits.allowed(stock.rating) < request.load { continue }
    kinds.push(Usable {
      stock: place,
      plug: stock.plug.id,
      socket: stock.socket.id,
      length: stock.length,
      rating: stock.rating,
      resistance: if request.wanted_resistance is none { 0 } else { milliohms(stock) },
      left: left[place],
    })
  }

  kinds
}

// Returns none if it takes no search to see that there's no chain.
fn Search.new(site: Site, left: [Int], request: Request) -> Search? {
  if request.min_length > request.max_length { return none }
  var kinds = usable_kinds(site, left, request)
  connector_count = site.connector_names.size
  needed = adapters_needed(kinds, connector_count, request.to.id)
  if needed[request.from.id] is none { return none }
  kinds.retain(cable => needed[cable.socket] is not none)
  if kinds.sum(cable => cable.length * cable.left) < request.min_length { return none }

  // Of two cables that are alike, the thinner goes first, which saves the other for a heavy load.
  kinds.sort_by(cable => (-cable.length, -cable.resistance, cable.plug, cable.socket, cable.rating))
  var search = Search {
    request,
    max_cables: site.limits.max_cables_per_run else Int.max_value(),
    usable: Pile { kinds },
    adapters_needed: needed,
    visits: List.filled(connector_count, 0),
  }

  for place, cable in search.usable.kinds {
    if cable.is_adapter() { search.adapters.push(place) }
  }

  if request.wanted_resistance is not none {
    search.usable.rank_by_thickness()
    search.adapters_resistance =
      adapters_resistance(search.usable.kinds, connector_count, request.to.id)
  }

  search
}

fn Search.run(edit self, steps: Int) {
  @steps_left = steps
  @tried.clear()
  @add_adapters(@request.from.id)
}

// Returns the cheapest chain that it finds. `left` says how many of each kind may be used.
pub fn find(site: Site, left: [Int], request: Request) -> Chain? {
  var search = try Search(site, left, request)
  search.run(max_steps)

  // Chains with too much resistance only get their turn now, so that they don't use up the steps.
  if request.wanted_resistance is not none and search.best is none {
    search.best_rank = (Int.max_value(), 0)
    search.run(max_steps)
  }

  var chain = try take search.best
  chain.put_in_order(site)
  chain
}

// Whether it's certain that there's no chain. That `find` has none doesn't show it.
pub fn is_ruled_out(site: Site, left: [Int], request: Request) -> Bool {
  require request.wanted_resistance is none

  if find(site, left, request) is not none { return false }
  var search = Search(site, left, request) else return true
  search.run(max_steps_to_rule_out)
  search.best is none and search.steps_left > 0
}

// Chooses the cables for one run, from what's left of the stock. The adapters come first, since
// they decide which connectors the run passes. Extensions with any of those then make up the
// length, and it makes no difference where each one goes.
import ./prices { Prices, usual }
import ./site { Connector, Site, Stock }

// The most cables that are joined in one run, as NOTES.md promises.
const max_cables_joined = 500

// A large stock has too many combinations to try, so the best of the first ones is taken. Each
// cable that's added takes a step, so this is also what sets that limit.
const max_steps = max_cables_joined

// Telling the crew that there's no chain takes trying them all, which is worth more steps.
const max_steps_to_rule_out = 10_000

// What a run asks of its cables' resistance, in milliohms. If no chain is within `wanted`, the one
// that comes closest is taken, but never one that's over `most`.
pub type Resistance = ignored | limited(wanted: Int, most: Int)

fn Resistance.wanted(self) -> Int {
  if self is :limited(wanted, _) { wanted } else { Int.max_value() }
}

fn Resistance.most(self) -> Int {
  if self is :limited(_, most) { most } else { Int.max_value() }
}

// Where the resistance is ignored, every cable counts as having none. So the search itself never
// has to ask whether it matters.
fn Resistance.counted_for(self, stock: Stock) -> Int {
  if self is :ignored { 0 } else { milliohms(stock) }
}

pub data Request {
  from: Connector,
  to: Connector,
  min_length: Int,
  max_length: Int,
  load: Int,
  prices: Prices = usual,
  max_cost: Int = Int.max_value(),
  resistance: Resistance = :ignored,
}

// Whether each chain that suits this request suits the other too.
pub fn Request.is_within(self, other: Request) -> Bool {
  (@from, @to, @prices) == (other.from, other.to, other.prices)
    and @load >= other.load
    and @min_length >= other.min_length
    and @max_length <= other.max_length
    and @max_cost <= other.max_cost
    and @resistance.most() <= other.resistance.most()
}

// `cables` are places in the site's stock, from the outlet on.
pub data Chain { cables: List<Size>, length: Int }

pub fn Chain.cost(self, prices: Prices) -> Int { @length + prices.cable * @cables.size }

fn milliohms(stock: Stock) -> Int {
  stock.resistance() else panic("with volts, a cable has a section")
}

pub fn Chain.resistance(self, site: Site) -> Int {
  @cables.sum(stock => milliohms(site.stock[stock]))
}

// A kind of cable that can carry the load, with its resistance as the request counts it.
data Usable {
  stock: Size,
  plug: Size,
  socket: Size,
  length: Int,
  rating: Int,
  resistance: Int,
  left: Int,
}

fn Usable.is_adapter(self) -> Bool { @plug != @socket }

// `kinds` has the longest first. `thickest_first` has places in it, and is empty if no kind has
// any resistance.
type Pile { kinds: List<Usable> = [], thickest_first: List<Size> = [] }

fn Pile.rank_by_thickness(edit self) {
  kinds = @kinds
  if kinds.all(cable => cable.resistance == 0) { return @thickest_first.clear() }
  @thickest_first = List<Size>.filled_by(kinds.size, place => place)
  @thickest_first.sort_by(place => F64(kinds[place].resistance) / F64(kinds[place].length))
}

// Returns the fewest cables that make up a length, of the kinds from `first` on.
fn Pile.fewest(self, first: Size, length: Int) -> Int? {
  if length <= 0 { return 0 }
  var count = 0, missing = length
  for cable in @kinds[first..] {
    if cable.length * cable.left >= missing { return count + missing.ceil_div(cable.length) }
    count += cable.left
    missing -= cable.length * cable.left
  }

  none
}

// Returns the least resistance that those kinds could have over a length, even if they were cut.
fn Pile.least_resistance(self, first: Size, length: Int) -> Int {
  var resistance = 0, missing = length
  for place in @thickest_first {
    if place < first { continue }
    cable = @kinds[place]
    if cable.length * cable.left >= missing {
      return resistance + missing * cable.resistance / cable.length
    }

    resistance += cable.resistance * cable.left
    missing -= cable.length * cable.left
  }

  resistance
}

// What it takes to get from a connector to the inlet: the fewest adapters, and the least resistance
// of any that lead there.
data WayToInlet { adapters: Int, resistance: Int }

// Returns the way from each connector, or none if no adapters lead from it to the inlet.
fn ways_to_inlet(usable: [Usable], connector_count: Size, inlet: Size) -> List<WayToInlet?> {
  var ways = List<WayToInlet?>.filled(connector_count, none), is_settled = false
  ways[inlet] = WayToInlet { adapters: 0, resistance: 0 }
  while not is_settled {
    is_settled = true
    for cable in usable {
      if not cable.is_adapter() { continue }
      onward = ways[cable.socket] else continue
      var way = WayToInlet {
        adapters: onward.adapters + 1,
        resistance: onward.resistance + cable.resistance,
      }

      if ways[cable.plug] is some(known) {
        way.adapters = min(way.adapters, known.adapters)
        way.resistance = min(way.resistance, known.resistance)
        if way == known { continue }
      }

      ways[cable.plug] = way
      is_settled = false
    }
  }

  ways
}

// How far a chain is over the wanted resistance, and then its cost. Lower is better.
type Rank = (Int, Int)

const worst_rank: Rank = (Int.max_value(), Int.max_value())

type Search {
  request: Request,
  max_cables: Int,
  usable: Pile,
  adapters: List<Size> = [],  // places in `usable`
  ways: List<WayToInlet?>,
  // Each pass sets these two.
  max_resistance: Int = 0,
  steps_left: Int = 0,
  // The chain so far has its adapters in order, and then its extensions.
  chain: Chain = Chain { cables: [], length: 0 },
  resistance: Int = 0,
  visits: List<Int>,              // how often the chain passes each connector
  extensions: Pile = Pile {},     // those that fit one of these connectors
  tried: Set<List<Int>> = Set(),  // the adapters that were left, for each chain that was begun
  best: Chain? = none,
  best_rank: Rank = worst_rank,
}

// Returns the chain's rank with this much added, or none if it would be of no use or no better.
fn Search.rank_with(self, length: Int, count: Int, resistance: Int) -> Rank? {
  cost = @chain.cost(@request.prices) + length + count * @request.prices.cable
  total = @resistance + resistance
  rank = (max(total - @request.resistance.wanted(), 0), cost)
  is_of_use = @chain.cables.size + count <= @max_cables
    and @chain.length + length <= @request.max_length
    and cost <= @request.max_cost
    and total <= @max_resistance
  if is_of_use and rank < @best_rank { rank } else { none }
}

fn Search.push(edit self, cable: Usable) {
  @chain.cables.push(cable.stock)
  @chain.length += cable.length
  @resistance += cable.resistance
}

fn Search.pop(edit self, cable: Usable) {
  _ = @chain.cables.pop()
  @chain.length -= cable.length
  @resistance -= cable.resistance
}

// Tries each way to make up the missing length, with the extensions from `first` on.
fn Search.add_extensions(edit self, first: Size, missing: Int) {
  if missing == 0 and not @chain.cables.is_empty() {
    @best_rank = @rank_with(0, 0, 0) else return
    @best = @chain
    return
  }

  count = @extensions.fewest(first, missing) else return
  resistance = @extensions.least_resistance(first, missing)
  if @rank_with(missing, count, resistance) is none or @steps_left == 0 { return }

  @steps_left -= 1
  var previous: (Int, Int)? = none
  for place in first..@extensions.kinds.size {
    // Of cables that are alike, only the first that's left is tried, since the rest get no further.
    cable = @extensions.kinds[place]
    if cable.left == 0 or previous == (cable.length, cable.resistance) { continue }
    previous = (cable.length, cable.resistance)

    if cable.length >= missing {
      if @rank_with(cable.length, 1, cable.resistance) is none { continue }
    } else if @rank_with(missing, missing.ceil_div(cable.length), resistance) is none {
      return  // It would take even more of the shorter ones.
    }

    @extensions.kinds[place].left -= 1
    @push(cable)
    @add_extensions(place, max(missing - cable.length, 0))
    @pop(cable)
    @extensions.kinds[place].left += 1
  }
}

// Finishes a chain whose adapters lead to the inlet.
fn Search.finish(edit self, missing: Int) {
  var grain = 0
  @extensions.kinds.clear()
  @extensions.kinds.reserve(@usable.kinds.size)
  for cable in @usable.kinds {
    if cable.is_adapter() or @visits[cable.plug] == 0 { continue }
    @extensions.kinds.push(cable)
    grain = grain.gcd(cable.length)
  }

  @extensions.rank_by_thickness()

  // Extensions that all come in steps of 5 m can't add 22 m without adding 25.
  @add_extensions(0, if grain == 0 { missing } else { missing.round_up(grain) })
}

// Whether the chain could become the best, if it takes at least this much to reach the inlet.
fn Search.is_promising(self, way: WayToInlet) -> Bool {
  missing = max(@request.min_length - @chain.length, 0)
  longest = if way.adapters == 0 {
    0
  } else {
    @usable.kinds[@adapters.first() else return false].length
  }

  others = @usable.fewest(0, missing - way.adapters * longest) else return false
  resistance = max(@usable.least_resistance(0, missing), way.resistance)
  @rank_with(missing, way.adapters + others, resistance) is not none
}

// Tries each way to go on from a chain of adapters that ends in `socket`. One that leads away from
// the inlet may still reach other extensions, add length, or get around a thin one.
fn Search.add_adapters(edit self, socket: Size) {
  way = @ways[socket] else return
  if not @is_promising(way) or @steps_left == 0 { return }

  // The same adapters in another order get no further.
  if @chain.cables.size > 2 and not @tried.put(@adapters.map(place => @usable.kinds[place].left)) {
    return
  }

  if not @chain.cables.is_empty() { @steps_left -= 1 }

  @visits[socket] += 1
  if way.adapters == 0 { @finish(max(@request.min_length - @chain.length, 0)) }

  // It takes two adapters to leave the inlet's connector and come back.
  if way.adapters > 0 or @is_promising(WayToInlet { ..way, adapters: 2 }) {
    for place in @next_adapters(socket, way.adapters) {
      cable = @usable.kinds[place]
      @usable.kinds[place].left -= 1
      @push(cable)
      @add_adapters(cable.socket)
      @pop(cable)
      @usable.kinds[place].left += 1
    }
  }

  @visits[socket] -= 1
}

// Lists the adapters that fit a socket. Those to a new connector come first, and then those toward
// the inlet, so that going in circles doesn't use up the steps before there's a chain.
fn Search.next_adapters(self, socket: Size, needed: Int) -> List<Size> {
  var places = List<Size>(), previous: (Size, Int, Int)? = none
  for place in @adapters {
    cable = @usable.kinds[place]
    if cable.plug != socket or cable.left == 0 { continue }
    if previous != (cable.socket, cable.length, cable.resistance) { places.push(place) }
    previous = (cable.socket, cable.length, cable.resistance)
  }

  places.sort_by(place => {
    next = @usable.kinds[place].socket
    (@visits[next] > 0, @ways[next]?.adapters != needed - 1)
  })

  places
}

// Moves each extension to the first place among the adapters where it fits.
fn Chain.put_in_order(edit self, site: Site) {
  adapters = @cables.count(place => site.stock[place].plug != site.stock[place].socket)
  for at in adapters..@cables.size {
    extension = @cables.remove(at)
    plug = site.stock[extension].plug
    place = @cables[..at].find_where(
      other => site.stock[other].plug == plug and site.stock[other].socket != plug
    )
    @cables.insert(place else at, extension)
  }
}

// Lists the kinds of cable that are left and can carry the load, in no order.
fn usable_kinds(site: Site, left: [Int], request: Request) -> List<Usable> {
  var kinds = List<Usable>()
  kinds.reserve(site.stock.size)
  for place, stock in site.stock {
    if left[place] == 0 or stock.plug.is_three_phase != request.to.is_three_phase { continue }
    if site.limits.allowed(stock.rating) < request.load { continue }
    kinds.push(Usable {
      stock: place,
      plug: stock.plug.id,
      socket: stock.socket.id,
      length: stock.length,
      rating: stock.rating,
      resistance: request.resistance.counted_for(stock),
      left: left[place],
    })
  }

  kinds
}

// Returns none if it takes no search to see that there's no chain.
fn Search.new(site: Site, left: [Int], request: Request) -> Search? {
  if request.min_length > request.max_length { return none }
  var kinds = usable_kinds(site, left, request)
  connector_count = site.connector_names.size
  ways = ways_to_inlet(kinds, connector_count, request.to.id)
  if ways[request.from.id] is none { return none }
  kinds.retain(cable => ways[cable.socket] is not none)
  if kinds.sum(cable => cable.length * cable.left) < request.min_length { return none }

  // Of two cables that are alike, the thinner goes first, which saves the other for a heavy load.
  kinds.sort_by(cable => (-cable.length, -cable.resistance, cable.plug, cable.socket, cable.rating))
  var search = Search {
    request,
    max_cables: site.limits.max_cables_per_run else Int.max_value(),
    usable: Pile { kinds },
    ways,
    visits: List.filled(connector_count, 0),
  }

  for place, cable in search.usable.kinds {
    if cable.is_adapter() { search.adapters.push(place) }
  }

  search.usable.rank_by_thickness()
  search
}

// Looks among the chains that have at most this resistance.
fn Search.run_pass(edit self, max_resistance: Int, steps: Int) {
  @max_resistance = max_resistance
  @steps_left = steps
  @tried.clear()
  @add_adapters(@request.from.id)
}

// Returns the cheapest chain that it finds. `left` says how many of each kind may be used.
pub fn find(site: Site, left: [Int], request: Request) -> Chain? {
  var search = try Search(site, left, request)
  wanted = request.resistance.wanted()
  most = request.resistance.most()

  // Chains that are over the wanted resistance wait for a second pass, or they'd use up the steps.
  search.run_pass(min(wanted, most), max_steps)
  if search.best is none and wanted < most { search.run_pass(most, max_steps) }

  var chain = try take search.best
  chain.put_in_order(site)
  chain
}

// Whether it's certain that there's no chain. That `find` has none doesn't show it.
pub fn is_ruled_out(site: Site, left: [Int], request: Request) -> Bool {
  if find(site, left, request) is not none { return false }
  var search = Search(site, left, request) else return true
  search.run_pass(request.resistance.most(), max_steps_to_rule_out)
  search.best is none and search.steps_left > 0
}

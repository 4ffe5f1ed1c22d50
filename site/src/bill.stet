// The score is a bill, for wasted glass and for bends. Prices are in cents.
import ./geometry { Pass }
import ./tube { Stretch, Tube, joint }

pub const cents_per_millimeter = 10
pub const cents_per_bend = 200

// The waste is in millimeters.
pub data Bill { waste: Int, bends: Int }

pub fn Bill.new(stretches: [Stretch]) -> Bill {
  claim result.waste == black_millimeters(stretches) and result.bends == bends_in(stretches)

  waste = stretches.sum(it => if it.layer == :rear { it.line.millimeters() } else { 0 })
  var bends = 0
  for i in 1..stretches.size {
    invariant bends == bends_in(stretches[..min(i, stretches.size)])

    if is_bend(stretches[i - 1], stretches[i]) { bends += 1 }
  }

  Bill { waste, bends }
}

spec fn black_millimeters(stretches: [Stretch]) -> Int {
  stretches.filter(it => it.layer == :rear).sum(it => it.line.millimeters())
}

// A joint is free only if the glass goes straight on, and stays on its layer.
spec fn bends_in(stretches: [Stretch]) -> Int {
  claim 0 <= result <= max(stretches.size - 1, 0)

  if stretches.size < 2 { return 0 }
  (before, last) = (stretches[stretches.size - 2], stretches[stretches.size - 1])
  pass = Pass { before: before.line.from, at: before.line.to, after: last.line.to }
  is_free = before.layer == last.layer and pass.is_straight()
  bends_in(stretches[..stretches.size - 1]) + if is_free { 0 } else { 1 }
}

fn is_bend(first: Stretch, second: Stretch) -> Bool {
  first.layer != second.layer or not joint(first, second).is_straight()
}

pub fn Bill.for_waste(self) -> Int {
  claim result == 10 * @waste  // That's $1 for each centimeter.

  @waste * cents_per_millimeter
}

pub fn Bill.for_bends(self) -> Int {
  claim result == 200 * @bends

  @bends * cents_per_bend
}

pub fn Bill.total(self) -> Int {
  claim result == 10 * @waste + 200 * @bends

  @for_waste() + @for_bends()
}

pub fn price_of(tube: Tube?) -> Int? { tube.map(it => Bill(it.stretches).total()) }

// Nobody can lower a bill by bending more glass, or be paid for a tube.
pub proof fn more_glass_never_costs_less(stretches: [Stretch], count: Size) {
  require count <= stretches.size
  claim 0 <= Bill(stretches[..count]).total() <= Bill(stretches).total()
}

// No jump is free, and no lit glass is charged for.
pub proof fn only_black_glass_is_waste(tube: Tube) {
  spec jumps = tube.stretches.count(it => it.layer == :rear)
  claim Bill(tube.stretches).for_waste() >= 300 * jumps
  claim if jumps == 0 { Bill(tube.stretches).for_waste() == 0 }
}

// How far over the master's price, in percent, a bill may be for three stars and for two.
pub const three_star_margin = 5
pub const two_star_margin = 20

pub type Rating = Int where 1 <= it <= 3

// The master has no price for a sign that it can't finish.
pub fn stars(price: Int, masters_price: Int?) -> Rating {
  claim if masters_price is none { result == 1 }
  claim if masters_price is some(masters) { (result == 3) == (100 * price <= 105 * masters) }
  claim if masters_price is some(masters) and masters >= 0 {
    (result >= 2) == (100 * price <= 120 * masters)
  }

  masters = masters_price else return 1
  if 100 * (price - masters) <= three_star_margin * masters { return 3 }
  if 100 * (price - masters) <= two_star_margin * masters { 2 } else { 1 }
}

pub proof fn thrift_never_costs_a_star(cheaper: Int, dearer: Int, masters_price: Int) {
  claim if cheaper <= dearer {
    stars(cheaper, masters_price) >= stars(dearer, masters_price)
  }

  claim if 0 <= cheaper <= masters_price { stars(cheaper, masters_price) == 3 }
}

pub fn dollars(cents: Int) -> Text { "${cents / 100}.{(cents % 100).zero_pad(2)}" }

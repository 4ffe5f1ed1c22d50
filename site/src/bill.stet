// The score is a bill, for wasted glass and for bends. Prices are in cents.
import ./tube { Stretch, joint }

pub const cents_per_millimeter = 10
pub const cents_per_bend = 200

// The waste is in millimeters.
pub data Bill { waste: Int, bends: Int }

pub fn Bill.new(stretches: [Stretch]) -> Bill {
  waste = stretches.sum(it => if it.layer == :rear { it.line.millimeters() } else { 0 })
  var bends = 0
  for i in 1..stretches.size {
    if is_bend(stretches[i - 1], stretches[i]) { bends += 1 }
  }

  Bill { waste, bends }
}

fn is_bend(first: Stretch, second: Stretch) -> Bool {
  first.layer != second.layer or not joint(first, second).is_straight()
}

pub fn Bill.for_waste(self) -> Int { @waste * cents_per_millimeter }

pub fn Bill.for_bends(self) -> Int { @bends * cents_per_bend }

pub fn Bill.total(self) -> Int { @for_waste() + @for_bends() }

// How far over the master's price, in percent, a bill may be for three stars and for two.
pub const three_star_margin = 5
pub const two_star_margin = 20

pub type Rating = Int where 1 <= it <= 3

pub fn stars(price: Int, par: Int) -> Rating {
  claim (result == 3) == (100 * price <= 105 * par)
  claim if par >= 0 { (result >= 2) == (100 * price <= 120 * par) }

  if 100 * (price - par) <= three_star_margin * par { return 3 }
  if 100 * (price - par) <= two_star_margin * par { 2 } else { 1 }
}

pub proof fn thrift_never_costs_a_star(cheaper: Int, dearer: Int, par: Int) {
  claim if cheaper <= dearer { stars(cheaper, par) >= stars(dearer, par) }
  claim if 0 <= cheaper <= par { stars(cheaper, par) == 3 }
}

pub fn dollars(cents: Int) -> Text { "${cents / 100}.{(cents % 100).zero_pad(2)}" }

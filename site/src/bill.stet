// The score is a bill, for wasted glass and for bends. Prices are in cents.
import ./tube { Stretch, joint }

pub const cents_per_millimeter = 10
pub const cents_per_bend = 200

// The waste is in millimeters.
pub data Bill { waste: Int, bends: Int }

pub fn Bill.new(stretches: [Stretch]) -> Bill {
  waste = stretches.sum(it => if it.layer == :rear { it.line.millimeters() } else { 0 })
  var bends = 0
  for i in 1..stretches.size {
    if is_bend(stretches[i - 1], stretches[i]) { bends += 1 }
  }

  Bill { waste, bends }
}

fn is_bend(first: Stretch, second: Stretch) -> Bool {
  first.layer != second.layer or not joint(first, second).is_straight()
}

pub fn Bill.for_waste(self) -> Int { @waste * cents_per_millimeter }

pub fn Bill.for_bends(self) -> Int { @bends * cents_per_bend }

pub fn Bill.total(self) -> Int { @for_waste() + @for_bends() }

pub fn dollars(cents: Int) -> Text { "${cents / 100}.{(cents % 100).zero_pad(2)}" }

// The figures that the page shows for where the water is.
import ./water { Microliters, Water }

const centiliter = 10_000

// They're all in centiliters.
pub data Tally { from_tap: Int, in_dishes: Int, in_sink: Int, drained: Int, falling: Int }

// If each figure were rounded by itself, they might not add up. So running totals are rounded.
pub fn Tally.new(water: Water) -> Tally {
  claim result.in_dishes + result.in_sink + result.drained + result.falling == result.from_tap
  claim is_fair(result.from_tap, water.from_tap)
  claim is_fair(result.in_dishes, water.in_dishes.sum())
  claim is_fair(result.in_sink, water.in_sink)
  claim is_fair(result.drained, water.drained)
  claim is_fair(result.falling, water.falling.sum(drop => drop.amount))

  in_dishes = water.in_dishes.sum()
  with_sink = in_dishes + water.in_sink
  with_drain = with_sink + water.drained
  Tally {
    from_tap: rounded(water.from_tap),
    in_dishes: rounded(in_dishes),
    in_sink: rounded(with_sink) - rounded(in_dishes),
    drained: rounded(with_drain) - rounded(with_sink),
    falling: rounded(water.from_tap) - rounded(with_drain),
  }
}

// A figure is off by less than its last digit, so an empty place shows as empty.
spec fn is_fair(shown: Int, microliters: Int) -> Bool {
  -10_000 < shown * 10_000 - microliters < 10_000
}

pub fn rounded(amount: Microliters) -> Int { (amount + centiliter / 2) / centiliter }

pub fn in_liters(centiliters: Int) -> Text {
  "{centiliters / 100}.{(centiliters % 100).zero_pad(2)} L"
}

expect in_liters(rounded(12_034_999)) == "12.03 L"
expect in_liters(rounded(995_000)) == "1.00 L"
expect in_liters(0) == "0.00 L"

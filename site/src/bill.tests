import ./samples { traced, whole_plus_sign }

expect Bill([]) == Bill { waste: 0, bends: 0 }
expect [900, 1050, 1051, 1200, 1201].map(price => stars(price, 1000)) == [3, 3, 2, 2, 1]
expect stars(0, none) == 1
expect dollars(0) == "$0.00" and dollars(12340) == "$123.40"

test "going straight on is free, but a change of layer is a bend even in a straight line" {
  expect Bill(traced("20,20 30,20").stretches) == Bill { waste: 0, bends: 0 }
  expect Bill(traced("20,20 ~30,20").stretches) == Bill { waste: 100, bends: 1 }
}

test "doubling back is one bend, even with a change of layer" {
  expect Bill(traced("20,20 ~10,20").stretches) == Bill { waste: 100, bends: 1 }
}

test "a price is shown with two places, and reads back as the same cents" (cents: Size) {
  shown = dollars(cents)
  expect shown[0] == '$' and shown[shown.size - 3] == '.'
  expect shown.replace("$", "").replace(".", "").to_int() == cents
}

test "a whole sign pays for its two jumps, of 12 and 15.6 cm, and its six bends" {
  expect Bill(traced(whole_plus_sign).stretches).total() == 2760 + 1200
}

import ./samples { traced, whole_plus_sign }

expect Bill([]) == Bill { waste: 0, bends: 0 }
expect [900, 1050, 1051, 1200, 1201].map(price => stars(price, 1000)) == [3, 3, 2, 2, 1]
expect dollars(0) == "$0.00" and dollars(12340) == "$123.40"

test "going straight on is free, but a change of layer is a bend even in a straight line" {
  expect Bill(traced("20,20 30,20").stretches) == Bill { waste: 0, bends: 0 }
  expect Bill(traced("20,20 ~30,20").stretches) == Bill { waste: 100, bends: 1 }
}

test "a whole sign pays for its two jumps, of 12 and 15.6 cm, and its six bends" {
  expect Bill(traced(whole_plus_sign).stretches).total() == 2760 + 1200
}

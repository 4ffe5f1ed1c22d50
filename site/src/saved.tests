import ./samples { plus_sign, traced, whole_plus_sign }

test "a saved tube comes back as it was" {
  tube = traced(whole_plus_sign)
  expect Job { stops: stops(tube) }.restore(tube.design) == tube
}

test "a save is cut off where it breaks a rule" {
  lit_twice = [20, 10, 20].map(x => Stop { x, y: 20, is_lit: true })
  expect Job { stops: lit_twice }.restore(plus_sign().design) == traced("20,20")
}

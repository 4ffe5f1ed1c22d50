import ./samples { traced }

test "a bend is rounded in two halves that meet, and a change of layer is left sharp" {
  drawn = pieces(traced("20,20 20,30 ~32,30 32,20"))
  expect drawn.map(it => it.tint) == [some(Tint.pink), some(Tint.pink), none, some(Tint.blue)]
  expect drawn[0].path == "M10.00,20.00 L18.30,20.00 Q19.15,20.00 19.58,20.42"
  expect drawn[1].path == "M19.58,20.42 Q20.00,20.85 20.00,21.70 L20.00,30.00"
  expect drawn[2].path == "M20.00,30.00 L32.00,30.00"
}

import ./master
import ./pictures { Picture }
import ./samples { traced }

test "a bend is rounded in two halves that meet, and a change of layer is left sharp" {
  drawn = pieces(traced("20,20 20,30 ~32,30 32,20"))
  expect drawn.map(it => it.tint) == [some(Tint.pink), some(Tint.pink), none, some(Tint.blue)]
  expect drawn[0].path == "M10.00,20.00 L18.30,20.00 Q19.15,20.00 19.58,20.42"
  expect drawn[1].path == "M19.58,20.42 Q20.00,20.85 20.00,21.70 L20.00,30.00"
  expect drawn[2].path == "M20.00,30.00 L32.00,30.00"
}

// The spots that a path such as "M1.00,2.00 L3.00,4.00" names.
fn spots_in(path: Str) -> List<Spot> {
  path.replace("M", "").replace("L", "").replace("Q", "").words().list().map(word => {
    [x, y] = word.split(',').list().filter_map(it => it.to_float()) else panic("a bad path")
    Spot { x, y }
  })
}

test "each picture's glass is drawn with no gaps, and within 6 mm of every bend" {
  tube = master.finish(Tube(Picture.all[each(0..4)].design())) else panic("no way was found")
  var pen = Spot(tube.design.start)
  for i, piece in pieces(tube) {
    spots = spots_in(piece.path)
    expect spots[0] == pen
    pen = spots[spots.size - 1]

    // A path's numbers are rounded to a tenth of a millimeter.
    expect pen.distance(Spot(tube.stretches[i].line.to)) <= 0.61
  }

  expect pen == Spot(tube.design.end)
}

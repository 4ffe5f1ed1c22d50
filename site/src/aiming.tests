import ./geometry { point }
import ./lettering
import ./moves { reach }
import ./pictures { Picture }
import ./samples { alphabet, traced }

test "a click snaps to a corner, then to an unlit stroke's end, and then to the grid" {
  tube = traced("20,20")
  expect aim(tube, Spot { x: 31.2, y: 19.0 }) == point(32, 20)
  expect aim(tube, Spot { x: 20.4, y: 23.0 }) == point(20, 30)
  expect aim(tube, Spot { x: 32.0, y: 26.0 }) == point(32, 30)
  expect aim(tube, Spot { x: 15.2, y: 19.7 }) == point(15, 20)
  expect aim(tube, Spot { x: -8.0, y: 900.0 }) == point(1, 39)
}

test "a click on the right of the palm's trunk doesn't light the left" {
  tube = reach(Tube(Picture.island.design()), point(32, 19))
  expect aim(tube, Spot { x: 31.75, y: 21.75 }) == point(31, 30)
}

test "between the corners, a click on any stroke from the tip means that stroke" {
  letters = alphabet.bytes.map(it => lettering.write("{Char(it)}"))
  for design in Picture.all.map(it => it.design()) + letters {
    for stroke in design.corners().flat_map(corner => design.strokes_from(corner)) {
      tube = Tube(Design { ..design, start: stroke.from })
      for step in 0..=50 {
        pointer = Spot(stroke.from).toward(Spot(stroke.to), F64(step) / 50.0)
        expect aim(tube, pointer) == (pointer.corner_near(design.strokes) else stroke.to)
      }
    }
  }
}

test "a drag lights a stroke only near its far end, and never a second time" {
  tube = traced("20,20")
  expect dragged_to(tube, Spot { x: 21.0, y: 25.0 }) is none
  expect dragged_to(tube, Spot { x: 21.0, y: 28.0 }) == point(20, 30)
  expect dragged_to(tube, Spot { x: 24.0, y: 30.0 }) is none
  expect dragged_to(tube, Spot { x: 10.0, y: 20.0 }) is none
}

test "dragging along any stroke, either way, lights that stroke and no other" {
  for design in Picture.all.map(it => it.design()) {
    for stroke in design.corners().flat_map(corner => design.strokes_from(corner)) {
      var tube = Tube(Design { ..design, start: stroke.from })
      for step in 0..=50 {
        pointer = Spot(stroke.from).toward(Spot(stroke.to), F64(step) / 50.0)
        if dragged_to(tube, pointer) is some(corner) { tube = reach(tube, corner) }
      }

      expect tube.stretches.map(it => it.line) == [stroke]
    }
  }
}

test "the arrow keys can get to every corner of every picture" {
  for picture in Picture.all {
    design = picture.design()
    var found: List<Point> = [design.start], next = 0
    while next < found.size {
      for direction in Direction.all {
        corner = corner_toward(design, found[next], direction) else continue
        if not found.has(corner) { found.push(corner) }
      }

      next += 1
    }

    expect found.size == design.corners().size
  }
}

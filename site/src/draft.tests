import ./design { draw, points }
import ./samples { sketched, star_path, zed_path }

fn electrodes(draft: Draft) -> List<Point> { Electrode.all.filter_map(it => draft.electrode(it)) }

test "A is leftmost and then lowest, and B is rightmost and then highest" {
  expect electrodes(Draft()) == []
  expect electrodes(Draft(sketched(zed_path))) == points("10,40 40,10")
  expect electrodes(Draft(sketched(star_path))) == points("11,31 69,31")
  expect electrodes(Draft(sketched("20,1 20,79"))) == points("20,79 20,1")
}

test "a placed electrode stays for as long as its corner does, and no longer" {
  var draft = Draft(sketched(zed_path))
  expect draft.place(:a, point(10, 10)) and draft.place(:b, point(40, 40))
  expect not draft.place(:a, point(20, 10))
  for spot in points("5,20 60,20") { draft.draw_to(spot, :pink) }
  expect electrodes(draft) == points("10,10 40,40")

  draft.erase(0)
  expect electrodes(draft) == points("5,20 40,40")
  draft.lift_pen()
  for spot in points("10,10 40,10") { draft.draw_to(spot, :pink) }
  expect electrodes(draft) == points("5,20 40,40")
}

test "the first click draws nothing, and nor does one on the pen or one that's refused" {
  var draft = Draft()
  for spot in points("10,10 10,10") { draft.draw_to(spot, :red) }
  expect draft.draw_to(point(11, 10), :red) fails :too_close(_, _)
  expect draft.drawing.strokes.is_empty() and draft.pen == point(10, 10)
  draft.draw_to(point(20, 10), :red)
  expect draft.drawing.strokes == draw(:red, "10,10 20,10")
}

test "a click goes to the nearest corner within 2.2 cm, or else to a whole centimeter" {
  draft = Draft(sketched("10,10 13,10"))
  expect draft.aim(Spot { x: 11.4, y: 10.0 }) == point(10, 10)
  expect draft.aim(Spot { x: 11.6, y: 10.0 }) == point(13, 10)
  expect draft.aim(Spot { x: 10.0, y: 12.19 }) == point(10, 10)
  expect draft.aim(Spot { x: 10.0, y: 12.21 }) == point(10, 12)
  expect draft.aim(Spot { x: 30.5, y: 30.49 }) == point(31, 30)
  expect draft.aim(Spot { x: 0.2, y: 79.8 }) == point(1, 79)
  expect draft.aim(Spot { x: 300.0, y: -40.0 }) == point(79, 1)
}

test "the eraser takes the nearest stroke that's in reach, and leaves the others bent" {
  var draft = Draft(sketched("10,10 40,21; 25,30 25,16"))
  expect draft.stroke_near(Spot { x: 27.3, y: 28.0 }) is none
  draft.erase(draft.stroke_near(Spot { x: 25.5, y: 18.0 }) else panic("it's out of reach"))
  expect draft.drawing.strokes == draw(:pink, "10,10 25,16 40,21")
}

test "a placed electrode moves with its corner, and any other goes to its usual one" {
  var draft = Draft(sketched(zed_path))
  draft.move_corner(point(10, 40), point(15, 40))
  expect electrodes(draft) == points("10,10 40,10")

  draft.place(:b, point(40, 10))
  draft.move_corner(point(40, 10), point(30, 5))
  expect electrodes(draft) == points("10,10 30,5")

  draft.place(:a, point(30, 5))
  draft.move_corner(point(30, 5), point(31, 5))
  draft.move_corner(point(10, 10), point(5, 10))
  expect electrodes(draft) == points("31,5 31,5")
}

test "a refused move leaves the drawing and its electrodes" {
  var draft = Draft(sketched(zed_path))
  draft.place(:a, point(10, 10))
  before = copy draft
  expect draft.move_corner(point(10, 10), point(30, 60)) fails :in_the_way(_)
  expect draft == before
}

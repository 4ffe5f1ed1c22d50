import ./geometry { line, point }
import ./samples { plus_sign, traced, whole_plus_sign }

test "a sign is finished when every stroke is lit and the tube is at the far electrode" {
  expect traced(whole_plus_sign).is_finished()
  expect not plus_sign().is_finished()
  expect not traced("20,20 30,20").is_finished()

  all_lit = "20,20 20,10 ~30,20 20,20 20,30 ~32,20 32,30"
  expect not traced(all_lit).is_finished()
  expect traced("{all_lit} ~36,16 ~30,20").is_finished()
}

test "only a stroke glows, and only once" {
  expect traced("20,10") fails TubeRefusal.off_the_drawing
  expect traced("20,20 10,20") fails TubeRefusal.already_lit
  expect traced("20,20 ~10,20 20,20") fails TubeRefusal.already_lit
}

test "the tube can come within 1 cm of each edge of the sheet, and no nearer" {
  expect traced("~1,1 ~49,1 ~49,39 ~1,39").stretches.size == 4
  for path in ["~0,5", "~5,0", "~50,5", "~5,40", "~190,190"] {
    expect traced(path) fails TubeRefusal.off_the_sheet
  }
}

test "the rear layer may cross the front, or run along behind it" {
  expect traced("20,20 20,10 ~14,26").stretches.size == 3
  expect traced("20,20 20,10 ~20,20").stretches.size == 3
}

test "the rear layer can't cross, touch or overlap itself" {
  tube = traced("~20,10 20,20")
  obstacle = TubeRefusal.runs_into(line(point(10, 20), point(20, 10)))
  expect tube.refusal(point(10, 10), :rear) == obstacle
  expect tube.refusal(point(15, 15), :rear) == obstacle
  expect traced("~20,10").refusal(point(15, 15), :rear) == obstacle
  expect tube.refusal(point(16, 16), :rear) is none
}

test "at a junction, the tube may turn away from itself but can't cut across" {
  tube = traced("20,20 30,20 ~20,10 20,20")
  across = Pass { before: point(10, 20), at: point(20, 20), after: point(30, 20) }
  expect tube.refusal(point(20, 30), :front) == TubeRefusal.crosses_at(across)
  expect tube.refusal(point(20, 30), :rear) is none

  behind = traced("~20,20 ~30,20 ~20,10 ~20,20")
  expect behind.refusal(point(20, 30), :rear) == TubeRefusal.crosses_at(across)
  expect behind.refusal(point(20, 30), :front) is none
}

test "a hop between two corners is refused if its bends would be too close" {
  tube = traced("20,20 30,20")
  expect tube.refusal(point(32, 20), :rear) == TubeRefusal.too_close(point(32, 20), point(30, 20))
}

test "a bend on bare paper keeps 3 cm from earlier bends, and from corners still to come" {
  tube = traced("~5,5 ~20,10 20,20")
  expect tube.refusal(point(7, 7), :rear) == TubeRefusal.too_close(point(7, 7), point(5, 5))
  expect tube.refusal(point(8, 7), :rear) is none
  expect tube.refusal(point(18, 28), :rear) == TubeRefusal.too_close(point(18, 28), point(20, 30))
  expect tube.refusal(point(17, 30), :rear) is none
}

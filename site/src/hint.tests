import ./lettering
import ./samples { plus_sign, traced, whole_plus_sign }

// The master would never choose this way round.
const wasteful = "~5,5 ~5,20 ~10,20 {whole_plus_sign}"

test "a hint keeps to a known route, for as long as the player does" {
  route = traced(wasteful)
  expect hint_for(traced("~5,5"), [none, route]) == Hint { next: traced("~5,5 ~5,20"), route }

  strayed = traced("~5,35")
  expect hint_for(strayed, [route])?.next.cut_to(1) == strayed
}

test "a route that's left over from another sign isn't used" {
  fresh = Tube(lettering.write("N"))
  expect hint_for(fresh, [traced(whole_plus_sign)])?.next.cut_to(0) == fresh
}

test "a finished sign gets no hint" { expect hint_for(traced(whole_plus_sign), []) is none }

import ./samples { plus_sign, traced, whole_plus_sign }

test "a saved tube comes back as it was" {
  tube = traced(whole_plus_sign)
  expect restore(stops(tube), tube.design) == tube
}

test "a save is cut off where it breaks a rule" {
  lit_twice = [20, 10, 20].map(x => Stop { x, y: 20, is_lit: true })
  expect restore(lit_twice, plus_sign().design) == traced("20,20")
}

// These are mirror images, of the same price.
const by_the_top = "~5,15 ~5,20 ~10,20 {whole_plus_sign}"
const by_the_bottom = "~5,25 ~5,20 ~10,20 {whole_plus_sign}"

fn best_of(job: Job) -> Score? { job.score(plus_sign().design, 4000) }

test "the cheapest finished tube is kept, and the earlier one in a tie" {
  var job = Job {}
  job.note(traced("20,20 30,20"))
  expect best_of(job) is none

  for path in [by_the_top, by_the_bottom, "20,20"] { job.note(traced(path)) }
  expect best_of(job) == Score { price: 6270, stars: 1, tube: traced(by_the_top) }

  for path in [whole_plus_sign, by_the_top] { job.note(traced(path)) }
  expect best_of(job) == Score { price: 3960, stars: 3, tube: traced(whole_plus_sign) }
  expect job.score(plus_sign().design, none)?.stars == 1
}

test "a best tube that breaks a rule or isn't finished is ignored, and any finish replaces it" {
  whole = stops(traced(whole_plus_sign))
  lit_twice = whole + [Stop { x: 20, y: 20, is_lit: true }]
  var job = Job { best_stops: each(List<Stop>(), whole[..6].list(), whole[1..].list(), lit_twice) }
  expect best_of(job) is none
  expect best_of(Job { ..job, bare: BareScore { price: 900, stars: 2 } })?.price == 900

  job.note(traced(by_the_top))
  expect best_of(job)?.tube == traced(by_the_top)
}

test "a bare price stays until a finish at that price or less, and never outranks a tube" {
  tube = traced(whole_plus_sign)
  price = each(3959, 3960, 3961)
  var job = Job { bare: BareScore { price, stars: 2 } }
  job.note(tube)
  kept = Score { price: 3960, stars: 3, tube }
  expect best_of(job) == if price == 3959 { Score { price, stars: 2, tube: none } } else { kept }
  expect best_of(Job { bare: BareScore { price: 0, stars: 1 }, best_stops: stops(tube) }) == kept
}

import random
import ./lettering
import ./moves
import ./pictures { Picture }
import ./samples { alphabet, traced }

fn bill_for(word: Str) -> Bill? {
  finish(Tube(lettering.write(word))).map(it => Bill(it.stretches))
}

// An N is one line from A to B. An L starts at its elbow, so it has to go up and double back.
expect bill_for("N") == Bill { waste: 0, bends: 2 }
expect bill_for("L") == Bill { waste: 160, bends: 2 }

test "every picture can be finished" {
  expect finish(Tube(Picture.all[each(0..4)].design())) is not none
}

// The stars depend on these prices, so a weaker search mustn't raise them.
table most_cents(picture: Picture) -> Int {
  :heart    => 10170
  :cocktail => 15540
  :flamingo => 19170
  :island   => 25880
}

test "the master's prices don't creep up" {
  for picture in Picture.all {
    finished = finish(Tube(picture.design())) else panic("no way was found")
    expect Bill(finished.stretches).total() <= most_cents(picture)
  }

  expect bill_for("OPEN LATE") is some(bill) and bill.total() <= 18790
}

test "every letter can be finished, alone, doubled and above itself" {
  letter = Char(alphabet[each(0..36)])
  expect bill_for("{letter}") is not none
  expect bill_for("{letter}{letter} {letter}") is not none
}

test "after any first click on a corner that isn't refused, the sign can be finished" {
  set_time_limit(120s)
  words = ["HI", "HOTEL", "BAR", "EAT"].map(it => lettering.write(it))
  design = (words + Picture.all.map(it => it.design()))[each(0..8)]
  for corner in design.corners() {
    start = moves.reach(Tube(design), corner) catch _ { continue }
    expect finish(start) is not none
  }
}

test "a hop that's too short gets a detour" {
  tube = traced("20,20 20,10 ~30,20 20,20 20,30 ~32,30 32,20")
  finished = finish(tube) else panic("no way was found")
  expect finished.stretches.size == 9 and finished.stretches[..7] == tube.stretches
}

test "the master gives up inside a spiral, where one bend isn't enough to get out" {
  expect finish(traced("~2,20 ~2,2 ~16,2 ~16,14 ~5,14 ~5,5 ~12,5 ~12,10 ~9,10")) is none
}

// A player who lights what's at hand, and otherwise jumps to any stroke that's left.
fn careless(picture: Picture, seed: Int, turns: Int) -> Tube {
  var tube = Tube(picture.design()), rng = random.new(seed)
  for _ in 0..turns {
    unlit = tube.unlit().map(it => it.line.from)
    target = rng.choice(moves.next_corners(tube)) else rng.choice(unlit) else break
    tube = moves.reach(tube, target) catch _ { continue }
  }

  tube
}

test "a careless start is nearly always finished, and is never changed" {
  set_time_limit(120s)
  var given_up = 0
  for seed in 0..40 {
    start = careless(Picture.all[seed % 4], seed, turns: seed + 5)
    finished = finish(start) else {
      given_up += 1
      continue
    }

    expect finished.stretches[..start.stretches.size] == start.stretches
  }

  expect given_up <= 4
}

test "signs of random letters can be finished" {
  var rng = random.new(each(0..20)), text = ""
  for i in 0..14 {
    text.push(if i == 8 { ' ' } else { alphabet[rng.below(36)] })
  }

  expect bill_for(text) is not none
}

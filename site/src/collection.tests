import ./geometry { point }
import ./samples { drawn_sign, forged, sketched, zed_path }

// Signs of the same `length` are the same sign.
fn bar(length: Int, name: Str) -> Entry { Entry(drawn_sign("10,10 {10 + length},10", name)) }

fn names(collection: Collection) -> Text { collection.entries.map(it => it.sign.name).join(" ") }

test "a sign takes the place of the same sign or the one it replaces, or else goes last" {
  var signs = Collection {}
  for entry in [bar(5, "a"), bar(6, "b"), bar(7, "b"), bar(8, "d"), bar(5, "A")] {
    signs.put(entry)
  }

  expect names(signs) == "A b b d"
  signs.put(bar(9, "e"), replacing: bar(6, "b").id)
  expect names(signs) == "A e b d"
  signs.put(bar(6, "f"), replacing: bar(6, "b").id)
  expect names(signs) == "A e b d f"
  signs.put(bar(8, "D"), replacing: bar(5, "A").id)
  expect names(signs) == "D e b f"
}

test "a damaged sign in a save is left out, and the rest are kept" {
  (first, last) = (link.write(bar(5, "a").sign), link.write(bar(6, "b").sign))
  crowded = forged("10,10 12,10", "10,10 12,10")
  damaged = each("7", "null", `{}`, json.quote(first[..9]), json.quote(crowded), json.quote(first))
  saved = read_signs(`{"codes":[` + "{json.quote(first)},{damaged},{json.quote(last)}" + "]}")
  expect saved.map(it => names(it.restore())) == "a b"
}

test "a sheet is a copy of a sign whichever way it was drawn, and wherever an electrode is anyway" {
  shelf = [bar(5, "a"), Entry(drawn_sign(zed_path, "Zed"))]
  var sheet = Draft(sketched("40,40 10,40 40,10 10,10"))
  sheet.place(:a, point(10, 40))
  expect not is_only_copy(sheet, shelf) and is_only_copy(sheet, shelf[..1])
  expect not is_only_copy(Draft(), [])

  // These have the same electrodes, and a stroke fewer or a stroke more.
  for path in ["10,10 40,10 10,40", "{zed_path} 30,50"] {
    expect is_only_copy(Draft(sketched(path)), shelf)
  }
}

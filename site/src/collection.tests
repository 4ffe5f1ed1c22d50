import ./samples { drawn_sign, forged }

// Signs of the same `length` are the same sign.
fn bar(length: Int, name: Str) -> Entry { Entry(drawn_sign("10,10 {10 + length},10", name)) }

fn names(collection: Collection) -> Text { collection.entries.map(it => it.sign.name).join(" ") }

test "a sign takes the place of the same sign or the one it replaces, or else goes last" {
  var signs = Collection {}
  for entry in [bar(5, "a"), bar(6, "b"), bar(7, "b"), bar(8, "d"), bar(5, "A")] {
    signs.put(entry)
  }

  expect names(signs) == "A b b d"
  signs.put(bar(9, "e"), replacing: bar(6, "b").id)
  expect names(signs) == "A e b d"
  signs.put(bar(6, "f"), replacing: bar(6, "b").id)
  expect names(signs) == "A e b d f"
  signs.put(bar(8, "D"), replacing: bar(5, "A").id)
  expect names(signs) == "D e b f"
}

test "a damaged sign in a save is left out, and the rest are kept" {
  (first, last) = (link.write(bar(5, "a").sign), link.write(bar(6, "b").sign))
  crowded = forged("10,10 12,10", "10,10 12,10")
  damaged = each("7", "null", `{}`, json.quote(first[..9]), json.quote(crowded), json.quote(first))
  saved = read_signs(`{"codes":[` + "{json.quote(first)},{damaged},{json.quote(last)}" + "]}")
  expect saved.map(it => names(it.restore())) == "a b"
}

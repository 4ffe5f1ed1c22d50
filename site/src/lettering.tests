import ./samples { alphabet, expect_traceable }

expect tidy("  open   Late ") == "OPEN LATE"
expect write("  ") fails Unwritable.blank
expect write("a b c") fails Unwritable.too_many_words
expect write("flamingos") fails Unwritable.word_too_long
expect write("café") fails Unwritable.no_pattern('é')

test "every letter can be traced, alone and on a sign that's full of it" {
  for letter in alphabet.chars {
    word = "{letter}".repeat(8)
    expect_traceable(write("{letter}"))
    expect_traceable(write("{word} {word}"))
  }
}

test "a second word is centered under the first" {
  sign = write("LL L")
  expect (sign.width, sign.height) == (32, 50)
  expected = draw(:pink, "6,6 6,22 14,22; 18,6 18,22 26,22; 12,28 12,44 20,44")
  expect sign.strokes.map(it => it.line) == expected.map(it => it.line)
  expect (sign.start, sign.end) == (point(6, 22), point(20, 44))
}

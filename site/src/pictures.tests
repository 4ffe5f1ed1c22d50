import ./samples { expect_traceable }

test "each picture fits its sheet, and has no stroke that the rules forbid" {
  for picture in Picture.all { expect_traceable(picture.design()) }
}

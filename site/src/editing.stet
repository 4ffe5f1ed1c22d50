// The ways between the sheet and the shelf. Play it makes a sign of the drawing, and Edit puts a
// sign back on the sheet.
import router
import widgets/dialog
import ./collection { Entry }
import ./drawn { Drawn }
import ./easel
import ./my_signs
import ./sign

// Opens the drawing as a sign, or else says why it can't be one.
pub fn play() {
  {
    drawn = Drawn.from_sheet(easel.sheet)
    _ = sign.of_drawn(drawn)
    my_signs.keep(drawn, replacing: easel.sheet.editing)
    easel.end_edit()
    router.push(sign.address_of(drawn))
  } catch reason {
    easel.mark_unplayable(reason)
  }
}

pub action edit_if_sure(entry: Entry) {
  skip if running

  if collection.is_only_copy(easel.sheet, my_signs.shown) {
    is_sure = await dialog.confirm(
      "Replace your drawing?",
      detail: "The one on the sheet isn't on your shelf, and “{entry.sign.name}” will take its place.",
      accept: "Replace",
      is_destructive: true,
    )
    if not is_sure { return }
  }

  edit_sign(entry)
}

fn edit_sign(entry: Entry) {
  var next = entry.sign.to_sheet()
  next.begin_edit(entry.id)
  easel.start_from(next)

  // On a phone, the sign's Edit button is below the sheet.
  if easel.is_open { Window.scroll_into_view("sheet") } else { router.push("/?sheet") }
}

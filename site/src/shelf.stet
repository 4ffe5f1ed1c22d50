// The pictures to choose from, and the form for words of your own.
import icons { Icon }
import router
import widgets/dialog
import ./bench
import ./collection { Entry }
import ./design { Design }
import ./easel
import ./editing
import ./lettering
import ./my_signs
import ./pattern { Segment }
import ./pictures { Picture }
import ./sign
import ./stars { Stars }

pub view Shelf() {
  <nav aria-label="Signs" tabindex="-1">
    <div class="choices">
      if bench.link_problem is some(reason) {
        <p class="alert danger" role="alert">
          "That link's sign can't be opened. {reason.explanation()}"
        </p>
      }
      for picture in Picture.all {
        <a
          href="/?sign={picture.name}"
          aria-current={if bench.chosen.key == picture.title and not easel.is_open { "page" }}
        >
          <Thumbnail design={picture.design()}/>
          <span class="name">{picture.title}</span>
          <Stars rating={bench.stars_for(picture)}/>
        </a>
      }
      <WordForm/>
      <a class="draw" href="/?sheet" aria-current={if easel.is_open { "page" }}>
        <Icon name={icons.pencil}/>"Draw your own"
      </a>
    </div>
    if not my_signs.shown.is_empty() {
      <section aria-label="My signs" tabindex="-1">
        <h2>"My signs"</h2>
        <ul>
          for entry in my_signs.shown { <MySign entry={entry}/> }
        </ul>
      </section>
    }
  </nav>
}

view MySign(entry: Entry) {
  live design = entry.sign.design()
  live masters_price = my_signs.masters_price_of(entry)

  // With this by itself, a move on one sign doesn't have every other's best tube bent again.
  live job = bench.job_for(entry.id)
  live rating = @job.score(@design, @masters_price)?.stars

  <li>
    <a href={sign.address_of(entry.sign)} aria-current={if bench.chosen.key == entry.id { "page" }}>
      <Thumbnail design={@design} is_fitted={true}/>
      <span class="name">{entry.sign.name}</span>
      if @masters_price is not none { <Stars rating={@rating}/> }
    </a>
    <div class="actions">
      <button
        class="ghost small"
        aria-label="Edit {entry.sign.name}"
        on.click={editing.edit_if_sure(entry)}
      >
        "Edit"
      </button>
      <button
        class="ghost small"
        aria-label="Delete {entry.sign.name}"
        on.click={delete_if_sure(entry)}
      >
        "Delete"
      </button>
    </div>
  </li>
}

action delete_if_sure(entry: Entry) {
  skip if running

  is_sure = await dialog.confirm(
    "Delete “{entry.sign.name}”?",
    detail: "Its tubes and stars will be forgotten too.",
    accept: "Delete",
    is_destructive: true,
  )
  if is_sure { my_signs.delete(entry.id) }
}

// A picture fills its sheet, but a drawing may be anywhere on its own, and has to be fitted.
view Thumbnail(design: Design, is_fitted: Bool = false) {
  <svg
    viewBox={if is_fitted { square_around(design) } else { "0 0 {design.width} {design.height}" }}
    aria-hidden="true"
  >
    for i, stroke in design.strokes key i {
      <Segment along={stroke.line} stroke={stroke.tint.color}/>
    }
  </svg>
}

// A viewBox with the strokes in its middle, and a little room for their thickness.
fn square_around(design: Design) -> Text {
  var left = design.width, top = design.height, right = 0, bottom = 0
  for corner in design.corners() {
    (left, right) = (min(left, corner.x), max(right, corner.x))
    (top, bottom) = (min(top, corner.y), max(bottom, corner.y))
  }

  side = 1.1 * F64(max(right - left, bottom - top))
  [(F64(left + right) - side) / 2.0, (F64(top + bottom) - side) / 2.0, side, side]
    .map(it => it.to_fixed(2))
    .join(" ")
}

view WordForm() {
  var typed = router.query("words") else ""
  var problem = ""
  live in_address = router.query("words")

  // Words in the address that can't be made get the same answer as typed ones.
  task explain_address {
    restart on @in_address

    @problem = ""
    words = @in_address else return
    _ = lettering.write(words) catch reason {
      @typed = words
      @problem = reason.explanation()
      return
    }
  }

  fn draw_words() {
    _ = lettering.write(@typed) catch reason {
      @problem = reason.explanation()
      return
    }

    router.push("/?words={lettering.tidy(@typed)}")
  }

  <form on.submit={draw_words()}>
    <label>
      "Your own words"
      <input
        value={edit @typed}
        placeholder="OPEN LATE"
        autocomplete="off"
        aria-invalid={not @problem.is_empty()}
        on.input={@problem = ""}
      />
    </label>
    <button>"Draw it"</button>
    if not @problem.is_empty() { <small class="danger" role="alert">{@problem}</small> }
  </form>
}

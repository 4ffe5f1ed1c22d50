// The pictures to choose from, and the form for words of your own.
import icons { Icon }
import router
import ./bench
import ./design { Design }
import ./easel
import ./lettering
import ./pattern { Segment }
import ./pictures { Picture }
import ./stars { Stars }

pub view Shelf() {
  <nav aria-label="Signs">
    if bench.link_problem is some(reason) {
      <p class="alert danger" role="alert">"That link's sign can't be opened. {reason.explanation()}"</p>
    }
    for picture in Picture.all {
      <a
        href="/?sign={picture.name}"
        aria-current={if bench.chosen.key == picture.title and not easel.is_open { "page" }}
      >
        <Thumbnail design={picture.design()}/>
        <span class="name">{picture.title}</span>
        <Stars rating={bench.stars_for(picture)}/>
      </a>
    }
    <WordForm/>
    <a class="draw" href="/?sheet" aria-current={if easel.is_open { "page" }}>
      <Icon name={icons.pencil}/>"Draw your own"
    </a>
  </nav>
}

view Thumbnail(design: Design) {
  <svg viewBox="0 0 {design.width} {design.height}" aria-hidden="true">
    for i, stroke in design.strokes key i {
      <Segment along={stroke.line} stroke={stroke.tint.color}/>
    }
  </svg>
}

view WordForm() {
  var typed = router.query("words") else ""
  var problem = ""
  live in_address = router.query("words")

  // Words in the address that can't be made get the same answer as typed ones.
  task explain_address {
    restart on @in_address

    @problem = ""
    words = @in_address else return
    _ = lettering.write(words) catch reason {
      @typed = words
      @problem = reason.explanation()
      return
    }
  }

  fn draw_words() {
    _ = lettering.write(@typed) catch reason {
      @problem = reason.explanation()
      return
    }

    router.push("/?words={lettering.tidy(@typed)}")
  }

  <form on.submit={draw_words()}>
    <label>
      "Your own words"
      <input
        value={edit @typed}
        placeholder="OPEN LATE"
        autocomplete="off"
        aria-invalid={not @problem.is_empty()}
        on.input={@problem = ""}
      />
    </label>
    <button>"Draw it"</button>
    if not @problem.is_empty() { <small class="danger" role="alert">{@problem}</small> }
  </form>
}

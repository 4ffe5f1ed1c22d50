// Which sign is being made. The page's address says, so that a link leads to the same one.
import ./design { Design }
import ./drawn { Drawn, Unplayable }
import ./lettering
import ./link
import ./master
import ./pictures { Picture }
import ./tube { Tube }

// Its progress is saved under `key`. The master has no tube for a sign that it can't finish.
pub type Sign {
  pub readonly title: Text,
  pub readonly key: Text,
  pub readonly design: Design,
  pub readonly masters_tube: Tube?,
  pub readonly drawn: Drawn? = none,
}
  // A drawn sign is played just as it was drawn, and can be finished.
  claim if @drawn is some(it) {
    @design.strokes == it.drawing.strokes
      and (@design.start, @design.end) == (it.start, it.end)
      and @masters_tube is some(tube)
      and tube.design == Frozen.of(@design)
      and tube.is_finished()
  }

fn titled(title: Str, design: Design) -> Sign {
  Sign { title, key: title, design, masters_tube: master.finish(Tube(design)) }
}

pub fn of_picture(picture: Picture) -> Sign { titled(picture.title, picture.design()) }

// The quotes keep the title apart from a picture's, even for the word "flamingo".
pub fn of_words(typed: Str) -> Sign { titled("“{lettering.tidy(typed)}”", lettering.write(typed)) }

pub fn of_drawn(drawn: Drawn) -> Sign {
  claim if succeeds { result.drawn == drawn and result.title == drawn.name }

  design = drawn.design()
  masters_tube = master.finish(Tube(design)) else fail Unplayable.master_stumped
  Sign { title: drawn.name, key: link.key(drawn), design, masters_tube, drawn }
}

// An address that names nothing that can be made gets the flamingo. If it holds the `code` of a
// drawn sign that can't be opened, the reason comes too.
pub fn from_address(picture: Str, words: Str, code: Str?) -> (Sign, Unplayable?) {
  if code is some(text) {
    return (of_drawn(link.read(text)), none) catch reason { (of_picture(:flamingo), reason) }
  }

  (of_words(words) catch _ { of_picture(Picture.from_name(picture) else :flamingo) }, none)
}

pub fn address_of(drawn: Drawn) -> Href { "/?drawn={link.write(drawn)}" }

// Which sign is being made. The page's address says, so that a link leads to the same one.
import ./design { Design }
import ./lettering
import ./pictures { Picture }

pub data Sign { title: Text, design: Design }

pub fn of_picture(picture: Picture) -> Sign {
  Sign { title: picture.title, design: picture.design() }
}

// The quotes keep the title apart from a picture's, even for the word "flamingo".
pub fn of_words(typed: Str) -> Sign {
  Sign { title: "“{lettering.tidy(typed)}”", design: lettering.write(typed) }
}

// An address that names nothing that can be made gets the flamingo.
pub fn from_address(picture: Str, words: Str) -> Sign {
  of_words(words) catch _ { of_picture(Picture.from_name(picture) else :flamingo) }
}

import ./bill { Rating }

// A sign that hasn't been finished has no rating.
pub view Stars(rating: Rating?, ...span) {
  count: Int = rating else 0

  <span role="img" aria-label="{count} of 3 stars" ...>
    for star in 1..=3 { <span class="star" class.earned={star <= count}>"★"</span> }
  </span>
}

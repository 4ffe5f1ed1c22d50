pub view Stars(count: Int, ...span) {
  <span role="img" aria-label="{count} of 3 stars" ...>
    for star in 1..=3 { <span class="star" class.earned={star <= count}>"★"</span> }
  </span>
}

// A story's stars, as a win, the album and the list of houses show them.

pub view Stars(count: Int) {
  <span class="stars" role="img" aria-label="{count} of 3 stars">
    for star in 0..3 {
      if star < count { <span class="earned">"★"</span> } else { <span>"☆"</span> }
    }
  </span>
}

// Grandmother's hint, beside her picture.
import browser
import ./advice { Advice }
import ./play
import ./retry { Retry }
import ./scenery { Grandmother }
import ./words { headline }

// The page only scrolls if her words would be out of sight, and then it shows her picture too.
pub action ask() {
  restart if running

  top = window.scroll_y
  play.ask_grandmother()
  await next_draw()
  words = document.query_selector(".hint p") else return

  // Cutting a year short may have moved the focus, and the page with it.
  window.scroll_to(window.scroll_x, top)
  words.scroll_into_view(block: :nearest)
  if window.scroll_y != top { words.parent_element?.scroll_into_view(block: :nearest) }
}

pub view Hint(advice: Advice) {
  <div class="hint">
    <svg viewBox="-43 -51 86 102" aria-hidden="true"><Grandmother/></svg>
    match advice {
      :suggest(entry, purchases) => <p>
        "Try this, dear. {headline(play.family, entry)} "
        if purchases > play.chapter.par {
          "The best you can do now is "
        } else {
          "You can finish with "
        }
        "{purchases.with_noun("coat", "coats")} bought."
      </p>
      :go_back(turn) => <p>
        "There’s no way through from here, dear. "
        <Retry turn={turn} class="link"/>
      </p>
    }
  </div>
}

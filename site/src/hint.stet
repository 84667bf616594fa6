// Grandmother's hint, beside her picture.
import ./advice { Advice }
import ./house { Grandmother }
import ./play
import ./words { headline }

pub view Hint(advice: Advice) {
  <div class="hint">
    <svg viewBox="-43 -51 86 102" aria-hidden="true"><Grandmother/></svg>
    match advice {
      :suggest(entry, purchases) => <p>
        "Try this, dear. {headline(play.family, entry)} "
        if purchases > play.chapter.par {
          "The best you can do now is "
        } else {
          "You can finish with "
        }
        "{purchases.with_noun("coat", "coats")} bought."
      </p>
      :go_back(turn) => <p>
        "There’s no way through from here, dear. "
        <button class="link" on.click={play.go_back_to(turn)}>
          "Try {play.family.first_year + turn} again"
        </button>
      </p>
    }
  </div>
}

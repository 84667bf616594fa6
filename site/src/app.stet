import icons { Icon }
import ./arrows { arrows_of }
import ./cards { Cards }
import ./ending { StoryEnd }
import ./planner { Planner }
import ./play
import ./portrait { Portrait }
import ./wardrobe { youngest }

view Page() {
  <div class="page">
    <TopBar/>
    <main>
      <div class="stage">
        <div class="picture"><Picture/></div>
        <div class="charts"><Cards family={play.family} scene={play.scene}/></div>
      </div>
      <div class="side">
        <Goal/>
        <section class="sheet" aria-label="Your move" tabindex="-1">
          if play.game.ending is some(ending) { <StoryEnd ending={ending}/> } else { <Planner/> }
        </section>
      </div>
    </main>
  </div>
}

view Picture() {
  live arrows = if play.forecast is :ready(entry) { arrows_of(play.family, entry) } else { [] }

  <Portrait
    chapter={play.chapter}
    scene={play.scene}
    draft={play.draft}
    arrows={@arrows}
    on.cousin={play.choose_cousin(value)}
    on.coat={play.choose_coat(value)}
  />
}

view TopBar() {
  live is_unplayed = play.story.entries.is_empty()

  <header>
    <h1>"Hand Me Down Coats"</h1>
    <div class="tools">
      <button class="ghost" aria-label="Undo" disabled={@is_unplayed} on.click={play.undo()}>
        <Icon name={icons.undo_2}/><span class="wide-only">"Undo"</span>
      </button>
      <button
        class="ghost"
        aria-label="Start over"
        disabled={@is_unplayed}
        on.click={play.go_back_to(0)}
      >
        <Icon name={icons.rotate_ccw}/><span class="wide-only">"Start over"</span>
      </button>
    </div>
  </header>
}

view Goal() {
  live family = play.family

  <section class="goal">
    <div class="title">
      <h2>{play.chapter.title}</h2>
      <span class="purse" class.over={play.game.purchases > play.chapter.par}>
        "Bought {play.game.purchases} · par {play.chapter.par}"
      </span>
    </div>
    <p class="aim">
      "Keep everyone warm, and get Grandmother’s " <b>"red coat"</b>
      " onto {@family.name_of(youngest)} by {@family.first_year + @family.years() - 1}."
    </p>
    if play.story.entries.is_empty() { <p class="blurb">{play.chapter.blurb}</p> }
  </section>
}

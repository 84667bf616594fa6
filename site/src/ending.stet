// The panel that takes the planner's place when a story is over.
import ./advice { last_chance }
import ./game { Ending, cold_cousins }
import ./play
import ./retry { Retry }
import ./stars { Stars }
import ./streets { Street }
import ./visits { next_house }
import ./wardrobe { youngest }
import ./words { names }

pub view StoryEnd(ending: Ending) {
  live year = play.family.year_of(play.game.turn)
  live last = play.family.name_of(youngest)

  <div class="ending" role="status">
    match ending {
      :won => <Victory/>
      :someone_cold => {
        cold = cold_cousins(play.family.children_in(play.game.turn), play.game.wardrobe)
        <Setback title="A cold winter">
          "{names(play.family, cold)} shivered all through {@year}."
        </Setback>
      }
      :out_of_years => <Setback title="Out of winters">
        "Everyone kept warm, but {@year} was the last chance to get the red coat onto {@last}."
      </Setback>
    }
  </div>
}

view Victory() {
  live purchases = play.game.purchases

  <h2>"{play.family.name_of(youngest)} has the red coat!"</h2>
  <Stars count={play.chapter.challenge().stars_for(@purchases)}/>
  <p>
    "Nobody was ever cold, and you bought {@purchases.with_noun("coat", "coats")}. "
    if @purchases <= play.chapter.par {
      "It can’t be done with fewer."
    } else {
      "It can be done with {play.chapter.par}."
    }
  </p>
  if play.chapter.address is some(address) {
    <NextHouse street={address.street}/>
  } else if play.next_chapter is some(next) {
    <p class="muted">"When it’s outgrown, Grandmother will let the seams out again."</p>
    <button class="primary" autofocus on.click={play.open(next)}>
      "Pass it on to {next.title_in_sentence()}"
    </button>
  } else {
    <p>"That’s the last page of the album, and the coat is still going."</p>
  }
  <button on.click={play.go_back_to(0)}>"Play it again"</button>
}

view NextHouse(street: Street) {
  if next_house(play.saved.progress, street) is some(next) {
    <button class="primary" autofocus on.click={play.visit(next)}>
      "Next house: {next.label()}"
    </button>
  } else {
    <p>"Every house on {street.label} has had its turn with the red coat."</p>
  }
}

view Setback(title: Str, children: view()) {
  live chance = last_chance(play.family, play.story)

  <h2>{title}</h2>
  <p>children()</p>

  turn = @chance else panic("every chapter can be won from its first year")

  <Retry turn={turn} class="primary" autofocus/>
}

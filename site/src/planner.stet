// The panel in which a move is chosen, looked over and made.
import icons { Icon }
import widgets/tabs
import ./choices { AtticChoices, PatchChoices, ShopChoices }
import ./coat_art { CoatIcon }
import ./draft { Kind }
import ./game { cold_cousins }
import ./play
import ./story { Entry }
import ./words { Line, lines_of, names, outlook }

pub view Planner() {
  live year = play.family.year_of(play.game.turn)
  live cold = cold_cousins(play.family.children_in(play.game.turn), play.game.wardrobe)

  <header>
    <h2>"Autumn {@year}"</h2>
    <small>"Year {play.game.turn + 1} of {play.family.years()}"</small>
  </header>
  <p class="need" class.chilly={not @cold.is_empty()}>
    if @cold.is_empty() {
      "Everyone is set for the winter, so plan ahead."
    } else {
      "{names(play.family, @cold)} will be cold unless you help."
    }
  </p>
  <tabs.Tabs
    id="kinds"
    aria-label="This year’s move"
    items={Kind.all}
    selected={play.draft.kind}
    on.select={play.choose_kind(value)}
  >
    view label(kind) { <Icon name={icon_for(kind)}/> {kind.label} }
  </tabs.Tabs>
  <tabs.Panel id="kinds">
    match play.draft.kind {
      :buy => <ShopChoices/>
      :patch => <PatchChoices/>
      :attic => <AtticChoices/>
    }
  </tabs.Panel>
  <div class="forecast" aria-live="polite">
    match play.forecast {
      :unfinished => <p class="prompt">{play.draft.kind.prompt}</p>
      :refused(reason) => <p class="refusal">{reason}</p>
      :ready(entry) => <Lines lines={lines_of(play.family, entry)}/>
    }
  </div>
  <div class="decision" class.ready={play.forecast is :ready(_)}>
    <div aria-live="polite">
      if play.forecast is :ready(entry) { <Outlook entry={entry}/> }
    </div>
    <button
      class="go primary"
      disabled={play.forecast is not :ready(_)}
      on.click={play.make_move()}
    >
      "{play.draft.kind.verb}, and let winter come"
    </button>
  </div>
}

fn icon_for(kind: Kind) -> icons.Drawing {
  match kind {
    :buy => icons.shopping_bag
    :patch => icons.scissors
    :attic => icons.archive
  }
}

view Outlook(entry: Entry) {
  is_bad = entry.after.ending is some(ending) and ending != :won

  <p class="outlook" class.bad={is_bad}>{outlook(play.family, entry)}</p>
}

// Takes the planner's place while a year is acted out, and tells it as it goes.
pub view Telling(showing: play.Showing) {
  live year = play.family.year_of(showing.entry.before.turn)

  <header>
    <h2>
      if showing.frame.is_winter { "Winter {@year}" } else { "Autumn {@year}" }
    </h2>
    <button class="small" autofocus on.click={play.skip_ahead()}>
      <Icon name={icons.fast_forward}/>"Skip ahead"
    </button>
  </header>
  <Lines lines={lines_of(play.family, showing.entry)[..showing.frame.lines]}/>
}

view Lines(lines: List<Line>) {
  <ol class="lines">
    for i, line in lines key i {
      <li>
        <CoatIcon coat={line.coat}/>
        <div>
          <span class="line">{line.text}</span>
          if not line.aside.is_empty() { <small class="aside">{line.aside}</small> }
        </div>
      </li>
    }
  </ol>
}

import icons { Icon }
import widgets/shortcuts
import ./album { Album }
import ./arrows { arrows_of }
import ./cards { Cards }
import ./commands { Shortcut, commands_for }
import ./diary { Diary }
import ./ending { StoryEnd }
import ./game { Ending }
import ./help { Help }
import ./hint { Hint }
import ./links { BrowserCopier, Copier, Doorplate, LinkFollower }
import ./notice { Notice, SaveWarning }
import ./planner { Planner, Telling }
import ./play
import ./portrait { Portrait }
import ./wardrobe { youngest }
import ./weather { Weather }

with Copier = BrowserCopier {}

var is_album_open = false
var is_help_open = false
var keyboard = shortcuts.Listener()

view Page() {
  <div
    class="page"
    on.keydown={if @keyboard.press(event, commands_for(play.family)) is some(it) { run(it) }}
  >
    <TopBar/>
    if play.saved.loss is some(loss) { <Notice loss={loss}/> }
    <LinkFollower/>
    <main>
      <div class="stage">
        <div class="picture"><Picture key={play.chapter.key()}/></div>
        <div class="charts"><Cards family={play.family} scene={play.scene}/></div>
      </div>
      <div class="side">
        <Goal/>
        <section class="sheet" aria-label="Your move" tabindex="-1">
          if play.showing is some(showing) {
            <Telling showing={showing}/>
          } else if play.game.ending is some(ending) {
            <StoryEnd ending={ending}/>
          } else {
            <Planner/>
          }
        </section>
        <div class="years"><Diary/></div>
      </div>
    </main>
    if play.saved.warning == :showing { <SaveWarning/> }
    if @is_album_open { <Album on.close={@is_album_open = false}/> }
    if @is_help_open { <Help on.close={@is_help_open = false}/> }
  </div>
}

fn run(shortcut: Shortcut) {
  match shortcut {
    :cousin(rank) => play.choose_cousin(rank)
    :kind(kind) => play.choose_kind(kind)
    :make_move => if play.showing is none { play.make_move() } else { play.skip_ahead() }
    :hint => hint.ask()
    :undo => play.undo()
    :redo => play.redo()
    :help => @is_help_open = true
  }
}

view Picture() {
  live arrows = if play.forecast is :ready(entry) { arrows_of(play.family, entry) } else { [] }

  <Portrait
    chapter={play.chapter}
    scene={play.scene}
    draft={play.draft}
    arrows={@arrows}
    weather={weather_for(play.showing, play.game.ending)}
    on.cousin={play.choose_cousin(value)}
    on.coat={play.choose_coat(value)}
  />
}

fn weather_for(showing: play.Showing?, ending: Ending?) -> Weather {
  if showing is some(it) {
    return if it.frame.is_winter { :snow } else { :clear }
  }

  match ending {
    none => :clear
    some(:won) => :confetti
    some(_) => :snow
  }
}

view TopBar() {
  live is_unplayed = play.story.entries.is_empty()

  <header>
    <h1>"Hand Me Down Coats"</h1>
    <div class="tools">
      <Tool
        label="Hint"
        icon={icons.lightbulb}
        disabled={play.game.ending == :won}
        on.click={hint.ask()}
      />
      <Tool label="Undo" icon={icons.undo_2} disabled={@is_unplayed} on.click={play.undo()}/>
      <Tool label="Redo" icon={icons.redo_2} disabled={not play.can_redo} on.click={play.redo()}/>
      <Tool
        label="Start over"
        icon={icons.rotate_ccw}
        disabled={@is_unplayed}
        on.click={play.go_back_to(0)}
      />
      <Tool label="Album" icon={icons.book_image} on.click={@is_album_open = true}/>
      <Tool label="How to play" icon={icons.circle_question_mark} on.click={@is_help_open = true}/>
    </div>
  </header>
}

view Tool(label: Str, icon: icons.Drawing, ...button) {
  <button class="ghost" aria-label={label} ...>
    <Icon name={icon}/><span class="word">{label}</span>
  </button>
}

view Goal() {
  live family = play.family

  <section class="goal">
    <div class="title">
      <h2>{play.chapter.title}</h2>
      <span class="purse" class.over={play.game.purchases > play.chapter.par}>
        "Bought {play.game.purchases} · par {play.chapter.par}"
      </span>
    </div>
    if play.chapter.address is some(address) { <Doorplate key={address.key()} address={address}/> }
    <p class="aim">
      "Keep everyone warm, and get Grandmother’s " <b>"red coat"</b>
      " onto {@family.name_of(youngest)} by {@family.year_of(@family.years() - 1)}."
    </p>
    <div role="status">
      if play.hint is some(advice) {
        <Hint advice={advice}/>
      } else if play.story.entries.is_empty() {
        <p class="blurb">{play.chapter.blurb}</p>
      }
    </div>
  </section>
}

// What there is to choose for each kind of move.
import icons { Icon }
import ./cards { Swatch }
import ./coat_art { CoatIcon }
import ./coats { max_room }
import ./family { Cousin }
import ./play
import ./wardrobe { CoatId }
import ./words { coat_name }

pub view ShopChoices() {
  <CousinChoices/>
  <Choices label="Color">
    for color in play.family.shop {
      <button
        aria-pressed={play.draft.color_in(play.family) == color}
        on.click={play.choose_color(color)}
      >
        <Swatch color={color}/>
      </button>
    }
  </Choices>
  <Choices label="Size">
    for room in 0..=max_room {
      <button aria-pressed={play.draft.room == room} on.click={play.choose_room(room)}>
        if play.draft.cousin is some(rank) {
          <b>"{play.family.cousins[rank].sizes[play.game.turn] + room} "</b>
        }
        {fit_name(room)}
      </button>
    }
  </Choices>
}

table fit_name(room: Int) -> Str {
  0    => "snug"
  1    => "roomy"
  else => "huge"
}

pub view PatchChoices() {
  <Choices label="Worn">
    for rank, id in play.game.wardrobe.worn key rank {
      <CoatChoice
        id={id}
        caption={play.family.name_of(rank)}
        is_chosen={play.draft.to_patch == id}
      />
    }
  </Choices>
  <AtticCoats chosen={play.draft.to_patch}/>
}

pub view AtticChoices() {
  <div class="from-attic">
    <AtticCoats chosen={play.draft.from_attic}/>
    <CousinChoices/>
  </div>
}

view AtticCoats(chosen: CoatId?) {
  <Choices label="Attic">
    for id in play.game.wardrobe.attic() {
      <CoatChoice
        id={id}
        caption={coat_name(play.game.wardrobe.coats[id])}
        is_chosen={chosen == id}
      />
    }
  </Choices>
}

view CoatChoice(id: CoatId, caption: Str, is_chosen: Bool) {
  coat = play.game.wardrobe.coats.get(id) else return
  wear = if coat.winters == 0 { "holes" } else { coat.winters.with_noun("winter", "winters") }

  <button
    class="tile"
    aria-label="{caption}, {wear}"
    aria-pressed={is_chosen}
    on.click={play.choose_coat(id)}
  >
    <CoatIcon coat={coat}/>
    <b>{caption}</b>
    <small>{wear}</small>
  </button>
}

view CousinChoices() {
  <div class="choices cousins" role="group" aria-label="For">
    <span class="label" aria-hidden="true">
      <span class="name">"For"</span>
      <span class="facts"><span>"Grows"</span><span>"Loves"</span><span>"Never"</span></span>
    </span>
    <div class="options">
      for rank, cousin in play.family.cousins key rank {
        is_refusing = play.draft.is_refused_by(play.family, play.game, rank)
        <button
          class="cousin-choice"
          class.refusing={is_refusing}
          aria-label="For {cousin.name}"
          aria-description={if is_refusing { "Would refuse it" }}
          aria-pressed={play.draft.cousin == rank}
          on.click={play.choose_cousin(rank)}
        >
          <span class="name">{cousin.name}</span>
          <Facts cousin={cousin} turn={play.game.turn}/>
          if is_refusing {
            <span class="mark" title="Would refuse it"><Icon name={icons.ban}/></span>
          }
        </button>
      }
    </div>
  </div>
}

// What a move needs from a cousin's card, for a window in which the cards are out of sight.
view Facts(cousin: Cousin, turn: Int) {
  <span class="facts">
    <span class="grows">
      <b>"{cousin.sizes[turn]}"</b>
      if cousin.sizes.get(turn + 1) is some(next) { " → {next}" }
    </span>
    <span class="loved"><Swatch color={cousin.loves}/></span>
    for color in cousin.hates { <span class="hated"><Swatch color={color}/></span> }
  </span>
}

view Choices(label: Str, children: view()) {
  <div class="choices" role="group" aria-label={label}>
    <span class="label" aria-hidden="true">{label}</span>
    <div class="options">children()</div>
  </div>
}

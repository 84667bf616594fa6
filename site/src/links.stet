// Links to a house, or with a player's stars: copying one, and following the one that the page was
// opened with.
import browser
import icons { Icon }
import router
import ./notice { Alert }
import ./play
import ./streets { Address, BadAddress }
import ./tally { Tally }

// The link is then taken out of the address bar, or a reload would come back to its house.
pub view LinkFollower() {
  var mistake: BadAddress? = none
  var are_stars_carried: Bool? = none

  task follow {
    restart on router.url

    (street, house, stars) = (router.query("street"), router.query("house"), router.query("stars"))
    if street is none and house is none and stars is none { return }
    if street is not none or house is not none {
      play.visit(Address.read_link(street else "", house else "")) catch reason {
        @mistake = reason
      }
    }

    if stars is some(code) { @are_stars_carried = play.carry_over(code) }
    router.replace("/")
  }

  if @are_stars_carried is some(are_carried) {
    <Alert is_good_news={are_carried} on.dismiss={@are_stars_carried = none}>
      if are_carried {
        "Your stars have been carried over."
      } else {
        "That link’s stars couldn’t be read. Copy it again."
      }
    </Alert>
  }

  if @mistake is some(mistake) {
    <Alert on.dismiss={@mistake = none}>
      "That link doesn’t lead to a house. {mistake.sentence()}"
    </Alert>
  }
}

// The clipboard, behind a port so that a test can have it refuse.
pub port Copier {
  write(link: Str) within forever -> copied | refused
}

pub data BrowserCopier {}

pub BrowserCopier is Copier {
  fn write(self, link: Str) -> Copier.write {
    if await Clipboard.write(link) { :copied } else { :refused }
  }
}

pub view Doorplate(address: Address) {
  var is_copied: Bool? = none
  live link = "{window.origin}{address.link_path()}"

  <div class="doorplate">
    <b class="address">{address.label()}</b>
    <button class="link" on.click={@is_copied = await Copier.write(@link) == :copied}>
      <Icon name={icons.link}/>"Copy link"
    </button>
    <CopyStatus is_copied={@is_copied} link={@link}/>
  </div>
}

pub view StarCopier() {
  var is_copied: Bool? = none
  live tally = Tally.of(play.progress)
  live link = "{window.origin}{@tally.link_path()}"

  <div class="star-copier">
    <button
      disabled={not @tally.has_a_star()}
      on.click={
        play.saved.catch_up()
        @is_copied = await Copier.write(@link) == :copied
      }
    >
      <Icon name={icons.link}/>"Copy my stars"
    </button>
    <CopyStatus is_copied={@is_copied} link={@link}/>
  </div>
}

view CopyStatus(is_copied: Bool?, link: Str) {
  <span class="copied" role="status">
    match is_copied {
      some(true) => "Copied."
      some(false) => {
        "This browser wouldn’t copy it. The link is " <span class="url">{link}</span>
      }
      none => {}
    }
  </span>
}

// Links to a house, or with a player's stars: copying one, and following the one that the page was
// opened with.
import browser
import icons { Icon }
import router
import ./notice { Alert }
import ./play
import ./streets { Address, BadAddress }
import ./tally { Tally }

// The link is then taken out of the address bar, or a reload would come back to its house.
pub view LinkFollower() {
  var mistake: BadAddress? = none
  var are_stars_carried: Bool? = none

  task follow {
    restart on router.url

    (street, house, stars) = (router.query("street"), router.query("house"), router.query("stars"))
    if street is none and house is none and stars is none { return }
    if street is not none or house is not none {
      play.visit(Address.read_link(street else "", house else "")) catch reason {
        @mistake = reason
      }
    }

    if stars is some(code) { @are_stars_carried = play.carry_over(code) }
    router.replace("/")
  }

  if @are_stars_carried is some(are_carried) {
    <Alert is_good_news={are_carried} on.dismiss={@are_stars_carried = none}>
      if are_carried {
        "Your stars have been carried over."
      } else {
        "That link’s stars couldn’t be read. Copy it again."
      }
    </Alert>
  }

  if @mistake is some(mistake) {
    <Alert on.dismiss={@mistake = none}>
      "That link doesn’t lead to a house. {mistake.sentence()}"
    </Alert>
  }
}

// The clipboard, behind a port so that a test can have it refuse.
pub port Copier {
  write(link: Str) within forever -> copied | refused
}

pub data BrowserCopier {}

pub BrowserCopier is Copier {
  fn write(self, link: Str) -> Copier.write {
    if await Clipboard.write(link) { :copied } else { :refused }
  }
}

pub view Doorplate(address: Address) {
  <div class="doorplate">
    <b class="address">{address.label()}</b>
    <CopyButton label="Copy link" path={() => address.link_path()} class="link"/>
  </div>
}

pub view StarCopier() {
  live tally = Tally.of(play.saved.progress)

  <div class="star-copier">
    <CopyButton
      label="Copy my stars"
      path={() => @tally.link_path()}
      disabled={not @tally.has_a_star()}
      on.before_copy={play.saved.catch_up()}
    />
  </div>
}

// Copies a link, or shows it if the browser refuses. `path` is a function because `on.before_copy`
// may change it, and a plain parameter would still hold what was last drawn.
view CopyButton(label: Str, path: fn() -> Text, on.before_copy, ...button) {
  var is_copied: Bool? = none
  live link = "{window.origin}{path()}"

  <button
    on.click={
      on.before_copy()
      @is_copied = await Copier.write(@link) == :copied
    }
    ...
  >
    <Icon name={icons.link}/>{label}
  </button>
  <span class="copied" role="status">
    match @is_copied {
      some(true) => "Copied."
      some(false) => {
        "This browser wouldn’t copy it. The link is " <span class="url">{@link}</span>
      }
      none => {}
    }
  </span>
}

// Links to a house: copying one, and following the one that the page was opened with.
import browser
import icons { Icon }
import router
import ./notice { Alert }
import ./play
import ./streets { Address, BadAddress }

// The link is then taken out of the address bar, or a reload would come back to its house.
pub view LinkFollower() {
  var mistake: BadAddress? = none

  task follow {
    restart on router.url

    (street, house) = (router.query("street"), router.query("house"))
    if street is none and house is none { return }
    play.visit(Address.read_link(street else "", house else "")) catch reason { @mistake = reason }
    router.replace("/")
  }

  if @mistake is some(mistake) {
    <Alert on.dismiss={@mistake = none}>
      "That link doesn’t lead to a house. {mistake.sentence()}"
    </Alert>
  }
}

pub view Doorplate(address: Address) {
  var is_copied: Bool? = none
  live link = "{window.origin}{address.link_path()}"

  <div class="doorplate">
    <b class="address">{address.label()}</b>
    <button class="link" on.click={@is_copied = await Clipboard.write(@link)}>
      <Icon name={icons.link}/>"Copy link"
    </button>
    <span class="copied" role="status">
      match @is_copied {
        some(true) => "Copied."
        some(false) => "This browser wouldn’t copy it. The link is {@link}"
        none => {}
      }
    </span>
  </div>
}

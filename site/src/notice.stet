// Tells the player what a damaged save has cost, or that the browser won't save.
import ./chapters { chapters }
import ./play
import ./salvage { Loss }
import ./streets { Address }
import ./words { listed }

pub view Notice(loss: Loss) {
  text = notice_of(loss)

  if text.is_empty() { return }
  <Alert on.dismiss={play.saved.dismiss_loss()}>{text}</Alert>
}

// It stays at the foot of the window, since a win may come with the top of the page out of sight.
pub view SaveWarning() {
  // `show_above_modals` needs the popover to be its parent's only child, hence the bare div.
  <div>
    <div class="save-warning" popover="manual" on.mount={Window.show_above_modals(element)}>
      <Alert on.dismiss={play.saved.tell_warning(:dismissal)}>
        "Your changes couldn't be saved on this device."
      </Alert>
    </div>
  </div>
}

pub view Alert(children: view(), is_good_news: Bool = false, on.dismiss) {
  <div
    class="notice alert"
    class.success={is_good_news}
    class.warning={not is_good_news}
    role="alert"
  >
    <p>children()</p>
    <button class="small" on.click={on.dismiss()}>"Dismiss"</button>
  </div>
}

// It's empty if all that was lost is which story was open.
fn notice_of(loss: Loss) -> Text {
  :stories(keys) = loss else return "The saved album couldn’t be read, so it starts empty."
  families = chapters.filter(it => keys.has(it.key())).map(it => it.title_in_sentence())

  // A key that had two stories is lost twice. The set names its house once, and keeps the order.
  var houses = List<Text>()
  for address in Set.of(keys.filter_map(key => Address.of_key(try key)).sorted_by(it => it.key())) {
    houses.push(address.label())
  }

  names = families + houses
  var sentences = List<Text>()
  if names.size == 1 {
    sentences.push("The saved story of {names[0]} couldn’t be read, so it starts afresh.")
  } else if names.size > 1 {
    sentences.push("The saved stories of {listed(names)} couldn’t be read, so they start afresh.")
  }

  if not keys.all(key => key is some(it) and is_known(it)) {
    sentences.push("A saved story couldn’t be read, and there’s no telling whose it was.")
  }

  sentences.join(" ")
}

fn is_known(key: Int) -> Bool {
  Address.of_key(key) is not none or chapters.any(it => it.key() == key)
}

// Tells the player what a damaged save has cost.
import ./chapters { chapters }
import ./play
import ./salvage { Loss }
import ./words { listed }

pub view Notice(loss: Loss) {
  text = notice_of(loss)

  if text.is_empty() { return }
  <Alert on.dismiss={play.dismiss_loss()}>{text}</Alert>
}

pub view Alert(children: view(), on.dismiss) {
  <div class="notice alert warning" role="alert">
    <p>children()</p>
    <button class="small" on.click={on.dismiss()}>"Dismiss"</button>
  </div>
}

// It's empty if all that was lost is which chapter was open.
fn notice_of(loss: Loss) -> Text {
  :stories(years) = loss else return "The saved album couldn’t be read, so it starts empty."
  families =
    chapters.filter(it => years.has(it.family.first_year)).map(it => it.title_in_sentence())
  var sentences = List<Text>()
  if families.size == 1 {
    sentences.push("The saved story of {families[0]} couldn’t be read, so it starts afresh.")
  } else if families.size > 1 {
    sentences.push(
      "The saved stories of {listed(families)} couldn’t be read, so they start afresh."
    )
  }

  if years.any(year => chapters.all(it => it.family.first_year != year)) {
    sentences.push("A saved story couldn’t be read, and there’s no telling whose it was.")
  }

  sentences.join(" ")
}

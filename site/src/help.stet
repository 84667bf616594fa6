// How to play.
import widgets/dialog
import widgets/shortcuts
import ./coats { full_winters, max_room }
import ./commands { commands_for }
import ./play
import ./streets { last_house }

pub view Help(on.close) {
  <dialog.Dialog class="help" aria-label="How to play" on.close={on.close()}>
    <header>
      <h2>"How to play"</h2><button class="ghost" on.click={on.close()}>"Close"</button>
    </header>
    <p>
      "Get Grandmother’s red coat onto the youngest cousin before the growth charts run out, and "
      "never let anyone go cold. Par is the fewest coats that it can be done with, and earns three stars."
    </p>
    <div class="topics">
      <Topic title="One move a year">
        "Buy a cousin a coat, patch any coat, or give a cousin one from the attic. Then winter "
        "comes, and the children grow. You see how a year would go before you play it, and can always undo. "
        "Redo brings back the years that you took back, until you play a different move."
      </Topic>
      <Topic title="Hand-me-downs">
        "A replaced coat shrinks one size in the wash, and goes to the closest fit among the cousins "
        "who’ll take it. The older wins a tie. That frees another coat, and so on, but nobody changes "
        "twice in one chain. A coat that nobody takes goes to the attic."
      </Topic>
      <Topic title="Keeping warm">
        "A cousin is cold in a coat that’s too small or has holes. A new or patched coat lasts "
        "{full_winters} winters, and doesn’t wear in the attic. On a growth chart, the colored bars "
        "are the years that the present coat will cover."
      </Topic>
      <Topic title="Strong opinions">
        "Cousins take a coat that’s their size or up to {max_room} sizes bigger, and has no holes. "
        "Each has colors that they never wear, and one that they love. They won’t give up a coat in "
        "that color while it keeps them warm. Once you choose a color or an attic coat, those who’d "
        "refuse it are struck out."
      </Topic>
      <Topic title="The neighbors">
        "The red coat goes on loan to three streets, with a different puzzle in each of houses 1 to "
        "{last_house}. Easy Street is the gentlest, Middle Lane is harder, and on Steep Hill few first "
        "moves can win. Every house can be won, and keeps its own years and stars."
      </Topic>
      <Topic title="Finding a house">
        "In the Album, choose a street and type a number, or press Next house for the lowest that you "
        "haven’t won. An address has the same family for everyone, so Copy link shares the puzzle, "
        "but not your moves."
      </Topic>
      <Topic title="Carrying your stars">
        "Each browser has its own album. In the Album, press Copy my stars, and open that link on your "
        "phone or in any other browser. It brings your stars but not your moves, and never takes a star away."
      </Topic>
    </div>
    <details class="wide-only">
      <summary>"Keys"</summary>
      <shortcuts.Sheet commands={commands_for(play.family)}/>
    </details>
  </dialog.Dialog>
}

view Topic(title: Str, children: view()) { <div><h3>{title}</h3><p>children()</p></div> }

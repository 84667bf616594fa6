import ./chapters { chapters }
import ./portrait { Portrait }
import ./scene { Scene }

view Page() {
  <main><Portrait chapter={chapters[0]} scene={Scene.of(0, chapters[0].family.wardrobe())}/></main>
}

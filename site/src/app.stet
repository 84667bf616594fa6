import ./cards { Cards }
import ./chapters { chapters }
import ./portrait { Portrait }
import ./scene { Scene }

view Page() {
  scene = Scene.of(0, chapters[0].family.wardrobe())

  <main>
    <Portrait chapter={chapters[0]} scene={scene}/>
    <Cards family={chapters[0].family} scene={scene}/>
  </main>
}

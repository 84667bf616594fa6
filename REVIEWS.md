# Reviews

## 2027-01-09, at 4a78148

**No bug found.** All of this was tried on the built page, in Chromium.

- **The rules.** 818 random moves in the eight chapters and 42 houses, mixed with going back, Redo
  and reloads, agreed with a separate model. That compared coats, wear, endings, par, best scores,
  who's marked as refusing, the hints' counts and the year that a lost story offers.
- **Carrying stars.** Random albums, from a few wins to all 3,005, merged to exactly the higher
  stars. Links were also cut in 19 places, had text added, were joined to a house's link, and were
  left by the Back button.
- **Saves.** About 30 damaged or hand-edited ones, damage twice over, full or blocked storage, and
  two tabs.
- **Handling.** Double clicks at five window sizes, keys under a dialog, odd house numbers in links,
  Undo, a reload or another chapter during the animation, a refused clipboard, and phones. With
  everything won and the processor slowed four times, a move, Undo or the Album took under 0.3 s.

### For the owner to decide

Each of these was seen, and README.md allows it or leaves it open. The worst is first.

1. **One wrong digit in a save can cost another family its stars.** In
   `{"records":[[1951,{"moves":[],"best":1}],[1958,{"moves":[],"best":1}]]}`, change 1958 to 1951.
   The album goes from 6 stars to 0, and the notice names only the Hartleys, whose story wasn't
   touched. README's rule for two stories with the same year asks for this, but it's an exception to
   "Damage to one chapter's save never costs another chapter's years or stars". Houses are more
   exposed, since neighbors' keys differ by one digit.
2. **Damage that can still be read loses stars with no notice.** In that save, change 1958 to 1959,
   or the Okafors' `"best"` to `"bset"`. Either way the album has 3 stars, and says nothing.
3. **"Your stars have been carried over." shows even if they couldn't be saved.** Open a link with
   the browser's storage blocked or full. "Your changes couldn't be saved on this device." shows too,
   at the foot of the window, and after a reload there are no stars. The link still works elsewhere.
4. **Two tabs that save at once can lose a link's stars, or a move.** A script made a move in one tab
   and followed a link in another, within about 15 ms. In 8 of 12 tries one of the two was lost, and
   3 of those lost the stars under the link's notice. A person is unlikely to be that quick.
5. **Choosing a coat's identical twin drops the kept years.** 538 Easy Street's attic has two of
   "yellow 7, 3 winters". Give Carla the first, patch Milo's coat, Start over, and give Carla the
   second. The diary's line is the same, but Redo is disabled, as it isn't "the very move". Five
   houses start with such twins.
6. **A house's link that's cut short can open another house, with no notice.**
   `/?street=easy-street&house=123` without its last character opens 12 Easy Street. No years or
   stars are lost, and the rule about cut links is only given for those with stars.

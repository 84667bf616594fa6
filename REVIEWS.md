# Reviews

## 2027-01-09, at 4a78148

**No bug found.** All of this was tried on the built page, in Chromium.

- **The rules.** 818 random moves in the eight chapters and 42 houses, mixed with going back, Redo
  and reloads, agreed with a separate model. That compared coats, wear, endings, par, best scores,
  who's marked as refusing, the hints' counts and the year that a lost story offers.
- **Carrying stars.** Random albums, from a few wins to all 3,005, merged to exactly the higher
  stars. Links were also cut in 19 places, had text added, were joined to a house's link, and were
  left by the Back button.
- **Saves.** About 30 damaged or hand-edited ones, damage twice over, full or blocked storage, and
  two tabs.
- **Handling.** Double clicks at five window sizes, keys under a dialog, odd house numbers in links,
  Undo, a reload or another chapter during the animation, a refused clipboard, and phones. With
  everything won and the processor slowed four times, a move, Undo or the Album took under 0.3 s.

### For the owner to decide

Each of these was seen, and README.md allows it or leaves it open. The worst is first.

1. **One wrong digit in a save can cost another family its stars.** In
   `{"records":[[1951,{"moves":[],"best":1}],[1958,{"moves":[],"best":1}]]}`, change 1958 to 1951.
   The album goes from 6 stars to 0, and the notice names only the Hartleys, whose story wasn't
   touched. README's rule for two stories with the same year asks for this, but it's an exception to
   "Damage to one chapter's save never costs another chapter's years or stars". Houses are more
   exposed, since neighbors' keys differ by one digit.
2. **Damage that can still be read loses stars with no notice.** In that save, change 1958 to 1959,
   or the Okafors' `"best"` to `"bset"`. Either way the album has 3 stars, and says nothing.
3. **"Your stars have been carried over." shows even if they couldn't be saved.** Open a link with
   the browser's storage blocked or full. "Your changes couldn't be saved on this device." shows too,
   at the foot of the window, and after a reload there are no stars. The link still works elsewhere.
4. **Two tabs that save at once can lose a link's stars, or a move.** A script made a move in one tab
   and followed a link in another, within about 15 ms. In 8 of 12 tries one of the two was lost, and
   3 of those lost the stars under the link's notice. A person is unlikely to be that quick.
5. **Choosing a coat's identical twin drops the kept years.** 538 Easy Street's attic has two of
   "yellow 7, 3 winters". Give Carla the first, patch Milo's coat, Start over, and give Carla the
   second. The diary's line is the same, but Redo is disabled, as it isn't "the very move". Five
   houses start with such twins.
6. **A house's link that's cut short can open another house, with no notice.**
   `/?street=easy-street&house=123` without its last character opens 12 Easy Street. No years or
   stars are lost, and the rule about cut links is only given for those with stars.

## 2027-01-09, at 415dc73

**Two bugs found.** This review looked where the last one didn't, on the built page in Chromium.

### Bugs

1. **A tab that once couldn't save can stop saving for good, and its link leaves out stars.** It
   takes one refused save, and then a save in another tab.
   - Input:
     1. In a new browser, win the Hartleys by the hints in tab A.
     2. Fill the site's storage, by growing another `localStorage` key until one more character is
        refused. Press "Pass it on to the Okafors", and dismiss "Your changes couldn't be saved on
        this device." Remove that key, so that there's room again.
     3. In tab B, open `/?street=easy-street&house=1`, win it by the hints, and close the tab.
     4. In A, press "Copy my stars", and open the link in another browser.
     5. In A, win the Okafors by the hints, and reload.
   - Right answer: the link brings 3 stars for the Hartleys and 3 for 1 Easy Street. README says that
     every star that the player had arrives, and that "A tab that hasn't yet heard of another's win
     still copies its stars". After the reload the Album has "6 of 24 stars", since the storage was
     neither full nor blocked when the Okafors were played.
   - What it did: A says "Copied.", and the other browser says "Your stars have been carried over.",
     but Easy Street has 0 stars there. A never shows B's story or win, though "All of a browser's
     tabs show the same story". It shows the Okafors' three stars and "6 of 24 stars" with no warning,
     and after the reload their years and stars are gone: "3 of 24 stars".
   - It's enough for B to open a link with stars, and A still wasn't saving 90 s later. Without
     step 2, or without step 3, all is well.
2. **In high contrast, nearly every story shows three stars, even one that was never played.**
   - Input: turn on `forced-colors: active`, as a Windows contrast theme does. It was emulated here,
     in light and in dark. Win the Hartleys for one star: buy Ada a brown 9, Pip a yellow 4, and Ada a
     brown 9 again. Then open the Album.
   - Right answer: one star for that win and none for the other chapters, since only a win at par
     earns three.
   - What it did: the win shows three identical solid stars, and so does each of the seven unplayed
     chapters. In the list of houses, those with 0, 1, 2 and 3 stars all look the same. Only the open
     chapter's photo is right, and in dark its title is black on dark brown. The totals and the labels
     for screen readers are right.

### For the owner to decide

1. **Once "couldn't be saved" is dismissed, it doesn't come back while saves keep failing.** With full
   storage, dismiss it in the Hartleys' first year, and go on to win. Nothing says that the win is
   unsaved too. It shows again only after a save has worked and another fails.
2. **A browser that's killed loses the latest play.** Killed 1 s after winning the Hartleys, it came
   back with none of their years or stars. After 10 s, or on an ordinary quit, all was kept. README
   doesn't name this case.
3. **On a phone held sideways, Grandmother's words are out of sight.** At 844 by 390, Hint puts them
   160 px below the window, and the page doesn't scroll. Only the portrait's arrows show.

### Tried, and found right

- **The words and the picture.** 3,224 forecasts and 403 moves, in the eight chapters and 60 random
  houses, agreed with a separate model. That compared each line of a chain, why a cousin was passed
  over or refused, the outlook, the arrows' labels, the size tags, the cold faces and the charts' bars.
- **Saves.** Full storage over a damaged save, copying stars that one tab couldn't save, storage
  cleared from another tab, huge numbers in a save, a frozen tab, a page that Back restores after
  another tab has played, and an old tab beside a copy of the build under a new name.
- **Links** in capitals, with tracking parameters, a fragment, `/index.html`, a line break or bad
  percent escapes.
- **Handling.** A story by keys alone, held keys, capital letters, clicks and taps on the portrait,
  double taps, a house by touch at 320 px and sideways, dark mode, and searching and sorting 135 houses.

Not tried: a real phone, a real contrast theme, a screen reader or another browser.

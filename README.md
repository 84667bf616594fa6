# Hand Me Down Coats

This is a puzzle about five growing cousins and a wardrobe that keeps shrinking. Give one child a
coat, and the old one goes through the wash to a cousin, whose coat goes to another. Keep everyone
warm, and get Grandmother's red coat onto the youngest with as few purchases as you can.

The Album has eight families, called *chapters*, and three streets of neighbors' *houses*. Each has
its own *story*, which is the years that you've played there, and your browser keeps them all.

## Running it

The game is a page of HTML and SVG, written in Stet. Stet's pages are experimental, and this one has
only been tried in Chromium.

    stet run --watch    # serves it at http://127.0.0.1:8080, with Node 22.15 or later
    stet test           # runs the tests, a few of which need Chromium
    stet test --scripts # also tries the built page in high contrast, with Node and Chromium
    stet prove          # proves the claims
    stet release        # writes the site to site/dist

## A first game

Run `stet run --watch`, and open http://127.0.0.1:8080. A first visit starts with the Hartleys, whose
youngest, Pip, has outgrown her coat. Arrows on the portrait show what a move would do before you
make it. Each year is then acted out, unless you press **Skip ahead**.

1. In 1951, under **Buy**, choose **Ada**, **brown** and **9 roomy**, and press **Buy it, and let
   winter come**. Ada's red coat shrinks to a 7 and goes to Bert, and the chain runs on down to Pip.
2. In 1952, under **Patch**, choose **Bert**, and press **Patch it, and let winter come**. Nobody
   needs a coat this year, and a patch is free.
3. In 1953, under **Attic**, choose **yellow 10** and then **Bert**, and press **Bring it down, and
   let winter come**. The red coat shrinks to a 6, which is now Pip's size.

The page says "Pip has the red coat!" You bought one coat, which earns three stars.

**Undo**, **Redo** and **Hint** are always free, and `?` shows the rules and the keys.

## The rules

**Each year has one move,** and there's no passing. You buy a coat in one of the shop's colors, which
never include red, or patch a coat that has fewer than six winters left, or bring one down from the
attic. You choose who gets a coat that's bought or brought down, and it arrives unwashed.

**A cousin accepts a coat** that's their size or up to two sizes bigger, has no holes, and isn't a
color that they hate. They keep a coat in their favorite color for as long as it's warm. That goes
for your gifts too.

**A replaced coat shrinks one size,** and goes to the closest fit among the cousins who accept it.
The older wins a tie. That frees another coat, and so on, but no cousin changes twice in one chain. A
coat that nobody takes still shrinks, and goes to the attic. Every coat is always on exactly one
child or in the attic.

**Then winter comes.** A cousin is cold in a coat that's too small or has holes. A new or patched
coat lasts six winters, however many it had left, and coats don't wear in the attic.

**You win** when everyone is warm and the youngest is in red. One cold winter loses the story, and so
does reaching the end of the growth charts.

**Stars count only the coats that you buy.** Par is the fewest purchases that can win. A win at par
earns three stars, one more purchase earns two, and any other win earns one. A story keeps the stars
of its best win, so going back never costs one.

## Playing

### Going back

Every way of going back *keeps* the years that it takes back, ahead of any that were kept already.
Redoing as many years gives exactly the same story. The diary lists only the years that stand.

- Redo, or `R`, plays the earliest kept year at once, without acting it out. It's disabled when none
  is kept.
- If you make Redo's move by hand, the later years stay. Any other move drops them all. Choosing a
  move without playing it, or asking for a hint, drops nothing.
- Twins are attic coats with the same color, size, winters and patches. Bringing down or patching the
  twin of Redo's coat counts as Redo's move, so it's Redo's coat that leaves its hook or gets the
  patch, and the later years redo to the same story.

### Hints and lost stories

Hint asks Grandmother, who fills in the first move of a cheapest win. If there's no way to win, she
offers the latest year that could be won, at any price, with a button such as "Try 1958 again". While
a story is under way, only a hint says that it's lost, since that gives the puzzle away.

A story that ends in a loss has the same button, for the same year. It suggests no move, and Undo
still takes back one year.

### Small windows and high contrast

- After Hint, by button or key, all of Grandmother's words and her button are in view and uncovered,
  in any window from 320 by 320 up. The page only scrolls if they wouldn't be.
- Where the cousins' cards are below the move, as on a phone, each "For" button has its cousin's size
  this year and next, and their loved and hated colors. The last year has no next size.
- Once you choose a color or an attic coat, the cousins who'd refuse it are marked, by more than
  color alone. Choosing one still gives the reason. Nobody is marked for the color that's filled in
  until you choose one, since that changes with the cousin.
- An earned star is solid and an unearned one is an outline, wherever they show, so they differ in
  high contrast too. There the open chapter's photo has a thick border, and the theme's own colors.

## The neighbors

Each street has houses 1 to 999, with a different puzzle in every house. A house is played and saved
as a chapter is. Every house can be won at its par and no lower, and none before its last two years.
An address gives the same family to everyone, on every visit, whatever they've played before.

| Street | Years | Par | Of the first moves that keep everyone warm, those that can still win |
|-|-|-|-|
| Easy Street | 4 | 1 or 2 | at least half |
| Middle Lane | 5 | 2 or 3 | under half |
| Steep Hill | 6 | 2 to 4 | at most a quarter |

Each family has a surname and a first year, which others may share, and five differently named
cousins of varied looks. Sizes stay within 2 to 15, and grow by 0 to 2 a year. Nobody starts bigger
than an older cousin, starts in a color that they hate, or hates their favorite. There's one red
coat, and the youngest loves red.

To visit one, choose a street in the Album and type a number, or press "Next house" for that street's
lowest house that hasn't been won. A win offers the same, unless the whole street is won. An address
that doesn't exist, typed or linked, gets a sentence and changes nothing. " 007 " is house 7.

The Album lists the houses where a move has been made, even if it was taken back, or whose stars were
carried over, with their stars. They come 25 to a page, and can be searched by address. Each street
totals its own stars, and "of 24 stars" counts only the chapters.

## Links

No link ever costs a story its years or stars. A link leaves the address bar once it has been
followed, whether or not it could be read, so a reload stays with the family that was being played.
Any notice that it brings stays until it's dismissed.

**"Copy link" shares a house,** with a link such as `/?street=easy-street&house=12`. That opens the
house with the visitor's own progress. If its number is cut short it opens another house, with no
notice: `house=123` without its last character opens number 12.

**"Copy my stars", in the Album, carries stars to another browser.** It's disabled until a chapter or
a house has a star. Its link has at most 2,000 characters, and carries no moves.

- Every star that you had when you copied the link arrives, at the same chapter or house. That
  includes stars that the tab couldn't save, and another tab's that it hadn't yet heard of.
- Each story keeps the higher of its own stars and the link's. So an old link is harmless, and a link
  each way leaves two browsers with the same stars.
- No story's years change, standing or kept, and the family that was open stays open.
- Carried stars count like any others, and are copied on with the rest. A better win raises them.
- The notice says "Your stars have been carried over.", even if none was new or they couldn't be
  saved.
- A link that's cut short changes nothing, wherever the cut falls. If its stars are cut short or
  garbled, the notice says "That link’s stars couldn’t be read. Copy it again." One that's cut before
  the end of `/?stars` is an ordinary visit, with no notice.

## Saving

Each story's years, standing and kept, and its best score outlast a reload. Nothing that's done in
one story costs another its years or stars. A browser that's killed can lose its latest play, with no
warning.

### Several tabs

All of a browser's tabs show the same story, so opening one, from the Album or a link, takes the
other tabs along. If a tab hasn't yet heard of another's change, moving, going back or redoing in it
only brings it up to date, and it never saves over the other's stars. But if two tabs save within
milliseconds, one save may be lost with no warning.

### When the browser won't save

If its storage is full or blocked, the game goes on in that tab. Stars that are won or carried over
are always either saved or shown with a warning, and a tab that once couldn't save never costs another
tab's saved years or stars.

- The warning, "Your changes couldn't be saved on this device.", stays at the foot of the window until
  it's dismissed or a save works. Once dismissed, it comes back whenever a win, even a redone one, or
  a link's stars can't be saved. Other moves only bring it back if a save has worked in between.
- Once there's room, the tab's next move, or opening a story in it, works as usual: it saves, or
  brings the tab up to date. Either way, the stars that it couldn't save are saved then, and each
  story keeps the higher. A reload before that loses them.
- If another tab has saved since, the years that couldn't be saved give way, in every story. The tab
  then shows what the other saved, along with its own unsaved stars.

### A damaged save

A story with anything unreadable in it starts afresh, with no stars, and a notice names its family,
or a house's address. Nothing is repaired. The other stories lose nothing, except in the first two
cases below.

- If the save can't be taken apart into stories, the album starts empty, and the notice says so.
- A chapter is saved under its first year, and a house under its address. If damage gives two stories
  the same one, both are lost, since choosing would be a guess. If the year or address can't be read,
  the notice says that there's no telling whose story it was.
- If all that's unreadable is which story was open, the first chapter opens, with no notice.
- Damage that can still be read, such as a wrong digit in a year, may lose a story's stars with no
  notice.
- A field that the page doesn't know is skipped, since a later version may have written it. It's only
  damage if the list of stories or of moves is missing too, as when its name is misspelled.
- A move that can be read but that the rules refuse isn't damage. The story stops before it.

The notice stays until it's dismissed. The next move, opening another story, or a link that brings a
star saves what was kept, and sets the damaged text aside under "hand-me-down-coats.unread". Later
visits have no notice.

## What's proved

These hold for any family and any coats, and not only those in the Album.

**Moves.** All that "The rules" says of a year is proved of `Game.play`, which is what the page calls.

- A move is accepted exactly when those rules allow it and the story isn't over, and a refused move
  changes nothing. A year wins, ends in a cold winter or runs out exactly when the rules say. The
  last year is that of the eldest's growth chart.
- A move changes no coat but those that the rules name, and only buying adds a coat or counts as a
  purchase. One that doesn't end the story takes exactly one year, and each worn coat loses a winter.
- Every child has exactly one coat on. The washtub only animates a move that has already been made.
- A move never makes a cousin cold who'd have been warm that winter without it, and never puts anyone
  in a color that they hate, or in any other coat that they'd refuse.
- Once a color or an attic coat is chosen, a cousin counts as refusing it exactly when the rules would
  refuse that move for them. Until then, nobody does.

**Stories and stars.**

- A story is its saved moves, played in order from the family's own coats, up to the first that's
  refused. A forecast is the chosen move, played in the same way.
- Going back keeps every move that it takes back, in order, ahead of those that were kept already,
  and redoing as many years gives the same moves, standing and kept. Making the earliest kept move, or
  the same with its coat's twin, plays that move and keeps the rest. Any other move is played as it
  was chosen, and drops them.
- A chapter or a house has no stars until it's won, and then those that its best score earns by the
  rules. Adding them up is only tested.

**Hints.** A way to win is any list of moves that `Game.play` accepts and that ends in a win.

- The move that Grandmother suggests starts a way to win, and no other buys fewer coats. The number
  of coats that she names is right, and the choices that she fills in make that move.
- She only says that there's no way through when there's none. There's a way to win from the year
  that she or a lost story offers, and none from any later year of that story.

**The portrait** is drawn from a *scene*, which is a list of coats and their places.

- A wardrobe's scene has each coat as the wardrobe does: on its wearer, or on a hook of its own.
- In every frame of a year, each coat is in one place and each cousin has exactly one on. The cousins
  change one at a time, in the chain's order, and each replaced coat goes to the tub and shrinks
  there. The last frames show the coats as the move left them.
- The count of warm years on a growth chart runs until the coat is outgrown or worn through, or the
  story ends.

**The neighbors.**

- No two addresses are saved under the same key. That no chapter shares one is only tested.
- A typed number is accepted exactly when it's a whole number from 1 to 999, and gives that house. A
  link that's accepted gives the street and the number that it names. That a house's own link is
  accepted is only tested.
- The next house is the street's lowest with no saved win, and there's none exactly when all have one.
- The houses to list are exactly those that have a move, a kept move or a score saved.

**Carrying stars.** A link holds the stars of every chapter and house as a code.

- The code reads back as the same stars, and always has 1,512 characters. A code that's cut short
  anywhere is refused.
- Adding one browser's stars to another's leaves every story with exactly the higher of the two. No
  moves are changed, standing or kept, no best score is made worse, and the open story stays open.

**Saving.**

- Saving moves changes only their own story, and never makes its best score worse. They're saved
  exactly when the save hasn't changed since the page last showed it.
- When a tab that couldn't save catches up with another's save, every story takes that save's moves,
  standing and kept, and the better of its score and any that the tab couldn't save. If the save
  hasn't changed, the tab keeps all that it has. When it catches up, and that it then saves, are only
  tested.
- Once a damaged save has been taken apart, each story that could be read, and is the only one for its
  year or address, is kept as it is. Exactly the others are reported as lost, and nothing is kept in
  their place. Taking it apart and reading each story are only tested.

**The proofs stop there.** They don't rule out a panic, such as from a growth chart that's shorter
than the eldest's, or say how long a hint takes, or that the browser keeps a save. They don't cover
the families' own figures, such as their pars, or what the page draws. Nor do they cover how the page
joins the proved parts together. That includes which move your choices or Redo make, which year a
button goes back to, which moves and score are saved, that opening a story saves nothing else, and how
a code gets into a link and out of it.

## What's only tested

- **The chapters.** Each has one red coat, growth charts that cover its story, and the par that the
  proved solver finds, which is what "It can’t be done with fewer" rests on. A search with no shortcuts
  agrees with the solver at every position that the eight can reach, so no legal move or search
  panics there.
- **The houses.** Each of the 2,997 is checked against what "The neighbors" says of its puzzle and its
  family, by the solver, and nine by the search with no shortcuts too. A fingerprint of them all shows
  that an address always gives the same family.
- **Moves.** Random games are compared with a separate, plain model of the rules, in case a claim and
  the code share a mistake. The kept years stay exactly when the chosen move gives the same diary
  line and coats as Redo's. The page says "Patch it first" exactly when the cousin would take that
  coat a year later.
- **The page's state.** The page shows the scene of the game as it stands, or a frame of its latest
  year. A hint is never left over from another position, and a win is recorded by the time that it
  shows. These are the four `tested claim`s in `play`, which page tests check after each event.
- **Links with stars.** A copied link has the latest stars and at most 2,000 characters. Opening it
  saves them, and one that's cut short saves nothing. A code with any one character changed is refused
  by its checksum, and the format stays as it is.
- **Saving.** In random sessions, playing, links and reloads leave the other stories as they were. In
  others, where storage fills and empties, two tabs save whenever there's room, cost each other
  nothing and copy every saved star, and new stars are saved or show with the warning.
- **Damaged saves.** They're drawn with any of the chapters damaged, in several ways. The right
  stories are kept, and the notice names the others. Fixed cases show that the text is set aside.
- **What's drawn.** The portrait and the cards are read back frame by frame, through one whole story
  of the Parks. A hint is in sight and only scrolls the page if it must, in six windows at random
  scrolls. In forced colors, light and dark, as Chromium emulates them, each screen's stars have the
  right shapes and its words, apart from those in pictures, have a contrast of 4.5.
- **All else that the page shows and saves** has example tests, including the first game above.

## The code

The page is in site/src, where `x.stet` may have its styles in `x.css` and its tests in `x.tests`.

| Subject | Files |
|-|-|
| The rules | `coats`, `wardrobe`, `family` and `game` play a year, and `scores` turns purchases into stars. |
| Stories | `chapters` has the eight families. `story` plays a list of moves again, `history` goes back and redoes, and `draft` is the move that's being chosen. |
| Hints | `solver` finds a cheapest win, and `advice` decides what Grandmother says. |
| The neighbors | `streets` has the addresses. `households` and `draws` make a family from one, `neighbors` makes that a `Chapter`, and `visits` finds the next house and totals a street's stars. |
| Saving | `progress` is what's saved, and `saving` keeps it in the browser. `salvage` reads a damaged save, `unsaved` holds what was refused, and `warning` says when the warning shows. |
| Links | `tally` has the stars that a link carries, and their code. `links` copies and follows links. |
| The page | `play` holds the game that's showing, and `app` lays it out. `planner`, `ending`, `album` and `neighborhood` are the main views, and `words` puts a year into sentences. |
| The portrait | `scene` and `frames` say where each coat is, and `portrait` draws them in front of `scenery`. |

Page tests share the helpers in steps.tests. Those that cut across files are in two_tabs.tests,
damaged_saves.tests and carrying.tests. test/ has the script for high contrast.

**Changing the draws or the directory changes the houses,** under people's links and saves. About one
draw in a hundred suits its street, so directory.txt says which draw each house has, and its par.
tools/survey prints that file, in a few minutes once it's built with
`stet build tools/survey/main.stet`. It only takes puzzles with at most 2,000 positions, which keeps
hints quick.

**If a chapter is ever added,** older links with stars can't be read, and say so. A carried win is
saved as the fewest purchases that earn its stars, so it needs no field of its own.

The page uses Stet's look, icons, dialog, tabs, shortcuts and extra/data_table. It leaves out
extra/undo, since the saved lists of moves are already the history, and have to outlast a reload. It
leaves out toasts and tooltips, since every message has a fixed place that a touch screen can see too,
and a toast that stays would cover the move's button on a phone. So the notices and the warning are
the look's alert. The storage slot's own warning isn't used, since it can't be brought back once it's
dismissed.

# Hand Me Down Coats

A puzzle about five growing cousins and a wardrobe that keeps shrinking. Give one child a coat, and
the old one goes through the wash to a cousin, whose coat goes to another. Keep everyone warm, and
get Grandmother's red coat onto the youngest with as few purchases as you can.

Each year, choose **Buy**, **Patch** or **Attic**, and pick a cousin or a coat. Arrows on the
portrait show the whole chain before you let winter come. **Undo** and **Redo** are free, **Hint**
asks Grandmother, and the **Album** has eight families and three streets of neighbors, whose
progress is kept in your browser. `?` shows the rules and the keys.

    stet run --watch    # serves it at http://127.0.0.1:8080, with Node 22.15 or later
    stet test           # runs the tests, a few of which need Chromium
    stet test --scripts # also tries the built page in high contrast, with Node and Chromium
    stet prove          # proves the claims
    stet release        # writes the site to site/dist

It's HTML and SVG, written in Stet. Stet's pages are experimental, and this one has only been tried
in Chromium.

## Years and stars

**Going back.** Going back and then redoing as many years gives exactly the same story, and neither
ever costs a star.

- Every way of going back keeps the years that it takes back, ahead of any that were kept already.
  The diary lists only the years that stand.
- Redo, or `R`, plays the earliest kept year at once, without acting it out. It's disabled when none
  is kept.
- Making by hand the very move that Redo would make keeps the later years, and any other move drops
  them all. Choosing a move without playing it, or asking for a hint, drops nothing.
- Twins are attic coats with the same color, size, winters and patches. Bringing down or patching the
  twin of the coat in Redo's move counts as that very move, so it's Redo's coat that leaves its hook or
  gets the patch, and the later years redo to the same story.
- Each chapter's kept years are saved with it, so they outlast a reload, and all tabs agree on them.

**A lost story.** The year that a lost story offers can be won, and no later year of that story can.

- After a cold winter, or when the years run out, the button reads "Try 1958 again" and goes there.
  That's the year that Grandmother would name: the latest that could be won, at any price. It
  suggests no move, and Undo still takes back one year.
- While a story is under way, only a hint says that it's lost, since that gives the puzzle away.

**Hints cost no stars.** Stars count only the coats bought.

**A hint is always in sight.** After Hint, by button or key, all of Grandmother's words and any "Try
1958 again" are in view and uncovered, in any window from 320 by 320 up. The page only scrolls if they
wouldn't be.

**An earned star is solid, and an unearned one is an outline,** wherever they show, so they differ in
high contrast too. There the open chapter's photo has a thick border, and the theme's own colors.

**A damaged save.** Damage to one chapter's save never costs another chapter's years or stars, when
the save can be taken apart into chapters. The exception is damage that gives two stories the same year
or address: both are lost, though one of them wasn't touched.

- A chapter with anything unreadable in it starts afresh, with no stars, and a notice names each
  such family. If the save can't be taken apart at all, the album starts empty, and the notice says
  so. Nothing is repaired.
- The notice stays until it's dismissed. The next move, or opening another chapter, saves what was
  kept and sets the damaged text aside under "hand-me-down-coats.unread". Later visits have no
  notice.
- Stories go by their family's first year, or a house's by its address. If that can't be read, the
  notice says that there's no telling whose story it was. If two stories have the same year or
  address, that family starts afresh, since choosing one would be a guess. If all that's unreadable
  is which chapter was open, the first one opens, with no notice.
- A field that the page doesn't know is skipped, since a later version may have written it. It's
  only damage if the list of chapters or of moves is missing too, as when its name is misspelled.
- A move that can be read but that the rules refuse isn't damage. The story stops before it.

## When the browser won't save

If its storage is full or blocked, the game goes on in that tab. These must always hold:

- Stars that are won or carried over are saved, or the page warns that they aren't.
- A tab that once couldn't save never costs another tab's saved years or stars, and its link has
  every saved star.

**The warning,** "Your changes couldn't be saved on this device.", stays at the foot of the window
until it's dismissed or a save works. Once dismissed, it comes back whenever a win, even a redone one,
or a link's stars can't be saved. Other moves only bring it back if a save has worked in between.

**Once there's room,** the tab's next move, or opening a story in it, works as usual: it saves, or
brings the tab up to date. Either way, the stars that it couldn't save are saved then, and each story
keeps the higher. A reload before that loses them.

**Years that couldn't be saved give way if another tab has saved since,** in every story. The tab
then shows what the other saved, along with its own unsaved stars.

## The neighbors

There are three streets, each with houses 1 to 999, and a different puzzle in every house.

| Street | Years | Par | Of the first moves that keep everyone warm, those that can still win |
|-|-|-|-|
| Easy Street | 4 | 1 or 2 | at least half |
| Middle Lane | 5 | 2 or 3 | under half |
| Steep Hill | 6 | 2 to 4 | at most a quarter |

These must always hold:

- Every house can be won, and its par is the fewest purchases that can win it.
- An address gives the same family to everyone, on every visit, whatever they've played before.
- Nothing that's done at one house, and no link that's opened, costs another house or chapter its
  years or stars.

**The families.** No house can be won before its last two years. Each has a surname, a first year,
and five differently named cousins of varied looks. Sizes stay within 2 to 15, and grow by 0 to 2 a
year. Nobody starts bigger than an older cousin, starts in a color they hate, or hates their
favorite. There's one red coat, and the youngest loves red.

**Getting there.** In the Album, choose a street and type a number, or press "Next house" for that
street's lowest house that hasn't been won. A win offers the same, unless the whole street is won.

- "Copy link" gives a link such as `/?street=easy-street&house=12`, which opens the house with the
  visitor's own progress. Like opening it from the Album, that takes the browser's other tabs along.
- An address that doesn't exist, typed or linked, gets a sentence and changes nothing. A link's
  sentence stays until it's dismissed. " 007 " is house 7.
- A house's link with its number cut short opens another house, with no notice: `house=123` without
  its last character opens number 12.
- A reload stays with the family that was being played, since a link is taken out of the address bar
  once it has been followed.

**Playing.** A house is played and saved as a chapter is, and all of "Years and stars" goes for it.

- A house's story goes by its address, so families may share a surname or a first year. The notice
  of a damaged save names a house by its address.
- The Album lists the houses where a move has been made, even if it was taken back, or whose stars
  were carried over, with their stars. They come 25 to a page, and can be searched by address. Each
  street totals its own stars, and "of 24 stars" counts only the chapters.

## Carrying stars

"Copy my stars", in the Album, copies a link that brings them to another browser. It's disabled
until a chapter or a house has a star. These must always hold:

- Every star that the player had when they copied the link arrives, at the same chapter or house.
- A link that's cut short, wherever the cut falls, changes nothing.
- The link has at most 2,000 characters, and carries no moves.

**A link never takes a star away.** Each chapter and house keeps the higher of its own stars and the
link's. An old link is harmless, and a link each way leaves two browsers with the same stars.

- Opening it changes no story's years, standing or kept, and the family that was open stays open.
  The link leaves the address bar, whether or not it could be read.
- Carried stars count like any others, and are copied on with the rest. A better win raises them.
- The notice says "Your stars have been carried over.", even if none was new. If they're cut short
  or garbled, it says "That link’s stars couldn’t be read. Copy it again." Either stays until it's
  dismissed. A link that's cut before the end of `/?stars` is an ordinary visit, with no notice.
- A tab that hasn't yet heard of another's win still copies its stars, and never saves over them.
- Over a damaged save, a link that brings a star saves what was kept, as a move does.

## Reading a family

- Where the cards are below the move, as on a phone, each "For" button has its cousin's size this
  year and next, and their loved and hated colors. The last year has no next size.
- Once a color or an attic coat is chosen, the cousins who'd refuse it are marked, by more than
  color alone. Choosing one still gives the reason. Nobody is marked for the color that's filled in
  until one is chosen, since that changes with the cousin.
- A coat is "patched to last 6 winters", however many it had left.

## Where the brief was silent

- The player chooses who gets a coat that's bought or brought down. Only a replaced coat is "loose".
- A cousin accepts a coat that's their size or up to two sizes bigger, has no holes, and isn't a
  color that they hate. They keep a coat in their favorite color for as long as it's warm. That goes
  for the player's gifts too.
- A replaced coat shrinks even if nobody takes it, and then goes to the attic.
- A cousin is cold in a coat that's too small or has holes. A new or patched coat lasts six winters,
  and doesn't wear in the attic. There's no passing, though a patch is free.
- One cold winter loses a story, and so does reaching the end of the growth charts. Par is the
  fewest purchases that can win. It earns three stars, one more earns two, and any other win one.
- All of a browser's tabs show the same story. If one hasn't yet heard of another's change, moving,
  going back or redoing in it only brings it up to date.

## What's proved

These hold for any family and any coats, and not only the eight in the album.

**Moves.** All of this is proved of `Game.play`, which is what the page calls.

- A move is accepted exactly when the story isn't over and it's one of these: buying a coat in one
  of the shop's colors, other than red, for a cousin who accepts it; bringing a coat down from the
  attic for a cousin who accepts it; or patching a coat that has fewer than six winters left. A
  refused move changes nothing.
- The cousin who was chosen gets the coat that was chosen, unwashed. Each loose coat then goes to
  the closest fit among the cousins who accept it, and the older wins a tie. It goes to the attic
  only if nobody who hasn't changed yet would accept it.
- No cousin changes coats twice in one chain, and those outside it keep theirs. Each replaced coat
  shrinks by exactly one size, and no other coat changes.
- Every coat is on exactly one child or in the attic, and every child has exactly one on. A coat
  that's shown in the washtub is only the animation of a move that has already been made.
- A new coat has six winters in it. A patch gives one coat six winters, and moves nothing.
- A move never makes a cousin cold who'd have been warm that winter without it, and never puts
  anyone in a color that they hate, or in any other coat that they'd refuse.
- A move that doesn't end the story takes exactly one year. The next starts with everyone in the
  coats that the move left them, each with one winter less, and with the attic's as they were. Only
  buying adds a coat or counts as a purchase.
- A year is a win exactly when everyone is warm and the youngest is in red, and ends the story as a
  cold winter exactly when someone isn't warm. Otherwise the story runs out exactly in the last year
  of the eldest's growth chart.

**Stories.**

- A story is its saved moves, played in order from the family's own coats, up to the first that's
  refused. A forecast is the chosen move, played in the same way.
- Going back to a year keeps every move from there on, in order, ahead of those that were kept
  already. Choosing the earliest kept move, or the same with its coat's twin, plays that move and
  keeps the rest. Any other move is played as it was chosen, and drops them. Going back and then
  redoing as many years gives the same moves, both standing and kept.
- Saving moves, standing and kept, changes only their chapter or house, and never makes its best
  score worse. They're saved exactly when the save hasn't changed since the page last showed it.
- Once a damaged save has been taken apart, each story that could be read, and is the only one for
  its year or address, is kept as it is. Exactly the others are reported as lost, and nothing is
  kept in their place. Taking it apart and reading each story are only tested. Damage that can still
  be read, such as a wrong digit in a year, may lose a story's stars with no notice.
- When a tab that couldn't save catches up with another's save, every story takes that save's moves,
  standing and kept, and the better of its score and any that the tab couldn't save. If the save
  hasn't changed, the tab keeps all that it has. When it catches up, and that it then saves, are only
  tested.
- A score at par earns three stars, one more earns two, and any higher one earns one.
- Once a color or an attic coat is chosen, a cousin counts as refusing it exactly when the rules
  would refuse that move for them. Until then, nobody does.

**The neighbors.** The houses' puzzles aren't proved, but every one of them is tested (see below).

- No two addresses are saved under the same key. That no chapter shares one is only tested.
- A typed number is accepted exactly when it's a whole number from 1 to 999, and gives that house. A
  link that's accepted gives the street and the number that it names. That a house's own link is
  accepted is only tested.
- The next house is the street's lowest with no saved win, and there's none exactly when all have
  one.
- A house has no stars until it's won, and then those that its best score earns against its par.
  Adding up a street's is only tested.
- The houses to list are exactly those that have a move, a kept move or a score saved.

**Carrying stars.** A link holds the stars of every chapter and house as a code.

- The code reads back as the same stars, and always has 1,512 characters. A code that's cut short
  anywhere is refused. That the page then saves nothing is only tested.
- Adding one browser's stars to another's leaves every chapter and every house with exactly the
  higher of the two. No story's moves, standing or kept, are changed, no best score is made worse,
  and the open story stays open.

**Hints.** "Any way to win" means any list of moves that `Game.play` accepts and that ends in a win.

- The plan behind a hint wins, and no way to win buys fewer coats. If the solver finds no plan,
  there's no way to win.
- The move that Grandmother suggests starts such a plan, the number of coats that she names is
  right, and the choices that she fills in make that move.
- She only says that there's no way through when there's none, and then names the latest year from
  which there was one. The year that a lost story offers is found by the same function: there's a
  way to win from it, and none from any later year of that story.

**The portrait.** A scene is the list of coats and places that the portrait is drawn from.

- A wardrobe's scene has each coat as the wardrobe does: on its wearer, or on a hook of its own.
- In every frame of a year, each coat is in one place and each cousin has exactly one on. The
  cousins change one at a time, in the chain's order, and each replaced coat goes to the tub and
  shrinks there. The last frames show the coats as the move left them.
- The count of warm years on a growth chart runs until the coat is outgrown or worn through, or the
  story ends.

**Where the proofs stop.**

- They don't rule out a panic, such as from a growth chart that's shorter than the eldest's, or say
  how long a hint takes.
- They don't cover the families' own figures, such as their pars, or what the page draws.
- They don't cover how the page joins the proved parts together. That includes which move the
  player's choices or Redo make, which year a button goes back to, which moves and score are saved,
  that opening a story saves nothing else, and how a code gets into a link and out of it.
- They don't say that the browser keeps a save. What it refuses lasts only until a reload, unless a
  later save works (see "When the browser won't save"). If two tabs save within milliseconds, one save
  may be lost with no warning. A browser that's killed can lose its latest play, also with no warning.

## What's only tested

- That each chapter's par is what the solver finds, which is all that "It can't be done with fewer"
  needs beyond the proof. A search with no shortcuts agrees, and is also compared with the solver at
  every position that the eight chapters can reach. So no legal move or search panics in any of
  those.
- That the chapters' growth charts cover their stories, and that each has one red coat.
- That each of the 2,997 houses can be won at its par and no lower, can't be won early, fits its
  street's row of the table, keeps the rules for families, and has a puzzle of its own. Every house
  is checked, by the proved solver, and nine by the search with no shortcuts too.
- That an address always gives the same family. A test holds a fingerprint of them all.
- That playing, links and reloads leave the other stories as they were, in random sessions.
- That two tabs save whenever there's room, cost each other nothing and copy every saved star, in
  random sessions in which storage fills and empties. That stars are saved or show with the warning,
  in more such sessions.
- That a copied link has the latest stars and at most 2,000 characters, that opening it saves them,
  and that one that's cut short saves nothing. That a code with any one character changed is refused,
  by its checksum, and that the format stays as it is.
- That the page shows the scene of the game as it stands, or a frame of its latest year; that a hint
  is never left over from another position; and that a win that's played is recorded by the time it
  shows. These are the four `tested claim`s in `play`, which page tests check after each event.
- That the page says "Patch it first" exactly when the cousin would take that coat a year later.
- That the portrait and the cards draw what the scene says. One whole story of the Parks is read
  back frame by frame.
- That a damaged save is taken apart rightly, that the notice names the right families, and that the
  damaged text is set aside. Saves are drawn with any of the chapters damaged, in several ways.
- That the kept years stay exactly when the chosen move gives the same diary line and coats as Redo's.
- That a hint is in sight and only scrolls the page if it must, in six windows at random scrolls.
- That in forced colors, light and dark, each screen's stars have the right shapes and its words have
  a contrast of 4.5. That leaves out the words in pictures. A script emulates it in Chromium.
- All else that the page shows and saves: the sentences, the arrows, the growth charts, the buttons
  that go back and redo, the marks and facts on the "For" buttons, the Album's list, the keys,
  when "Copy my stars" is disabled, reloading, two tabs and a phone's width.

Random games are also compared with a separate, plain model of the rules, in case a claim and the
code share a mistake.

## The code

It's all in site/src. The rules are in `coats`, `wardrobe`, `family` and `game`, and the puzzles in
`chapters`. `solver` and `advice` make the hints, and `scene` and `frames` say where each coat is
drawn. `play` holds the page's state, which is mostly a list of moves that `story` plays again.
`history` has the rules for going back and redoing, `progress` is what's saved, `unsaved` is what the
browser wouldn't save, and `salvage` keeps what it can of a damaged save. `portrait` and `planner` are
the main views.

`streets` has the addresses. `households` and `puzzles` draw a family from one, and `neighbors`
makes it a chapter. About one draw in a hundred suits its street, so directory.txt says which draw
each house has, and its par. tools/survey prints that file, in a few minutes once it's built with
`stet build tools/survey/main.stet`. It only takes puzzles with at most 2,000 positions, which keeps
hints quick. **Changing the draws or the directory changes the houses,** under people's links and
saves. `visits` works out the next house and the stars, `neighborhood` is their part of the Album,
and `links` copies and follows links.

`tally` has the stars that a link carries, and its code. A carried win is saved as the fewest
purchases that earn its stars, so the save has nothing new in it. If a chapter is ever added, older
links with stars can't be read, and say so.

The page uses Stet's look, icons, dialog, tabs, shortcuts and extra/data_table. It leaves out
extra/undo, since the saved lists of moves are already the history, and have to outlast a reload. It
leaves out toasts and tooltips, since every message has a fixed place that a touch screen can see
too. The notices of a damaged save and of a link are the look's alert, since a toast that stays would
cover the move's button on a phone. So is the warning of a refused save, which the page leaves room
for. The storage slot's own warning can't be brought back once it's dismissed.

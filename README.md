# Hand Me Down Coats

A puzzle about five growing cousins and a wardrobe that keeps shrinking. Give one child a coat, and
the old one goes through the wash to a cousin, whose coat goes to another. Keep everyone warm, and
get Grandmother's red coat onto the youngest with as few purchases as you can.

Each year, choose **Buy**, **Patch** or **Attic**, and pick a cousin or a coat. Arrows on the
portrait show the whole chain before you let winter come. **Undo** is free, **Hint** asks
Grandmother, and the **Album** has eight families, whose progress is kept in your browser. `?` shows
the rules and the keys.

    stet run --watch    # serves it at http://127.0.0.1:8080, with Node 22.15 or later
    stet test           # runs the tests, a few of which need Chromium
    stet prove          # proves the claims
    stet release        # writes the site to site/dist

It's HTML and SVG, written in Stet. Stet's pages are experimental, and this one has only been tried
in Chromium.

## Where the brief was silent

- The player chooses who gets a coat that's bought or brought down. Only a replaced coat is "loose".
- A cousin accepts a coat that's their size or up to two sizes bigger, has no holes, and isn't a
  color that they hate. They keep a coat in their favorite color for as long as it's warm. That goes
  for the player's gifts too.
- A replaced coat shrinks even if nobody takes it, and then goes to the attic.
- A cousin is cold in a coat that's too small or has holes. A new or patched coat lasts six winters,
  and doesn't wear in the attic. There's no passing, though a patch is free.
- One cold winter loses a story, and so does reaching the end of the growth charts. Par is the
  fewest purchases that can win. It earns three stars, one more earns two, and any other win one.

## What's proved

These hold for any family and any coats, and not only the eight in the album.

- Every coat is on exactly one child or in the attic, and every child has exactly one on. A coat
  that's shown in the washtub is only the animation of a move that has already been made.
- A loose coat goes to the closest fit among the cousins who accept it, and the older wins a tie. It
  goes to the attic only if nobody who hasn't changed yet would accept it.
- No cousin changes coats twice in one chain, and those outside it keep theirs.
- In a chain, each replaced coat shrinks by exactly one size, and no other coat changes.
- A move never makes a cousin cold who'd have been warm that winter without it, and never puts
  anyone in a color that they hate.
- A move that doesn't end the story takes exactly one year, and a refused move changes nothing. Only
  buying adds a coat or counts as a purchase.
- A year is a win exactly when everyone is warm and the youngest is in red, and ends the story as a
  cold winter exactly when someone isn't warm.
- Updating a chapter's record never makes its best score worse.

## What's only tested

- Which moves are allowed, that a move starts its chain with the coat and the cousin that were
  chosen, and what patches and winters do to a coat. Random games are compared with a separate,
  plain model of the rules.
- That each chapter can be won at par and no lower. The solver says so, and on a small family it's
  compared with a search that takes no shortcuts. Following the hints wins every chapter at par.
- All that the page shows and saves: the forecast, the portrait, the growth charts, the animation,
  undo, the keys, reloading, a damaged save, two tabs and a phone's width.

## The code

It's all in site/src. The rules are in `coats`, `wardrobe`, `family` and `game`, and the puzzles in
`chapters`. `play` holds the page's state, which is mostly a list of moves that `story` plays again.
`portrait` and `planner` are the main views.

The page uses Stet's look, icons, dialog, tabs and shortcuts. It leaves out extra/undo, since the
saved list of moves is already the history, and has to outlast a reload. It leaves out
extra/data_table, since the growth charts are drawings and nothing is sorted or filtered, and toasts
and tooltips, since every message has a fixed place that a touch screen can see too.

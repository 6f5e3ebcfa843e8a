# Plenty of Sugar

Plenty of Sugar is a puzzle about how a shortage is made. There is enough sugar for everybody,
provided that nobody thinks otherwise. You're the grocer, and you move stacks of sugar and display
screens so that each shopper sees enough to stay calm. It has twelve days to solve, and an editor in
which you can make shops of your own and share them.

It's a web page with no server, written in Stet. Its owner's brief is in SPEC.md.

## Running it

You need Stet, and Node 22.15 or later. The tests also need Chromium.

    stet run --watch                 # serves the page at http://127.0.0.1:8080
    stet prove --thorough            # proves the claims, in about a minute
    stet test --thorough --scripts   # runs all the tests, in about ten minutes

## An example: three stars on day 1

The page first opens on day 1. Ada and Bea each need to see 4 bags. The shelf that they'll pass has
only 2, and the other 4 are hidden behind the racks at the top right.

1. Drag the stack of 4 onto the shelf of 2, which then holds 6. That's your move for the first turn.
2. Press Wait twice. Ada reaches the shelf, sees 6 bags, and takes one.
3. Press Wait twice more. Bea sees 5 bags, and takes one.

They both walk out, and the page says "Sugar for everyone!" with three stars.

To see it go wrong, press Restart, and then Wait three times. Ada sees only 2 bags, panics and takes
both, and her basket frightens Bea. Choose a line under "How the panic spread" to go back to what
each of them saw.

## The rules

These rules are written down nowhere else. What they say of playing a day holds for your own shops too.

### A turn

- You move one stack or one screen, or you wait. To move something, drag it, or choose it and then
  its new place. The line under the board says what the next turn will bring, Hint shows the best
  move, and Rules lists the keys.
- A shelf holds six bags. A stack moves whole, except that what doesn't fit stays behind. A screen
  moves to any free stand.
- Every shopper then takes a step along her route. In the order that they're listed, each one looks
  around and then takes what she wants. After that they all look again, but nobody takes any more.
- Nobody looks before the first step. So a shopper who's beside a shelf at the opening, as Ada is on
  day 9 and Cora is on day 12, doesn't count its bags, while one who comes in later on that tile does.
- A calm shopper with no sugar takes one bag from the shelf beside her, or walks on if it's empty. A
  shopper who has panicked is worried. She stays worried, and takes from each shelf that she passes
  until she has four bags.

### Panic

A shopper panics only at something in her line of sight. She sees all around her, at any distance, but
a rack or a screen blocks any line that touches its tile, even at a corner. There are three causes. If
she sees several at one look, the first in this list is the cause.

1. **She sees a basket with two or more bags.** One bag alarms nobody, whoever has it.
2. **She sees too few bags.** When she's beside a shelf and has no sugar, she counts the bags on all
   the shelves in sight, but not those in baskets. She panics if that's fewer than she needs.
3. **She's nervous, and sees a bare shelf near her.** This can happen at either of her looks, while
   she's in the shop and has no sugar. A shelf is bare when it has no bags, and near when it's at most
   two columns and two rows from her tile. One that's hidden doesn't frighten her, however near it is.
   The trace says that she "saw a bare shelf", however many there were, and the replay draws a line to
   each. Nobody in the twelve days is nervous.

### Winning

- You win when everyone has left with sugar, and you lose as soon as anyone leaves with nothing.
- A win earns one star. A win with the fewest possible panics earns two, and one that also has the
  fewest moves earns three. The cost of that best play is the par. Waiting and undoing are free.
- Once everyone has sugar and no panic is to come, the day is settled, and the shoppers leave by
  themselves. Its stars are yours from that move, even if you don't stay to watch.
- Restart doesn't ask first, but Undo straight afterwards brings the whole game back. That offer ends
  at the next move or wait, at a reload, or when you open another day, a shop or the editor. At a day's
  opening, Restart does nothing.

### Views

Choose a shopper, or a tile on a route, to see the view from there.

- For a calm shopper with no sugar and a shelf still to come, the view says how many bags she can see
  from that shelf, as the shelves and screens on show stand, and how many she needs. It's red if that's
  too few.
- If she's nervous, it's also red when she would see a near bare shelf from any tile of her route, from
  her next step up to and including the tile beside that shelf. It then adds a sentence for the first
  such tile, such as "She will see a bare shelf in 2 turns."
- Every other view that you ask for is green.
- **A view ignores baskets, and what others may take first,** so a shopper whose view is green can still
  panic.

### Making a shop

Under Days, you can start with a bare floor or with a copy of any day.

- A shop is 9 by 6 tiles, and has a title of 1 to 30 characters. A longer title is cut at 30 code
  points, and if you leave it blank, the shop keeps the title that it had.
- To furnish it, choose a picture and then its tiles. A second till takes the first away.
- It has up to seven shoppers, who are named in order from Ada. Each arrives on turn 0 to 6, needs 1 to
  12 bags, and has a Nervous switch. A new one arrives on turn 0, needs 4 bags, and isn't nervous.
- To draw a route, choose a shopper and then click or drag. She walks to the tile that you chose,
  across first and then up or down, and she may turn back.
- The arrows go from tile to tile, Enter chooses one, Backspace takes back a step, and Z undoes an edit.
- A spell of typing in the title is one edit, and so is switching Nervous. Undo reaches back to the
  latest reload, edit in another tab, or opening of another shop's editor.
- A shop can be played only if all of these hold. The editor lists every problem, and marks its tile.
  - It has at most 5 shelves, 12 bags, 4 stands and 2 screens. A screen's stand is one of the four.
  - It has a shopper, and no fewer bags than shoppers.
  - Each route is 2 to 15 tiles of floor, in steps up, down, left or right. Both ends are on the edge,
    but not in a corner, and none of its tiles is beside two shelves.
  - No two shoppers are ever on one tile, though they may pass each other.
  - It can be won.
- The page searches for a shop's par, and never keeps it past a reload. **The search gives up after
  100,000 positions,** on any device, and that shop can't be played. A position is how the stacks, the
  screens and the shoppers stand after one of your moves. Hint has the same limit, which none of the
  twelve days can reach.
- A search to the limit takes a few seconds, and runs in a worker. If the worker can't be fetched, as
  when the network has gone, the page searches by itself, and pauses meanwhile.
- Choosing a shop that can't be played opens its editor. Deleting the one that's open takes you back to
  your last day.

### Sharing a shop

- A link holds the whole shop, including who's nervous, but no par, stars or game. Opening it checks the
  shop, adds it unless you have one with the same title, tiles and shoppers, and opens it.
- During the check, the page says so, and neither shows nor changes what was open before. Days and Rules
  still work.
- A day, a shop or an editor that you open meanwhile stays open. The linked shop is then only added, and
  a notice says that it's under Days. The link's `#shop=` becomes `#add=` in the address, so that a
  reload only adds it too.
- A link stays in the address until its check ends, so a reload goes on with it, and Back gives it up.
- A bad link gives its notice, and leaves you with what you last had open, as it was.
- A link's notice stays until you dismiss it, reload, or open another link.

### What's kept

- The browser keeps your stars, and each day's and shop's own game, from the moment of each move, wait,
  undo or restart. It keeps every edit to a shop at once, finished or not.
- A reload returns to the day, the shop or the editor that was last open, in any tab.
- A reload, Days and Next day bring back exactly the game that you left, at its latest turn, standing
  still, with nothing held. Undo, the trace and the replay reach back to its opening. A lost game is
  kept too, but a day that was won or settled opens afresh.
- A shop's par, stars and game belong to its tiles and shoppers, including who's nervous, and not to its
  title. The stars and the game outlast a change and a deletion. A copy of a day shares neither with
  that day.
- Tabs share what's kept. Each goes on with the game that it has open, and the latest to change a game
  is the one that's saved. An open editor follows what other tabs do to its shop.
- A kept game that can't be read, or has a move that the rules don't allow, is dropped whole, and its
  day opens afresh. A kept shop that can't be read is dropped alone.
- Stars that you've earned are never lost, so long as there's room in storage. If the browser can't
  save, play goes on, and new stars, games and edits last until the page is left. The page says so for
  stars, and the editor says so for edits. After that, a day whose latest save failed opens afresh,
  since an older game isn't the one that you left.
- **Old links and saves still work.** A shop in which nobody is nervous is written without the switch,
  so it has the same link, stars and game in every version of the page.

### How it looks

- Red means panic, and green means calm. The seven shoppers' colors are easy to tell apart.
- A tag such as "in 3" says how many turns away a shopper's next shelf is. Every tag has a contrast of
  4.5 or more. If someone is on its tile, it goes beside her, or in a crowd over her coat. Where a tile
  can't fit all its tags, the latest are left to the list of shoppers.
- Whenever the shop stands still, which includes a paused replay, nothing on the board is over a tag or
  the number in a shopper's bubble. Nor is any outline or line over a shelf's count, in play or in the
  editor.
- Each route ends inside the board, at its shopper's door.
- With forced colors, light or dark, every number is shown whole, and what's chosen is still marked.
  Text off the board has a contrast of 4.5 or more, except on a disabled control.
- The page fits any window from 320 pixels wide, with the usual size of text. Larger text needs more.
- On any touch screen from 320 by 568, held either way, choosing a route or adding a shopper brings
  every tile into view, with a strip under the board to scroll by. Only a drag from a tile draws.
  Meanwhile a link's notice scrolls with the page, so that it hides no tile.

## Limits

- Z doesn't undo while an Arrives or Needs list has the focus. The Undo button still does.
- A crowded tile may have no tag at all. The list of shoppers always has every tag.
- Stet's pages are experimental, and this one has only been tried in Chromium. Phones and forced colors
  have only been tried in its emulation.

## What's proved

These hold on any day, in any shop and for any play, unless the program stops on a failed check, such
as a number that's too large. They're about the game's rules, and the history that the replay is made
from. **What the page draws, and how it passes things to and from those rules, is only tested.** That
includes your clicks, the browser's storage, links, and turning the editor's tiles and shoppers into a
shop to check and play.

### Bags and turns

- Bags on shelves, in baskets and sold always add up to the starting stock. No count is negative, no
  shelf or basket is overfilled, and a calm shopper never has more than one bag.
- A turn begins with your move. Moving a stack empties its shelf or fills the other, and a screen goes
  to a free stand. Neither changes anything else.
- Each turn takes everyone one tile along her route. She buys what's in her basket when she steps out
  of the door, and not when she takes it.
- At a shelf, a calm shopper takes her one bag and a worried one fills her basket to four, unless the
  shelf runs out. So nobody ends a turn beside a bag that she wants, except a shopper who has one bag
  and panicked on that turn. That she panicked too late to take more is only tested.
- A day is won exactly when every shopper has bought a bag, and lost exactly when one has left with
  none. It earns the stars that the rules give, measured against its par.
- A day isn't settled while anyone has no sugar. The rest of what makes it settled is only tested.

### Sight and panic

- A shopper panics only from one of the three causes, and it's in her line of sight. Only a basket can
  frighten a shopper who has sugar, and a bare shelf is the cause only when neither of the others is.
- Something is in sight exactly when the straight line to it touches no rack's or screen's tile, even
  at an edge or a corner. What blocks the view one way blocks it the other way too.
- Nobody is worried or has sugar before the first step. When a turn ends, no calm shopper has anything
  in sight that should frighten her. A worried one stays worried.
- The history has one panic for each worried shopper, and no other. Each names its cause, and has the
  screens and the shoppers where they stood on that turn. The trace is given each once, in order, with
  whose basket it was caught from, if anyone's.
- For each panic and each count, the replay is given lines from her tile to what she saw: the basket,
  all the shelves in sight, or the bare ones that frightened her. None goes through a rack or a screen.
- The count in a shopper's view is of the bags in sight from her next shelf, as the shelves and screens
  now stand. It's too few exactly when it's less than she needs. It warns of a bare shelf exactly when
  one would frighten her on a step up to there, and gives the first such turn.
- A count is green only if neither too few bags nor a bare shelf would frighten her, from her next step
  to her next shelf, as the shelves and screens stand. Who gets a count, and that it's red only for
  those two reasons, are only tested.

### Kept games

- All of the above holds for a game that was kept, too, whatever the browser hands back.
- If the browser hands back what was saved, you get exactly the game that you left, with all of its
  history, or a fresh one if it was settled. A damaged game never comes back in part.
- Restart goes to the opening, or does nothing if you're there. Undo straight afterwards gives back
  exactly the game that you abandoned. It doesn't after a move or a wait, or once the game has been
  fetched again. That a reload or opening something else fetches it again is only tested.

### Your shops

- The editor's list of problems is empty exactly when a shop keeps the rules for its supplies, its
  routes and its shoppers never meeting. Which problems it lists is only tested.
- A shop that you're allowed to play keeps those rules, and can be won at its par. That's checked each
  time, by playing the win that the search found. **That no play beats the par is only tested,** and so
  is that a shop which can be won is allowed, unless the search gives up.
- The text that's written for a shop, in a link or in storage, reads back as exactly that shop.
  Refusing a damaged one is only tested.
- Two shops whose tiles or shoppers differ get different names to keep their stars and games under.
  That no shop gets a day's name is only tested.
- A shop is deleted only after you've answered a question with a yes. That it's the shop you were asked
  about is only tested.

## What's only tested

### Against plain models

- Random games are compared, turn by turn, with a plain model of the rules in rules/model.tests. They're
  played on the twelve days, on variations of them and in random shops, with and without nervous
  shoppers. That checks which moves are allowed, the order of looks and grabs, how many bags a scene
  says were taken, how far Undo goes back, when a day is settled, and that it ends with the stars that
  were saved then.
- The search for a par is compared with trying every game in small shops, and with following every
  position of the model in random ones. Each day has the par that the search finds, and is lost by
  doing nothing.
- Random play, slips, reloads and changes of day are compared with a model of what's kept.
- A page that's checking a link is compared with one that never got it, for five kinds of thing that
  may be open and nine that you may do meanwhile.

### By reading the page back

- One game on each day is played in Chromium and replayed. At every look, the racks, screens, stacks,
  shoppers, lines, caption and buttons' names are read back, and the lines are held against the racks
  and screens as drawn. The trace's tree is checked too.
- The words and the color of each shopper's view are checked on the twelve days, and in random shops
  with nervous shoppers.
- The tags have room on every board that the twelve days can show, and only the latest are left out in
  random shops. What's painted over a tag, a number or a shelf's count is read on each turn of two
  games a day. The routes' ends are read too.
- The page's fit is measured at eight widths, and a small window shows the board when you choose a
  shopper or a panic. Choosing a route is tried on touch screens of random sizes.
- The shortcuts are tried wherever the focus can be during play, and the keys reach every tile of a route.
- Examples cover the forecast, the routes, the flying bags, the hints, the controls, links, and the
  editor by pointer, touch and keys. They also cover bad and old saves, full storage, several tabs,
  what a shop keeps, the Nervous switch, and that no day has a nervous shopper.

### By scripts, on the built page

- test/colors.cjs reads the pixels that Chromium paints in light and dark. It checks the tags' contrast,
  how far apart the seven colors are, and which looks are red or green.
- test/high_contrast.cjs reads them with forced colors, in the editor, in play and in the dialogs, at two
  widths. It has only Chromium's two emulated themes.
- test/searching.cjs checks, on a real clock, that the page goes on answering during the longest
  searches, and that typing outlasts a link's check.

## The code

The program is in site/src, and rules/shop.stet is the place to start reading.

- rules/ has the rules and their claims, with no vars or views. A shop of your own goes from design.stet,
  through problems.stet and solver.stet, to playable.stet.
- screens.stet alone says what's open. app.stet lays that out, and keys.stet hears the shortcuts.
- In play/, current.stet owns the game, playback.stet the scene on show, hand.stet what the grocer holds,
  hinting.stet the hint, and watching.stet the chosen view. session.stet has the player's commands, which
  change those together.
- progress.stet keeps the stars and the games in the browser, and shops.stet keeps your shops.
- address.stet reads and writes the link in the address, and sharing.stet offers and checks links.
  searching.stet runs the search in a worker.
- board/ draws the shop, and its sightlines.stet has the claims about the lines. panels/ has the dialogs
  and the panels around the board.
- In editor/, editing.stet owns the shop that's being edited, and strokes.stet follows a drag. The rest
  draw it, with the board's scenery, figures, lanes and tile buttons.

Some words in the code are close, but differ.

- A `Design` is a shop of your own, finished or not. A `Level` is a day or a design that's ready to play,
  and a `Shop` is one instant of playing it.
- A `Visit` is a shopper in a design, and a `Customer` is her part in a level. A `Shopper` is how she's
  getting on.
- A `Cell` is a place on any floor, and a `Square` is one that's on the editor's. A `Tile` is what the
  editor puts there.
- A view is what's in sight from an `eye`. A `Prospect` is the count that a calm shopper's view adds.

Tests are in .tests files, beside what they test. They share the shops in rules/samples.tests, the steps
in steps.tests and editor/editor_steps.tests, and the readers in reading.tests. Their `tile` and `visit`
count from (1, 1), as a player does, while a `Cell` counts from 0.

The page uses Stet's look, icons, dialog, shortcuts, tooltips, tree_view and sortable's dragging, and the
editor uses extra/undo. A game leaves that out, since it already keeps its moves. Also left out are
sortable's lists, since nothing is put in order, its dragging for routes, since drawing one carries
nothing, and data_table, since the editor's shoppers are a form whose order is fixed. A link's notice
isn't a toast, because it has to stay until the next link takes it down.

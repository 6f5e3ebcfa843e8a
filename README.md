# Plenty of Sugar

There is enough sugar for everybody, provided that nobody thinks otherwise. You're the grocer, in a
puzzle of twelve days. Each turn you move one stack or one display screen, or wait, and then every
shopper takes a step. You win when they have all left with sugar.

Drag a stack or a screen, or choose it and then its new place. The line under the board says what
the next turn will bring. Choose a shopper, or a tile on a route, to see the view from there. After
a panic, "How the panic spread" takes you back to what each shopper saw. Hint shows the best
move, and Rules has the keys. Under Days, you can also make shops of your own, and share them.

    stet run --watch    # serves it at http://127.0.0.1:8080
    stet test --scripts # some tests need Chromium, and so do the scripts
    stet prove

It's written in Stet, whose pages are experimental, and it has only been tried in Chromium.

## The rules

The brief is in SPEC.md. Where it was silent, these were decided.

- A shelf holds six bags. A stack moves whole, except that what doesn't fit stays behind. A screen
  moves to any free stand.
- Shoppers see all around them, at any distance. A rack or a screen blocks any line that touches its
  tile, even at a corner.
- Nobody looks before the first step. So a shopper who's beside a shelf at opening, as Ada is on day
  9 and Cora on day 12, doesn't count there, while one who comes in later on the same tile does.
- After each step, a shopper with no sugar who's beside a shelf counts the bags on all the shelves in
  sight, but not those in baskets. If there are enough for her, she takes one, or walks on if that
  shelf is empty. Otherwise she panics.
- A worried shopper stays worried, and takes from each shelf she passes until she has four bags.
- A basket with two or more bags alarms whoever sees it. One bag alarms nobody, whoever has it.
- After the step, shoppers look and grab in the order they're listed. Then they all look again, but
  nobody gets a second grab.
- The day is lost as soon as anyone leaves with nothing. A win earns one star, a win with the fewest
  possible panics two, and one that also has the fewest moves three. Waiting and undoing are free.
- Once everyone has sugar and no panic is to come, the day is settled, and the shoppers leave by
  themselves. Its stars are yours from that move, even if you don't stay to watch.

## What's kept

- The browser keeps your stars, your day, and each day's own game, from the moment of each move, wait,
  undo or restart. Stars that you've earned are never lost, so long as there's room in storage. If it's
  full, the page says so, and new stars last only until it's left.
- A reload, Days and Next day bring back exactly the game that you left, at its latest turn, standing
  still, with nothing held. Undo, the trace and the replay reach back to its opening.
- A lost game is kept too. A day that was won or settled opens afresh.
- Restart doesn't ask, but Undo straight afterwards brings the whole game back. That offer ends at the
  next move or wait, at a reload, or on opening another day, a shop or the editor. At a day's opening,
  Restart does nothing.
- A kept game that can't be read, or has a move that the rules don't allow, is dropped whole, and its
  day opens afresh.
- If the browser can't save, play goes on, and the games last until the page is left. After that, a day
  whose latest save failed opens afresh, since an older game isn't the one that you left.
- Tabs share what's kept. Each goes on with the game that it has open, and the latest to change a
  day's game is the one that's saved.

## Your shops

- A shop is 9 by 6 tiles, with a title of 1 to 30 characters, and up to seven shoppers, who are named
  in order from Ada. Each arrives on turn 0 to 6, and needs 1 to 12 bags. Any day can be copied.
- It can be played only if all of these hold. The editor lists every problem, and marks its tile.
  - It has at most 5 shelves, 12 bags, 4 stands and 2 screens, a shopper, and no fewer bags than
    shoppers. A screen's stand is one of the four.
  - Each route is 2 to 15 tiles of floor, in steps up, down, left or right. Both ends are on the edge,
    but not in a corner, and none of its tiles is beside two shelves.
  - No two shoppers are ever on one tile. They may pass each other.
  - It can be won.
- The page finds the par, which is the cost of the best play, and never keeps it past a reload.
  **The search gives up after 100,000 positions,** on any device, and that shop can't be played. A
  position is how the stacks, the screens and the shoppers stand after one of the grocer's moves. Hint
  has the same limit, which none of the twelve days can reach.
- Every edit is kept at once, finished or not. A kept shop that can't be read is dropped alone.
- Stars and a kept game belong to a shop's tiles and shoppers, and not to its title. They outlast a
  change and a deletion. A copy of a day shares neither with that day.
- A link holds the whole shop, but no par, stars or game. Opening it checks the shop, adds it unless
  one has the same title, tiles and shoppers, and opens it.
- During a link's check, the page says so, and neither shows nor changes what was open before. Days and
  Rules still work. A day, a shop or an editor that you open meanwhile stays open. The linked shop is
  then only added, and a notice says that it's under Days.
- A bad link gives its notice, and leaves you with what you last had open, as it was.
- A reload returns to the day, the shop or the editor that was last open, in any tab.

Where the ticket was silent, these were decided.

- In the editor, choose a picture and then its tiles. A second till takes the first away. To draw a
  route, choose a shopper and then click or drag. She walks to the tile that you chose, across first
  and then up or down, and may turn back. The arrows go from tile to tile, Enter chooses one,
  Backspace takes back a step, and Z undoes an edit.
- On any touch screen from 320 by 568, held either way, choosing a route or adding a shopper brings
  every tile into view, with a strip under the board to scroll by. Only a drag from a tile draws.
  Meanwhile a link's notice scrolls with the page, so that it hides no tile.
- A new shopper arrives on turn 0, and needs 4 bags.
- A spell of typing in the title is one edit. It's cut at 30 code points, and if it's left blank, the
  shop keeps the title that it had.
- Undo reaches back until a reload, an edit in another tab, or opening another shop's editor. An open
  editor follows what other tabs do to its shop.
- Choosing a shop that can't be played opens its editor. Deleting the one that's open goes back to
  your last day.
- A link stays in the address until its check ends, so a reload goes on with it, and Back gives it up.
  Once you've opened something else, its `#shop=` there becomes `#add=`, which only adds the shop.
- A link's notice stays until you dismiss it, reload, or open another link.
- If the browser can't save an edit, the editor says so, and it lasts until the page is left.
- The search runs in a worker. If that can't be fetched, as when the network has gone, the page
  searches by itself, and pauses meanwhile. A search to the limit takes a few seconds.

## Nervous shoppers

- In the editor, each shopper has a Nervous switch, which is off for a new one. Switching it is one
  edit. It's part of the shopper, so the par, the stars, the kept game and the link all follow it.
  Nobody in the twelve days is nervous.
- While a nervous shopper is in the shop and has no sugar, she panics if she sees a bare shelf near
  her, at either of her looks. A shelf is bare when it has no bags, and near when it's at most two
  columns and two rows from her tile.
- **A bare shelf that a rack or a screen hides doesn't frighten her,** however near it is. The ticket
  says only "near", but the brief says that a shopper panics only at something in her line of sight.
- If a basket or too few bags frightens her at the same look, that's the cause instead.
- The trace says that she "saw a bare shelf", however many there were, and the replay draws a line to
  each.
- A shop in which nobody is nervous has the link, the stars and the game that it had before anyone
  could be.

## What the board shows

- For a calm shopper with no sugar and a shelf still to come, the view says how many bags she can see
  from that shelf, as the shelves and screens on show stand, and how many she needs. It's red if
  that's too few.
- A nervous shopper's count is also red if she would see a near bare shelf from any tile of her route,
  from her next step up to and including the one beside that shelf. It then adds "She will see a bare
  shelf in 2 turns.", for the first such tile.
- **The view ignores baskets, and what others may take first,** so a shopper whose view is green can
  still panic. Every other view that you ask for is green.
- Whenever the shop stands still, which includes a paused replay, nothing on the board is over a tag
  or a bubble's number. If someone is on a tag's tile, it goes beside her, or in a crowd over her coat.
  Where a tile can't fit all its tags, the latest are left to the list of shoppers.
- While the shop stands still, no outline or line is over a shelf's count, in play or in the editor.
- Each route ends inside the board, at her door.
- Red means panic, and green means calm. Every tag has a contrast of 4.5 or more, and the seven
  shoppers' colors are easy to tell apart.
- With forced colors, light or dark, every number is shown whole, and text off the board has a contrast
  of 4.5 or more, except on a disabled control. What's chosen is still marked.
- The page fits any window from 320 pixels wide, with the usual size of text. Larger text needs more.

## What's proved

These hold on any day, in any shop and for any play, unless the program stops on a failed check, such
as a number that's too large. They're about the game's rules, and the history that the replay is made
from. **What the page draws, and how it passes things to and from those rules, is only tested.** That
includes your clicks, the browser's storage, links, and turning the editor's tiles and shoppers into a
shop to check and play.

**Bags and turns**

- Bags on shelves, in baskets and sold always add up to the starting stock. No count is negative,
  no shelf or basket is overfilled, and a calm shopper never has more than one bag.
- A turn begins with your move. Moving a stack empties its shelf or fills the other, and a screen goes
  to a free stand. Neither changes anything else.
- Each turn takes everyone one tile along her route. She buys what's in her basket when she steps out
  of the door, and not when she takes it.
- At a shelf, a calm shopper takes her one bag and a worried one fills her basket to four, unless the
  shelf runs out. So nobody ends a turn beside a bag that she wants, except a shopper who has one bag
  and panicked on that turn. That she panicked too late to take more is only tested.
- A day is won exactly when every shopper has bought a bag, and lost exactly when one has left with
  none. It earns the stars that the rules give, measured against its par.
- A day isn't settled while anyone has no sugar. The rest of what makes it settled is only tested.

**Panic**

- A shopper panics only because of something in her line of sight. It's one of these:
  - Someone's basket of two or more bags. Nothing else can frighten a shopper who has sugar.
  - Too few bags on all the shelves that she can see, when she's beside a shelf.
  - A bare shelf near her, if she's nervous, and neither of the others frightens her at that look.
- Something is in sight exactly when the straight line to it touches no rack's or screen's tile, even
  at an edge or a corner. What blocks the view one way blocks it the other way too.
- Nobody is worried or has sugar before the first step. When a turn ends, no calm shopper has anything
  in sight that should frighten her. A worried one stays worried.
- The history has one panic for each worried shopper, and no other. Each names its cause, and has the
  screens and the shoppers where they stood on that turn. The trace is given each once, in order, with
  whose basket it was caught from, if anyone's.
- For each panic and each count, the replay is given lines from her tile to what she saw: the basket,
  all the shelves in sight, or the bare ones that frightened her. None goes through a rack or a screen.
- The count for a shopper's next shelf is of the bags in sight from there, as the shelves and screens
  now stand. It's too few exactly when it's less than she needs. It warns of a bare shelf exactly when
  one would frighten her on a step up to there, and gives the first such turn.
- A count is green only if neither too few bags nor a bare shelf would frighten her, from her next step
  to her next shelf, as the shelves and screens stand. Who gets a count, and that it's red only for
  those two reasons, are only tested.

**Kept games**

- All of the above holds for a game that was kept, too, whatever the browser hands back.
- If the browser hands back what was saved, you get exactly the game that you left, with all of its
  history, or a fresh one if it was settled. A damaged game never comes back in part.
- Restart goes to the opening, or does nothing if you're there. Undo straight afterwards gives back
  exactly the game that you abandoned. It doesn't after a move, a wait, a reload or opening something
  else.

**Your shops**

- The editor's list of problems is empty exactly when a shop keeps the rules for its supplies, its
  routes and its shoppers never meeting. Which problems it lists is only tested.
- A shop that you're allowed to play keeps those rules, and can be won at its par. That's checked each
  time, by playing the win that the search found. **That no play beats the par is only tested,** and so
  is that a shop which can be won is allowed, unless it's too tangled.
- The text that's written for a shop, in a link or in storage, reads back as exactly that shop.
  Refusing a damaged one is only tested.
- Two shops whose tiles or shoppers differ get different names to keep their stars and games under.
  That no shop gets a day's name is only tested.
- A shop is deleted only after you've answered a question with a yes. That it's the shop you were asked
  about is only tested.

## What's only tested

- Which moves are allowed, the order of a turn's looks and grabs, how many bags a scene says were
  taken, and how far undo goes back. Random games on the twelve days, on variations of them and on
  random shops, with and without nervous shoppers, are compared turn by turn with a plain model of the
  rules in rules/model.tests.
- That a day is settled just when everyone has sugar and no panic is to come, and that it ends with the
  stars that were saved then, by that model and by examples.
- That every day can be won and is lost by doing nothing, and that each day's and shop's par is the
  best play. The search is compared with trying every game on small shops, and with following every
  position of the model on random ones, with and without nervous shoppers.
- All that the page draws and says. One game on each day is played in Chromium and replayed. At every
  look, the racks, screens, stacks, shoppers, lines, caption and buttons' names are read back, and the
  lines are held against the racks and screens as drawn. The trace's tree is checked on each day too.
- The words and the color of each shopper's view, on the twelve days and in random nervous shops.
- That the shortcuts work wherever the focus is during play, that the keys reach every tile of a route,
  and that a small window shows the board when the trace or a shopper is chosen.
- When a game is saved and brought back, and that no star is lost. Random play, slips, reloads and
  changes of day are compared with a plain model. Bad saves, full storage and tabs are by examples.
- That the tags have room, on every board that the twelve days can show, and that only the latest are
  left out in random shops. What's painted over a tag, a number or a shelf's count is read from
  Chromium, on each turn of two games a day. So are the routes' ends, and the page's fit at eight widths.
- The colors, by the pixels that Chromium paints in light and dark: the tags' contrast, how far apart
  the seven are, and which looks are red or green. That's test/colors.cjs, which needs `--scripts`.
- Forced colors, by the pixels too, in the editor, in play and in the dialogs, at two widths. That's
  test/high_contrast.cjs, which has only Chromium's two emulated themes.
- The editor, by pointer, touch and keys, and links, and what a shop keeps, by examples.
- That a link's check disturbs nothing else. Five kinds of thing that may be open, and nine that you
  may do meanwhile, are compared with a browser that never got the link.
- That a route's tiles come into view with room to scroll, on touch screens of random sizes. Those are
  Chromium's emulation, and not real phones.
- That the Nervous switch reaches the game, that nobody in the twelve days is nervous, and that a shop
  with nobody nervous has the link and the name for its stars that it had before, by examples.
- That the page goes on answering during the longest searches, and that typing outlasts a link's check,
  on a real clock. That's test/searching.cjs, which also needs `--scripts`.
- The forecast, the routes, the flying bags, the hints and the controls, by examples.

## The code

It's in site/src. rules/ has the rules and their claims, with no vars or views, and shop.stet is the
place to start. session.stet holds the state, progress.stet saves it, board/ draws the shop, and panels/
has the rest. The claims about the lines of sight that are drawn are in board/sightlines.stet.

A shop of your own goes from rules/design.stet, through problems.stet and solver.stet, to playable.stet.
editor/ changes it, shops.stet keeps it, sharing.stet has its links, and screens.stet says what's open.

The page uses Stet's look, icons, dialog, shortcuts, tooltips, tree_view and sortable's dragging, and
the editor uses extra/undo. A game leaves that out, since it already keeps its moves. Also left out are
sortable's lists, since nothing is put in order, its dragging for routes, since drawing one carries
nothing, and data_table, since the editor's shoppers are a form whose order is fixed. A link's notice
isn't a toast, because it has to stay until the next link takes it down.

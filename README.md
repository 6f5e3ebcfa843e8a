# Plenty of Sugar

There is enough sugar for everybody, provided that nobody thinks otherwise. You're the grocer, in a
puzzle of twelve days. Each turn you move one stack or one display screen, or wait, and then every
shopper takes a step. You win when they have all left with sugar.

Drag a stack or a screen, or choose it and then its new place. The line under the board says what
the next turn will bring. Choose a shopper, or a tile on a route, to see the view from there. After
a panic, "How the panic spread" takes you back to what each shopper saw. Hint shows the best
move, and Rules has the keys.

    stet run --watch    # serves it at http://127.0.0.1:8080
    stet test           # some tests need Chromium
    stet prove

It's written in Stet, whose pages are experimental, and it has only been tried in Chromium.

## The rules

The brief is in SPEC.md. Where it was silent, these were decided.

- A shelf holds six bags. A stack moves whole, except that what doesn't fit stays behind. A screen
  moves to any free stand.
- Shoppers see all around them, at any distance. A rack or a screen blocks any line that touches its
  tile, even at a corner.
- Nobody looks before the first step. So a shopper who's beside a shelf at opening, as Ada is on day
  9 and Cora on day 12, doesn't count there, while one who comes in later on the same tile does.
- After each step, a shopper with no sugar who's beside a shelf counts all the bags in sight. If there
  are enough for her, she takes one, or walks on if that shelf is empty. Otherwise she panics.
- A worried shopper stays worried, and takes from each shelf she passes until she has four bags.
- A basket with two or more bags alarms whoever sees it. One bag alarms nobody, whoever has it.
- After the step, shoppers look and grab in the order they're listed. Then they all look again.
- The day is lost as soon as anyone leaves with nothing. A win earns one star, a win with the fewest
  possible panics two, and one that also has the fewest moves three. Waiting and undoing are free.
- The browser keeps your stars and your day, but not a game in progress.

## What's proved

These hold for any level and any play, unless the program stops on a failed guard.

- Bags on shelves, in baskets and sold always add up to the starting stock. No count is negative,
  no shelf or basket is overfilled, and a calm shopper never has more than one bag.
- A shopper panics only because of something in her line of sight. For each worried shopper, the
  game's history has a scene that names the cause: either a basket of two or more bags, or all the
  shelves she could see, which held too few. In that scene, no rack or screen is between them.
- When a calm shopper looks around, she overlooks nothing that should frighten her.
- A day counts as won just when every shopper has bought a bag.
- What blocks the view one way blocks it the other way too.

## What's only tested

- Which tiles a line of sight touches, against a slow walk along the line. The proofs above rely on
  that, and on the check of when a shopper counts: that she's beside a shelf and has no sugar.
- Walking, buying at the door, how many bags a move or a grab takes, the order of a turn, undo and stars.
- That every level can be won, is lost by doing nothing, and has the best play as its par. The search
  that finds this is compared with trying every game, on small shops.
- All that the page draws and says, including the lines that point to what a shopper saw, and its
  controls and saving.

## The code

It's in site/src. rules/ has the rules and their claims, with no vars or views, and shop.stet is the
place to start. session.stet and progress.stet hold the state, board/ draws the shop, and panels/
has the rest.

The page uses Stet's look, icons, dialog, shortcuts, tree_view and sortable's dragging. It leaves out
extra/undo, since a game already keeps its moves, and sortable's lists, since nothing is put in order.

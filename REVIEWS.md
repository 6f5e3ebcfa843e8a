# Reviews

## 2027-01-09, of 8edc658

**No bug found.** Everything below was tried on the built page, in Chromium.

- 909 random shops, with about half their shoppers nervous, were opened by link and compared with a
  model written afresh from README.md. It agreed on every par, and on the 196 that can't be won. One
  random game in each of the rest agreed on the stars, or if it was lost, on the trace and the shelves.
- About 11,000 random clicks, drags, keys and reloads, in play and in the editor, gave no error, and the
  bags always added up.
- Doing things twice, and getting work back: double clicks on Restart, Copy day, New shop and Edit;
  Undo after removing a shopper; keys under a dialog; two windows on one shop; and Back to an editor
  whose shop had changed meanwhile.
- Storage that's full, refused or damaged; links with junk after them; and titles with emoji, markup,
  Hebrew, an input method, only spaces, or too many letters.
- Each day's copy with more and more of its shoppers nervous, 40 shops with up to 5 shelves and 4
  stands, and 60 quick edits during a search. No answer took more than about 3.5 seconds.
- Dragging in six shapes of window. At 320 wide: seven nervous shoppers, a title of 30 Ws, and a trace
  five deep.

### For the owner to decide

An owner could fairly want each of these, so none is counted as a bug. README.md gives the first four.

1. **A nervous shopper ignores a near bare shelf that a rack hides.** The ticket says only "near", and
   SPEC.md says "in her line of sight". It matters more than it sounds, since a rack blocks a line even
   at its corner, so a shelf set in a row of racks is hidden from along its own aisle. Copy day 1, make
   Ada nervous, move shelf 1's stack to shelf 2, and wait twice. She's near the bare shelf on turns 1
   and 2, and stays calm. On turn 3 she "saw 0 of the 4 bags she hoped for". By the ticket alone, she
   "saw a bare shelf" on turn 1. In copies of days 1 to 4, 6, 8 and 11, making everyone nervous leaves
   the par as it was.
2. **Her view is green when a bare shelf is going to frighten her.** In the ticket's case 3, choose Ada
   at the opening. It says "From her next shelf, Ada can see 6 bags, and needs 1.", in green, though if
   you only wait she panics on turn 2. The ticket keeps the count, but green means calm.
3. **A tab that was left open overwrites a longer game, with no warning.** Open one shop in two tabs.
   Wait three times in the first, and once in the second. The kept game is now the one wait.
4. **A shop that can be won may be refused as too tangled.** `tangled_shop`, in rules/samples.tests,
   keeps every limit and has a best play of 7 moves and 1 panic, but can't be played or shared. Hint
   gives up in `unforgiving_shop` after one wait. None of the 40 large shops above reached the limit.
5. **"Stars that you've earned are never lost" needs room in storage.** With it full, win day 1 and
   reload: it has no stars. A shop that came by link goes the same way, and its link has by then left
   the address bar. The page does say "Your changes couldn't be saved on this device."
6. **Z doesn't undo a change to Arrives or Needs while that list has the focus,** which it has just after
   the change. The Undo button works, and so does Z on the Nervous switch.

## 2027-01-09, a second review, of ea1d11a

**Two bugs found,** both in how the page is shown, and none in the rules. Everything below was tried on
the built page, in Chromium. Phones and high contrast were emulated, and no real device was used.

### Bugs

1. **On a small phone held sideways, choosing a route traps you on the board, and trying to scroll
   spoils the route.**
   - Input: a touch screen of 667 by 375. Copy day 1, and tap Ada to draw her route. Then swipe up from
     the middle of the screen, to get to the buttons. It's the same at 640 by 360 and 740 by 360, and
     after "Add a shopper".
   - Right: the rest of the editor can still be reached. The ticket for shops asks for an editor that
     works by touch alone, and README.md says that the page fits any window from 320 wide.
   - Seen: the page jumps to the board, which fills the screen, with no button in view. A swipe doesn't
     scroll, even on the wall or with two fingers. It adds steps to her route, which are kept at once,
     so "1 move, no panic" becomes "Mend 2 problems first.", out of sight. The ways out are to turn the
     phone, to swipe in the 8 pixels at either edge, or to reload, after which Undo can't take those
     steps back. At 844 by 390, the margins are wide enough to scroll by.
2. **In high contrast, the editor shows a need of 12 as "1", and doesn't show when anyone arrives.**
   - Input: turn on forced colors, light or dark, as a Windows contrast theme does. At 1280 by 800, edit
     a shop in which Ada arrives on turn 0 and needs 12, and Bea arrives on turn 2 and needs 1.
   - Right: the lists read 0 and 12, and 2 and 1, as they do in ordinary colors. Any owner would call a
     wrong number wrong.
   - Seen: both Arrives lists look blank, and both Needs lists read "1". The shop itself is unharmed.
     Also, in play with the light theme, a chosen shopper's name and news are white on cream in the
     list of shoppers, and can hardly be read.

### What else was tried

- One game in each of 959 random shops, with about a third of their shoppers nervous, was compared with
  a new model. On all 7,454 turns, Hint gave a best move or rightly said that it was too late, and the
  forecast and the list of shoppers were right. So were the counts for a next shelf that were sampled,
  the stars, and the caption, shelves and lines in all 17,205 scenes of the replays.
- By that model, no day has more than 23,654 positions, so Hint can't reach its limit on one.
- Shortcuts with the focus on a button that has just been disabled, with Caps Lock, with Ctrl or Alt, and
  held down. The trace and the replay by keys. Double clicks on Next day and on Delete's answer.
- A shop, its stars and its game that were saved by the page as it was before nervous shoppers.
- 500 shops in Days, a browser that reports one core, dragging a stack by touch with the phone either
  way up, and Share on a site without HTTPS.

### For the owner to decide

The first review's six still stand. None of these is counted as a bug.

1. **A tile's only tag may be left off the board.** README.md allows for the latest being left out, but
   a shopper on a door's tile at the right wall, with another waiting outside, may leave room for none.
   Put a shelf of 4 at (8, 2). Ada arrives on turn 0 and walks (9, 3), (9, 2), (9, 3), and Bea arrives
   on turn 2 and walks (9, 2), (9, 3). Each needs 1. After one wait, Bea's "in 1" is only in the list.
   A tile had no tag in 8 of the 959 games.
2. **A link that's slow to check takes over whatever you've opened since.** Open one, choose New shop,
   and type a title. When the check ends, the linked shop replaces the editor in mid-word.
3. **"Fits any window from 320" needs an ordinary size of text.** With the browser's font at 24 pixels,
   day 12 is 372 wide in a window of 320. It fits one of 390.

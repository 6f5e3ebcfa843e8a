# Reviews

## 2027-01-09, of 8edc658

**No bug found.** Everything below was tried on the built page, in Chromium.

- 909 random shops, with about half their shoppers nervous, were opened by link and compared with a
  model written afresh from README.md. It agreed on every par, and on the 196 that can't be won. One
  random game in each of the rest agreed on the stars, or if it was lost, on the trace and the shelves.
- About 11,000 random clicks, drags, keys and reloads, in play and in the editor, gave no error, and the
  bags always added up.
- Doing things twice, and getting work back: double clicks on Restart, Copy day, New shop and Edit;
  Undo after removing a shopper; keys under a dialog; two windows on one shop; and Back to an editor
  whose shop had changed meanwhile.
- Storage that's full, refused or damaged; links with junk after them; and titles with emoji, markup,
  Hebrew, an input method, only spaces, or too many letters.
- Each day's copy with more and more of its shoppers nervous, 40 shops with up to 5 shelves and 4
  stands, and 60 quick edits during a search. No answer took more than about 3.5 seconds.
- Dragging in six shapes of window. At 320 wide: seven nervous shoppers, a title of 30 Ws, and a trace
  five deep.

### For the owner to decide

An owner could fairly want each of these, so none is counted as a bug. README.md gives the first four.

1. **A nervous shopper ignores a near bare shelf that a rack hides.** The ticket says only "near", and
   SPEC.md says "in her line of sight". It matters more than it sounds, since a rack blocks a line even
   at its corner, so a shelf set in a row of racks is hidden from along its own aisle. Copy day 1, make
   Ada nervous, move shelf 1's stack to shelf 2, and wait twice. She's near the bare shelf on turns 1
   and 2, and stays calm. On turn 3 she "saw 0 of the 4 bags she hoped for". By the ticket alone, she
   "saw a bare shelf" on turn 1. In copies of days 1 to 4, 6, 8 and 11, making everyone nervous leaves
   the par as it was.
2. **Her view is green when a bare shelf is going to frighten her.** In the ticket's case 3, choose Ada
   at the opening. It says "From her next shelf, Ada can see 6 bags, and needs 1.", in green, though if
   you only wait she panics on turn 2. The ticket keeps the count, but green means calm.
3. **A tab that was left open overwrites a longer game, with no warning.** Open one shop in two tabs.
   Wait three times in the first, and once in the second. The kept game is now the one wait.
4. **A shop that can be won may be refused as too tangled.** `tangled_shop`, in rules/samples.tests,
   keeps every limit and has a best play of 7 moves and 1 panic, but can't be played or shared. Hint
   gives up in `unforgiving_shop` after one wait. None of the 40 large shops above reached the limit.
5. **"Stars that you've earned are never lost" needs room in storage.** With it full, win day 1 and
   reload: it has no stars. A shop that came by link goes the same way, and its link has by then left
   the address bar. The page does say "Your changes couldn't be saved on this device."
6. **Z doesn't undo a change to Arrives or Needs while that list has the focus,** which it has just after
   the change. The Undo button works, and so does Z on the Nervous switch.

# Reviews

## 2027-01-09, at a9cbf4c

I tried the built site in Chromium, with its real worker, by mouse, keys and emulated touch.

- On 53 random made beaches, I mixed words, stumbles, hints, trials, reloads and Start over, and
  compared the screen with a model of the rules that I wrote apart. It never differed in some 2,200
  comparisons of par, guesses and steps, nor in the hints, endings and best results.
- Double clicks and taps on "Back to the maker" at 16 screen sizes, two tabs, full storage, damaged
  saves, a refused clipboard, odd names, broken links, 200 saved beaches and a very slow beach.

### Bugs

**1. On a tablet, a double tap on "Back to the maker" changes the layout.**

- Input: a touch screen of 1180 by 700. Open the maker on First Flutter, tap the fox, tap "Move
  right" and "Try it", and win with CARPET, WHISKER. Tap the ending's "Back to the maker" twice on
  its arrow, at (815, 310), 60 to 300 ms apart.
- Right: the fox is at row 7, cell 7, with par 2, as he is after one tap. By rule 18 the maker has
  the layout that was left there, and the ticket says that trying a beach never changes it.
- Seen: he's at row 5, cell 15, the maker says "The fox is in the dunes", and Save is disabled.
  There's no undo. It's the same after a loss, and toward the button's left end at 1280 by 800 and
  1366 by 768. The phone sizes were fine.
- With a mouse at 1280 by 800, a double click on a link's "Not now" does the same. Choose the fox in
  the maker, open a link in that tab, and double-click: he goes from row 7, cell 6 to row 9, cell 11.

**2. A reload can give a game its beach's old name back.** This one is small.

- Input: save First Flutter with the fox one cell right as "Head Start", choose it, and type CA.
  Open the maker, save it as "Flying Start", and go back. Remove Flying Start, and reload.
- Right: the game is still on "Flying Start", as the header said just before. By rule 10 it comes
  back exactly as it was left, and by rule 15 removing a beach leaves its game alone.
- Seen: it's on "Head Start". Its letters, guess and steps are right.

### For the owner to decide

I tried each of these. README.md allows or mentions them, but they could hurt a player.

- **Unsaved work in the maker goes without a question,** on "Back to the game", on a reload, even
  during a trial, and on a link's Play.
- **A link's Play drops the game in progress,** and the offer doesn't say so. If the beach is
  already in My beaches, Play also replaces the player's name for it with the sender's.
- **A second tab can erase a game.** Play CARPET and type PU, lose in another tab, and reload the
  first: it has no words. So does typing on with full storage and reloading, with no warning.
- **One unreadable beach hides all of My beaches.** With two saved, I edited one's nest off the
  grid. The list was empty, with no notice, and the next Save left only the new beach. The old text
  is copied to `beaches.unread`, which the page never shows. README.md promises a reason for a
  damaged beach, but that's only so while it can be read.
- **A hint can suggest starting over when there's a win.** It does on The Old Fox after CARAT,
  CARAT, where CARAT, GRAVEL, CARTON, PLANKTON, PLANT, PLASTIC, GRANNY hatches two chicks.
- **A hint's advice is gone after a reload,** though it still costs its chick. Asking again is free.
- **A trial's hint costs nothing,** so one can try a copy of the current beach, take hints, and go
  back to hatch three chicks. Start over allows much the same.
- **A hint freezes the page on a slow beach.** On the one that README.md times at 0.6 seconds, it
  took 1.5 here. In the middle of a word on another that I found, it took 2.4 to 3.6.

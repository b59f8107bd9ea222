# Reviews

## 2027-01-09, at a9cbf4c

I tried the built site in Chromium, with its real worker, by mouse, keys and emulated touch.

- On 53 random made beaches, I mixed words, stumbles, hints, trials, reloads and Start over, and
  compared the screen with a model of the rules that I wrote apart. It never differed in some 2,200
  comparisons of par, guesses and steps, nor in the hints, endings and best results.
- Double clicks and taps on "Back to the maker" at 16 screen sizes, two tabs, full storage, damaged
  saves, a refused clipboard, odd names, broken links, 200 saved beaches and a very slow beach.

### Bugs

**1. On a tablet, a double tap on "Back to the maker" changes the layout.**

- Input: a touch screen of 1180 by 700. Open the maker on First Flutter, tap the fox, tap "Move
  right" and "Try it", and win with CARPET, WHISKER. Tap the ending's "Back to the maker" twice on
  its arrow, at (815, 310), 60 to 300 ms apart.
- Right: the fox is at row 7, cell 7, with par 2, as he is after one tap. By rule 18 the maker has
  the layout that was left there, and the ticket says that trying a beach never changes it.
- Seen: he's at row 5, cell 15, the maker says "The fox is in the dunes", and Save is disabled.
  There's no undo. It's the same after a loss, and toward the button's left end at 1280 by 800 and
  1366 by 768. The phone sizes were fine.
- With a mouse at 1280 by 800, a double click on a link's "Not now" does the same. Choose the fox in
  the maker, open a link in that tab, and double-click: he goes from row 7, cell 6 to row 9, cell 11.

**2. A reload can give a game its beach's old name back.** This one is small.

- Input: save First Flutter with the fox one cell right as "Head Start", choose it, and type CA.
  Open the maker, save it as "Flying Start", and go back. Remove Flying Start, and reload.
- Right: the game is still on "Flying Start", as the header said just before. By rule 10 it comes
  back exactly as it was left, and by rule 15 removing a beach leaves its game alone.
- Seen: it's on "Head Start". Its letters, guess and steps are right.

### For the owner to decide

I tried each of these. README.md allows or mentions them, but they could hurt a player.

- **Unsaved work in the maker goes without a question,** on "Back to the game", on a reload, even
  during a trial, and on a link's Play.
- **A link's Play drops the game in progress,** and the offer doesn't say so. If the beach is
  already in My beaches, Play also replaces the player's name for it with the sender's.
- **A second tab can erase a game.** Play CARPET and type PU, lose in another tab, and reload the
  first: it has no words. So does typing on with full storage and reloading, with no warning.
- **One unreadable beach hides all of My beaches.** With two saved, I edited one's nest off the
  grid. The list was empty, with no notice, and the next Save left only the new beach. The old text
  is copied to `beaches.unread`, which the page never shows. README.md promises a reason for a
  damaged beach, but that's only so while it can be read.
- **A hint can suggest starting over when there's a win.** It does on The Old Fox after CARAT,
  CARAT, where CARAT, GRAVEL, CARTON, PLANKTON, PLANT, PLASTIC, GRANNY hatches two chicks.
- **A hint's advice is gone after a reload,** though it still costs its chick. Asking again is free.
- **A trial's hint costs nothing,** so one can try a copy of the current beach, take hints, and go
  back to hatch three chicks. Start over allows much the same.
- **A hint freezes the page on a slow beach.** On the one that README.md times at 0.6 seconds, it
  took 1.5 here. In the middle of a word on another that I found, it took 2.4 to 3.6.

## 2027-01-09, a second review, at c3a7649

The code is as it was, so the two bugs above still stand. I looked where that review didn't, on the
built site in Chromium. All touch was emulated.

- The beaches' tips against a search of my own, typing with two thumbs, a reset of the graphics,
  storage that fills and then has room, and the maker's lists of stones and words.
- I found nothing wrong with two years of tides (the slowest opened in 0.4 seconds), four time
  zones, winning The Old Fox on 13 sizes of touch screen, 2,400 random drags, fingers and keys in
  the maker, a worker that won't load, blocked storage, Back from another page, an offer in dark
  mode, or links with a query or huge numbers.

### Bugs

**1. On a phone, two taps that overlap type neither letter.** That's how quick thumbs type.

- Input: a touch screen of 390 by 800, on First Flutter. Tap C and A. Put one thumb on R, put the
  other on P just before the first lifts, and lift that too. Tap E, T and Enter.
- Right: CARPET is played, and he's 5 steps from the nest. Each key was pressed and let go, in
  order, and by rule 2 each letter moves him. With a gap between the two taps, both count.
- Seen: R and P are both dropped, with no notice. The word is "CAET unlisted: free move", and he's 2
  steps from the nest. Letters can't be taken back, so that game can now hatch one chick at most.

**2. Twin Dunes says "Either dune will do", but no game can be won in the right-hand one.**

- Input: choose Twin Dunes, and follow its tip toward the dune on the right, which is the nearer to
  the fox and has LIME in it.
- Right: some way of playing wins there, or else the tip doesn't say so.
- Seen: none does. My model of the rules went through all 1,379,072 positions that can arise between
  words, with every stumble and no limit on words, and each win was in the left dune. The page agrees
  as far as it looks: remove Dune 1 in the maker, and it says "It can't be won in 6 listed words or
  fewer."

**3. On a phone, a double tap on a word in the maker's list moves the chosen piece.** It's like the
first bug above, but by another control, and at the size that was fine there.

- Input: a touch screen of 390 by 800. Open the maker on First Flutter, and tap the fox and then
  "Add a word". Tap BUNCH twice, at (297, 199), 80 or 250 ms apart.
- Right: BUNCH is listed, and the fox is still at row 7, cell 6, as he is after one tap.
- Seen: he's at row 7, cell 12, and the maker says "The fox is in the dunes." There's no undo.

**4. The dunes vanish when the browser resets its graphics,** as it does if the GPU's process dies.

- Input: run Chromium with canvases on the GPU (`--use-angle=swiftshader --ignore-gpu-blocklist
  --enable-unsafe-swiftshader --enable-gpu-rasterization`), and type CAR on First Flutter. Send
  DevTools' `Browser.crashGpuProcess`, wait for the canvases to be restored, and play on.
- Right: the whole picture comes back, since the dunes are the goal.
- Seen: the fox, nest and stones come back on bare sand, with no dunes or cells. Two words and 20
  seconds later they were still missing, and a reload brought them back. A maker that was open
  showed nothing but its dune's number.

**5. After one failed save, a tab can go on refusing to save when there's room.** This one is rare,
and the page does say that it hasn't saved.

- Input: fill the storage, win First Flutter, and free the storage. Win Second Thoughts in another
  tab. Back in the first, win Once Bitten with SHEET, MONKEY, SHEET, and reload.
- Right: Once Bitten's three chicks are kept, since the browser will save them now.
- Seen: "Your changes couldn't be saved on this device", and only Second Thoughts has chicks.
- My beaches does the same. After one "Not saved", free the storage and save a beach in another tab.
  Each Save in the first then says "Not saved". With no other tab, the next Save works.

### For the owner to decide

- **Start over can be just above the keys, and doesn't ask.** On The Old Fox at 667 by 375, a tap 5
  pixels above the O key threw away two words and four letters.
- **Notices cover a phone's keys.** At 390 by 800, a refused link's hides 16 of them, Enter too, for
  15 seconds unless it's closed. The top row still types, so tapping out CARPET gave RPE, and lost.
  "Copied." hides seven, and is still there after "Next beach".
- **A tap on the beach to close the maker's list of words also moves the chosen piece.** On a phone
  the list lies over the beach, and a stone that has just been added is still chosen.

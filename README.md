# The Broken Wing Trick

This is a word puzzle that runs in a browser. You're a plover, and a fox is near your nest. Stones
around the beach carry words, and he runs toward whichever one he thinks you're spelling. So you
start one word and finish another, again and again, until you've led him off into the dunes.

There are twelve beaches, and a new one each day, called the tide. You can also make a beach of your
own, try it out, and send it to a friend as a link.

## Running it

It's written in Stet, whose pages are experimental, and it has only been tried in Chromium. You need
Node 22.15 or later, and the tests also need Chromium.

    stet run --watch    # serves the game at http://127.0.0.1:8080
    stet prove          # proves the claims
    stet test           # runs the tests
    stet test --scripts # also runs site/test, on the built site
    stet release        # writes the site to site/dist

## Playing it

A first visit opens on First Flutter, with the fox 3 steps from the nest. Type these three words,
and press Enter after each.

| Type | He runs toward | His steps from the nest, after each letter |
|-|-|-|
| CARPET | CARP, until the E | 4, 5, 6, 7, 6, 5 |
| PUFFIN | PUFF, until the I | 6, 7, 8, 9, 8, 7 |
| WHISKER | WHISK, until the E | 8, 9, 10, 10, 11, 10, 9 |

He's now in the dunes, and the page says "3 chicks hatched!"

Space ends a word too, and a phone gets keys of its own. Point at a word in your list, or tap it, to
rehearse where it would take him. If you've tabbed to a button, Escape or a click on the beach takes
you back to your word. The button with the map opens the list of beaches, and "Make a beach" there
opens the maker.

To move a piece in the maker, drag it, or choose it and then its place, or use the arrow buttons. A
dune is held by its number. On a keyboard, Tab chooses a piece, the arrows move it, + and - resize a
dune, and Delete removes a dune or a stone.

## The rules

### The game

1. **His guess depends only on the letters typed so far and his record of tricks.** A stone tempts
   him if its word begins with those letters, and there are more letters than times that it has
   fooled him. Of those he picks the one that has fooled him least, then the shortest, then the
   first in the alphabet. If none tempts him, he thinks of the eggs.
2. **Each letter moves him one step** toward his guess, unless he's already standing on it.
3. **Letters can't be taken back.** They stay until the word ends, or you start over or choose
   another beach. Making a beach, removing one or opening a link never takes one back.
4. **He learns.** When a word ends, each stone that he ran toward counts one more trick, unless it
   was the very word that you typed. A trick shows as a scratched letter.
5. **An unfinished or unlisted word is a stumble, and gives him a free move** toward the nest. He
   wins back any ground that the word cost him, and one step more.
6. **You win if he's in the dunes when a listed word ends,** and you lose as soon as he's at the
   nest. Each beach shows its list of words, and you can use each as often as you like.
7. **His guess is always visible,** over his head and in the panel that counts his steps.
8. **A win hatches a chick.** It hatches a second if there was no stumble, and a third if it was
   also within par and had no hint. Each beach's best result is kept, and is never lowered. Only the
   twelve beaches count toward the total of 36.
9. **A hint looks six listed words ahead,** or seven before it says to give a word up. It never
   plans a later stumble, so it can suggest starting over when a longer way would still win. It
   stays while you type its word, and goes with any other letter. Start over forgives a hint.
10. **Par is the fewest listed words that win without a stumble.** A tide's par is four, and
    everyone gets the same tide for the same date. A made beach's par is never saved or sent, and is
    worked out afresh in each visit.

### Coming back later

11. **A reload or a later visit brings the game back as it was left,** with no replay and no sound.
    A hint still costs its chick, though its advice is gone. A beach that was only chosen or started
    over comes back too, and a tide does under its own date, even if the clock has gone back. A game
    that's won or lost doesn't come back, and a visit then opens at the first beach that hasn't been
    won.
12. **Only one game is kept, however many tabs are open.** It's the one in which you last typed,
    ended a word, took a hint, started over or chose a beach, even the beach that you were already
    on. So a reload can bring back another tab's game, or none if that one is over. Opening a tab
    changes nothing that's kept, and no other tab can change the game on your screen.
13. **Trouble with storage doesn't stop the game.** A kept game that's damaged or names no beach is
    ignored, and best results are untouched. If the browser won't save a move, the game plays on,
    and what was kept of it is dropped so that it can't come back with letters missing. Each move is
    handed to the browser at once, but one that's killed outright can lose its last minute of saves.

### Making and sending a beach

14. **The maker opens a copy of the current beach,** as it was before any letter. The game waits,
    and nothing that's typed meanwhile counts in it. After each change the maker stays responsive,
    and shows the par or says what's wrong. It never shows an earlier layout's par. "Back to the
    game", a link's Play and a reload each drop unsaved changes without asking.
15. **A beach can be saved, tried or played just when all of these hold.**
    - It has 1 to 9 stones and 1 to 11 listed words, with no repeats, from those that the twelve
      beaches and the tides use.
    - It has 1 to 3 dunes, each reaching 1 to 4 steps from its center. They may overlap or coincide.
    - Its name has 1 to 24 characters, once spaces at its ends are dropped. A character is a Unicode
      code point, so 🐣 is one and a flag is two.
    - The nest and the fox are on different cells, outside the dunes, and at least three steps from
      every stone.
    - Stones in the same or neighboring rows are more than three cells apart sideways.
    - Six listed words or fewer win it with no stumble.
16. **The same nest, fox, dunes, stones and words are one beach,** in any order. It has one best
    result and one entry in My beaches, and it goes by the name last saved, as does a game on it.
    Different beaches may share a name, but never a result. A dune that's there twice makes a
    different beach, and even an unchanged copy of a built-in beach has a result of its own.
17. **Saving or removing a beach neither starts nor ends a game.** If the browser won't save a
    beach, the page says so and still gives its link, and it stays in My beaches until the page is
    closed or reloaded. Removing asks first, and leaves the beach's best result alone. A saved beach
    that can be read but breaks rule 15 says why, and can only be removed.
18. **A link opens as exactly the beach that it was copied from,** and needs no server. It changes
    nothing until you choose Play, which ends any trial, closes the maker, saves the beach and
    chooses it. Your game carries on if it's on that very beach, and otherwise is dropped. Escape
    means "Not now", and after either answer a reload doesn't ask again. A link that can't be read
    or played is refused, with a notice.
19. **"Try it" starts a trial, which plays as the saved beach would and leaves nothing behind.**
    - It begins with no letters typed, on the usual screen, which says that it's a trial. It has the
      same par, guesses and steps, and it has rehearsals, hints and Start over.
    - It hatches no chicks. A win says "It works", with the number of words and the par. Either
      ending offers "Try again" and "Back to the maker", and no "Copy result".
    - "Back to the maker" is also in place of the button for the list of beaches, and ends it at any
      moment. The maker then has the layout and the name that were left there.
    - Your game waits, with its letters, scratches and any hint. Nothing in a trial changes that
      game, which game is kept, My beaches or any best result.

### Fingers and screens

20. **Each tap on a key counts once,** in the order in which the keys were pressed, whichever finger
    lifts first. A finger that slides more than 15 pixels is swiping, and types nothing, so a tap
    waits for any finger that's still on an earlier key. The second half of a double tap on a button
    that gave way to the keys types nothing.
21. **A double tap or click doesn't change the maker's layout by accident.** For half a second after
    one has uncovered the maker or closed one of its lists, no other changes the layout, wherever it
    lands. Uncovering is opening the maker, coming back from a trial, or closing a dialog or a
    notice. The same goes for a second tap in the place of one that scrolled the maker or moved its
    controls. The keyboard, the name, Save and "Try it" work meanwhile, and quick taps on one
    control all count.
22. **No notice covers a key or the panel with his guess.** It goes as near the bottom right corner
    as there's room, which on a small phone is over the header. If there are more than fit, they
    scroll. Each has a button that closes it.
23. **The picture comes back by itself** when the browser resets its graphics, in the game and in
    the maker, with the game or the layout as it was.

## Known limits

- If you rename the beach that you're playing and then remove it, the game has the old name after a
  reload.
- After a failed save and then a save in another tab, a tab can go on refusing to save.
- One unreadable saved beach hides all of My beaches, and the next Save replaces the list.
- A tap on the beach to close the maker's list also moves the chosen piece.
- Start over doesn't ask first, and it can be just above the keys.

## What is proved, and what is only tested

Look a rule up by its number. A proof holds for every beach and every order of keys, while a test
tries only some. Most proofs are about the code in site/src/rules, so for every rule, which key
makes which move and what the page shows are only tested.

A few proofs are about the page, and are marked †. They're experimental, and assume that Stet runs a
page as its model says. They say which controls can reach the functions that change the game and the
saves, so they wouldn't notice a new such function, or code that used the browser's storage
directly. The proofs about hints and par take a beach's words to be in capitals, which is tested.

- **Rule 1.** *Proved:* He guesses just as the rule says, and never leaves a stone while the letters
  still fit it.
- **Rule 2.** *Proved:* A step goes to a neighboring cell, on a shortest way to his goal, as
  directly as any could, and never off the grid. His trail has every step. Only the keyboard or the
  game's own keys can type a letter or end a word.†
  *Only tested:* He takes the expected one of two equally direct steps, and a rehearsal is drawn
  where he'd go.
- **Rule 3.** *Proved:* No move drops a letter. Only Start over and the choice of a beach, which
  includes a link's Play, can drop a game that's being played.†
  *Only tested:* Choosing the beach that you're already on keeps its game.
- **Rule 4.** *Proved:* His record changes just as the rule says.
  *Only tested:* The scratches are drawn.
- **Rule 5.** *Proved:* The free move is just as long as the rule says. It is a walk with every step
  toward the nest, and leaves him strictly nearer than when the word began or ended.
- **Rule 6.** *Proved:* A game is won and lost just as the rule says. Once it's over, neither a
  letter nor Enter changes it.
- **Rule 7.** *Proved:* Until he gives up, the bubble's words are his guess. Whenever the scene is
  drawn, so is the bubble, on top of any rehearsal. The place that's worked out for it is above him
  and inside the picture, wherever he is on the grid.
  *Only tested:* The animation keeps him on the grid. The panel and the bubble's pixels are read
  back at each edge and on a phone, though the pixels tell only SHEEP and SHELL apart by their
  letters. The panel stays in sight with the keys on 32 sizes of touch screen, from 320 by 480 and
  568 by 280 up.
- **Rule 8.** *Proved:* A game hatches just the chicks that the rule says, given its par and whether
  it had a hint, so a win with a stumble hatches exactly one. Recording a result keeps the better
  one, and changes no other beach's. Only the keys can record one.†
  *Only tested:* A win is saved and shown for the right beach, and the total is right.
- **Rule 9.** *Proved:* If a hint names a word and a number, that many listed words win, beginning
  with that one. If it says to give a word up, he can still be led off. It says to start over only
  if the solver finds no plan, and it stays true for as long as it's offered. Only a new game
  forgives it.†
  *Only tested:* A hint to give a word up is needed, which is checked up to three words ahead. A
  hint stays while its word is typed, and taking one is noted.
- **Rule 10.** *Proved:* The solver and a rehearsal foresee the game that typing gives. The solver's
  plan wins, no shorter one does, and it misses none within its limit. Every made beach that can be
  played has its true par, and every tide can be won in four words.
  *Only tested:* The twelve pars and a month of tides' are the fewest, by trying every list of
  words. A tide is found for each date of a year, and the tide of 2027-03-01 stays the same.
- **Rule 11.** *Proved:* An unfinished game's text reads back as that very game, so long as its
  beach is found again, and a hint still counts. A game that's over has no text. Outside a trial,
  each letter, word, hint and new game asks the browser to keep the game as it now is.†
  *Only tested:* The beach is found again, the browser gives the game back, and the picture shows it
  with no replay.
- **Rule 12.** *Proved:* The kept game is read only as the page opens. Only the keys, Hint, Start
  over, the choice of a beach and a new game after an ending can write it.†
  *Only tested:* Games are played in up to three tabs at once, and a spare key keeps nothing.
- **Rule 13.** *Proved:* No text reads as a game that's over, or as other moves than it lists, since
  that's checked on every read. Damage that spells another legal game can't be noticed. Keeping a
  game touches no best result.†
  *Only tested:* The page carries on with damaged saves and with full storage.
- **Rule 14.** *Proved:* Opening or closing the maker leaves the game as it was.† No code can give a
  made beach another layout's par.
  *Only tested:* The maker's controls work by mouse, keys and touch, and a link's Play drops its
  changes.
- **Rule 15.** *Proved:* A beach that's judged playable keeps every part of the rule, and one that's
  refused breaks some part.
  *Only tested:* The right stones and words are on offer, and Save and "Try it" are available
  together. The twelve beaches and a year of tides keep the rule.
- **Rule 16.** *Proved:* Sorting a beach's pieces loses none, and gives one layout whatever their
  order. Two made beaches share a result just when those layouts are the same. None shares one with
  a built-in beach or a tide, given that no name of those begins with "made ". Saving a layout again
  adds no second entry.
  *Only tested:* A beach is sorted and its name is trimmed before it's judged, and nothing else
  changes. A game takes its beach's new name.
- **Rule 17.** *Proved:* Saving or removing one beach loses no other, so long as the list can be
  read. Only Save and a link's Play add to the list, and a beach is removed only after a yes.†
  *Only tested:* The beach that's removed is the one that was asked about. Saving is tried from two
  tabs, and with full storage.
- **Rule 18.** *Proved:* The text in a link reads back as the same name and layout.
  *Only tested:* That text gets into the address and out again. Play, "Not now" and a refusal do
  what the rule says.
- **Rule 19.** *Proved:* A playable beach that's saved and judged again is the very same. Only "Try
  it" begins a trial, as a new game, and only "Back to the maker" or a link's Play ends one.† The
  game, its hint and the draft that were set aside then come back exactly.† During a trial no result
  is recorded, and the kept game isn't written.†
  *Only tested:* "Try it" and Save are handed the same beach, and the maker shows the draft that
  comes back. Save can't be reached from a trial. Its screen and endings are right, and no egg
  hatches in its picture.
- **Rule 20.** *Proved:* A press joins the end of a line, and lifting a finger doesn't change the
  order. Only the first can be typed, and it can just when it's no longer held.
  *Only tested:* A finger is matched to its press, and swipes and stray taps are dropped. Up to
  three fingers are tried, in random orders.
- **Rule 21.** None of it is proved.
  *Only tested:* Eight ways to uncover the maker are tried against six ways to change it, by finger
  and by mouse.
- **Rule 22.** *Proved:* The room that's found for notices is inside the area that it's looked for
  in, and clear of each part that it's told to avoid.
  *Only tested:* Those parts are measured, and five notices fit in that room, on the 32 sizes of
  screen.
- **Rule 23.** None of it is proved.
  *Only tested:* A script kills Chromium's GPU process, and compares the window before and after.

Tests also check what seven of the twelve tips say of their beaches, and the other five give a rule
or general advice. They read pixels back for the fox, his line of sight, the stones, the dunes and
the eggs, and the rest of the drawing was checked by eye.

Some things have no test. All touch was emulated, nobody has listened to the sounds, and the field
that shows a link when the browser won't copy it hasn't been tried. A test has no real worker, so
speed was measured by hand. On the slowest beach that a search could find, the par took 0.6 seconds
on a desktop. A hint, and the par of a kept game as the page opens, don't use the worker, and a hint
on such a beach can hold up the page for a few seconds.

## The code

| In site/src | What it holds |
|-|-|
| rules/ | This is the game, with no vars or views. Start with fox.stet and game.stet. The twelve beaches are in levels.stet. |
| picture/ | This draws on the canvas, and has the motion by which the picture catches up with the game. |
| views/ | These are the parts of the page, each with its styles. |
| app.stet | This is the page, with its keys and the claims about its controls. |
| current.stet | This says which screen shows, which game is on it, and what waits through a trial. No other file can change those. |
| session.stet | This has what the player can do: moves, hints, rehearsals, new games and trials. |
| kept.stet, results.stet, my_beaches.stet | These save the game, the best results and the made beaches. |
| judging.stet | This works out a made beach's par in a worker. rules/ruling.stet says what's playable. |
| link.stet | This puts a beach in the page's address, and finds one there. |
| double_tap.stet | This drops a second tap that lands on what the first uncovered. |
| helpers.tests | This has the steps and questions that the page tests share. |

Some code looks like a copy and has to stay one. `keeps_the_rules`, `position_of`, `can_win_in` and
the searches in levels.tests each check other code, and would share its mistakes if they were merged
with it.

The page uses Stet's look, icons, dialogs and toasts, and the maker picks stones and words with
widgets/combobox. These parts of Stet's are left out.

- The game has no combobox, since its words are typed a letter at a time and can't be edited.
- It has no widgets/shortcuts, since every letter is a move, and the maker's keys belong to the
  piece that has the focus.
- The words and the beaches are a few buttons with nothing to sort, so they aren't an
  extra/data_table. Pointing at a word draws on the beach, so it needs no tooltip.
- The maker drags pieces over a fixed grid, so it has no use for extra/gestures, which pans and
  zooms, or for widgets/list_keys, which moves along a list.
- Stet's own notices are only moved, since its Notices view would be hidden behind a dialog.

# The Broken Wing Trick

A word puzzle on a canvas. You're a plover, and a fox is near your nest. Stones around the beach
carry words, and he runs toward whichever one he thinks you're spelling. So type CARPET, and he'll
be four steps toward CARP before he sees his mistake. String such words together until one leaves
him in the dunes.

Type a word from your list, and end it with Enter or Space. Point at a word, or tap it, to rehearse
where it would take him. After tabbing to a button, Escape or a click on the beach takes you back to
your word. A phone gets keys of its own. There are twelve beaches, a new one each day, and hints.
Your best results are kept in the browser, and so is the game that you're playing. You can also make
a beach of your own, try it out, and send it to a friend as a link.

    stet run --watch    # serves it at http://127.0.0.1:8080
    stet prove          # proves the claims
    stet test           # runs the tests, which need Node 22.15 or later, and Chromium
    stet test --scripts # also runs site/test, on the built site
    stet release        # writes the site to site/dist

It's written in Stet, whose pages are experimental. It has only been tried in Chromium.

## The rules

1. **His guess** depends only on the letters typed so far and his record of tricks. A stone tempts
   him if its word begins with those letters, and there are more letters than times that it has
   fooled him. Of those he picks the one that has fooled him least, then the shortest, then the
   first in the alphabet. If none tempts him, he thinks of the eggs.
2. **Each letter moves him one step** toward his guess, unless he's already standing on it.
3. **Letters can't be taken back.** They stay until the word ends, or you start the beach over.
4. **He learns.** When a word ends, each stone that he ran toward counts one more trick, unless it
   was the very word that you typed. A trick shows as a scratched letter.
5. **An unfinished or unlisted word gives him a free move** toward the nest. He wins back any ground
   that the word cost him, and one step more. So a stumble always leaves him nearer than he was.
6. **You win** if he's in the dunes when a listed word ends, and lose as soon as he's at the nest.
7. **His guess is always visible,** over his head and in the panel that counts his steps.
8. **A win hatches a chick,** with another for no stumbles, and a third for par with no stumble and
   no hint. So a win with a stumble hatches exactly one, even where the stumble was a shortcut. Par
   is the fewest listed words that win without a stumble. A best result is never lowered.
9. **A hint** looks six listed words ahead, and never plans a later stumble, so it can suggest
   starting over when a longer way would still win. Start over forgives a hint.
10. **A reload keeps the game,** and so does a later visit. It comes back exactly as it was left,
    with no replay and no sound, and a hint that was taken still costs its chick. A beach that was
    only chosen or started over comes back too, and a daily beach does under its own date. Once a
    game is won or lost, no moment of it comes back, and a visit opens at the first beach that
    hasn't been won.

The brief left some of this open, and the owner has settled it: he turns for the nest once no stone
tempts him, each beach shows a short list of words which can be reused, and a free move is as long
as rule 5 says.

### What's kept

- **Only one game is kept, however many tabs are open.** It's the one in which you last typed, ended
  a word, took a hint, started over or chose a beach, even the beach that you were already on. So a
  reload can bring back another tab's game, and if that one is over, none comes back.
- Opening a tab changes nothing that's kept. Nothing that's kept, and nothing that happens in
  another tab, changes the game on your screen.
- A kept game that's damaged, or names no beach, is ignored, and best results are untouched. Every
  date has a beach, so a daily game comes back even if the clock has since gone back.
- If the browser won't save, the game still plays. What was kept before is dropped, since it would
  come back with letters missing or a hint forgiven.
- Each move is handed to the browser at once, but a browser that's killed outright can lose its last
  minute of saves.

### Made beaches

"Make a beach", in the list of beaches, opens a copy of the current beach as it was before any
letter. The game waits, and nothing that's typed while making counts in it.

11. **A beach is playable** when all of these hold, and only then can it be saved.
    - It has 1 to 9 stones and 1 to 11 listed words, with no repeats, from those that the twelve
      beaches and the tides use. It has 1 to 3 dunes, each reaching 1 to 4 steps from its center.
    - Its name has 1 to 24 characters, once spaces at its ends are dropped.
    - The nest and the fox are on different cells, outside the dunes, and at least three steps from
      every stone.
    - Stones in the same or neighboring rows are more than three cells apart sideways.
    - Six listed words or fewer win it with no stumble.
12. **Its par is true,** however it reached you: that many listed words win it without a stumble,
    and no fewer do. After each change the maker shows the par or says what's wrong. It stays
    responsive meanwhile, and never shows an earlier layout's par.
13. **The same nest, fox, dunes, stones and words are one beach,** in any order. It has one best
    result, and one entry in My beaches, under the name last saved. Different beaches may share a
    name, and never share a result. Made beaches don't count toward the 36 chicks.
14. **A link opens as exactly the beach that it was copied from,** and needs no server. Nothing
    that's kept changes until Play, which saves the beach and chooses it. After either answer, a
    reload doesn't ask again. A link that can't be read or played is refused, with a notice.
15. **Making a beach, removing one or opening a link never takes back a letter.** Saving starts no
    game, and if the browser won't save, the page says so and still gives the link. Removing asks
    first, and leaves the beach's best result and any game on it alone.

To move a piece, drag it, or choose it and then its place, or use the arrow buttons. A dune is held
by its number. With keys, Tab chooses, the arrows move, + and - resize a dune, and Delete removes.

The ticket left these open:

- A name's characters are Unicode code points, so 🐣 is one and a flag is two.
- An unchanged copy of a built-in beach is a made beach, with a result of its own.
- Dunes may overlap or even coincide, and each counts in telling two beaches apart.
- A link's Play drops a game on another beach, as any choice of a beach does. A game on the link's
  own beach carries on, and takes the name last saved. Escape means "Not now".
- A beach that the browser won't save stays in My beaches until the page is closed or reloaded.
- "Back to the game" drops changes that weren't saved, without asking.
- No par is saved or sent, so each is worked out again once in a visit. That's done in a worker,
  except for a kept game's as the page opens. The slowest beach that a search could find took 0.6
  seconds on a desktop, and so did a hint on it. A saved beach that has been damaged into one that
  isn't playable says why, and can only be removed.

### Trials

"Try it", beside Save in the maker, is available just when Save is. It starts a trial of the beach
as it's laid out now, on the usual screen, which says that it's a trial.

16. **A trial plays as the beach will once it's saved,** with the same par, guesses and steps, and
    with rehearsals, hints and Start over. Each "Try it" begins afresh, with no letters typed.
17. **A trial hatches no chicks,** and never changes My beaches or any best result. A win says "It
    works", with the number of words played and the par. Either ending offers "Try again" and "Back
    to the maker", and no "Copy result".
18. **"Back to the maker" ends a trial at any moment.** It's in place of the button for the list of
    beaches. The maker then has the layout and the name that were left there, since trying a beach
    changes neither.
19. **A trial is never kept, and the game waits through it,** with its letters, scratches and any
    hint. Nothing that's done in a trial counts in that game or changes which game is kept, so a
    reload brings back what it would have without the trial.

The ticket left these open:

- A link that's opened during a trial leaves it alone until Play. That ends the trial, even one of
  the link's own beach, and closes the maker. The game that was waiting is dropped or carries on,
  just as it would with no trial.
- A reload during a trial drops changes that weren't saved, as it does in the maker.

### Fingers and screens

20. **Each tap on a key counts once,** in the order in which the keys were pressed, whichever finger
    lifts first. A finger that slides more than 15 pixels is swiping, and types nothing. So a tap
    waits for any finger that's still on an earlier key. The second half of a double tap on a button
    that gave way to the keys types nothing.
21. **For half a second after a tap or click uncovers the maker, no other changes its layout,**
    wherever it lands. Uncovering is opening the maker, coming back from a trial, or closing a
    dialog, a list or a notice. The same goes for a second tap in the place of one that scrolled the
    maker or moved its controls. The keyboard works meanwhile, and so do the name, Save and Try it.
    Quick taps on one control all count.
22. **No notice covers a key or the panel with his guess.** It goes as near the bottom right corner
    as there's room, which on a small phone is over the header. If there are more than fit, they
    scroll. Each has a button that closes it.
23. **The picture comes back by itself** when the browser resets its graphics, in the game and in
    the maker, with the game or the layout as it was.

## Known limits

- If you rename the beach that you're playing and then remove it, the game has the old name after a
  reload.
- After a failed save and then a save in another tab, a tab can go on refusing to save.
- One unreadable saved beach hides all of My beaches, and the next Save replaces the list.
- A tap on the beach to close the maker's list also moves the chosen piece.
- Start over doesn't ask first, and on a small screen it can be just above the keys.

## What's proved

Most of the proofs are about the rules' own code, in site/src/rules. They don't cover how the page
calls that code, or how it shows and stores the answers. What's proved about the page comes last.

**The game.** These hold for every beach and every order of keys.

- Rules 1 to 6. A stumble leaves him strictly nearer the nest than he was when the word began, and
  than when it ended.
- The free move is a walk from where he stood, with every step toward the nest. It never ends off
  to one side of the nest or beyond it.
- A step goes to a neighboring cell, on a shortest way to his goal, as directly as any step could,
  and never off the grid. His trail has every step, from his start to where he stands.
- He never leaves a stone while the letters still fit it.
- Once a game is over, neither a letter nor Enter changes it.
- A game hatches just the chicks that rule 8 says, given its par and whether a hint was taken. A win
  with a stumble hatches exactly one.
- Recording a result keeps the better of the old and the new, and changes no other beach's.

**Keeping a game.**

- The text that's written for an unfinished game reads back as that very game, with the same
  letters, words, tracks and scratches, so long as its beach is found again. Finding it is only
  tested. A hint that was taken still counts, though its advice isn't kept. A game that's over has
  no text.
- No text, however damaged, reads as a game that's over, or as other moves than it lists. That's
  checked on every read. Damage that happens to spell another legal game can't be noticed.

**Looking ahead.** These take a beach's words to be in capitals, which is tested.

- The game that the solver or a rehearsal foresees for a word is the one that typing it gives.
- The solver's plan wins, and no shorter list of listed words does. If it finds none, there's none
  within the number of words that it looks ahead.
- If a hint names a word and a number, that many listed words win, beginning with that one. If it
  says to give a word up, he can still be led off afterward. It says to start over only if the
  solver finds no plan.
- A hint stays true for as long as it's offered, whatever has been typed since it was asked for.
- Every daily beach can be won in its par of four listed words. That one is found for every date
  is only tested.

**Made beaches.**

- Every made beach that can be played has its true par, of at most six. No code can make one with
  another par, such as an earlier layout's.
- Rule 11, both ways: a beach that's judged playable keeps every part of it, and one that's refused
  breaks some part. Which stones and words are on offer is only tested.
- The text in a link reads back as the same name and layout.
- Sorting a beach's pieces loses none, and gives the same layout whatever order they were added in.
  Before a beach is judged, its pieces are sorted and its name is trimmed. That this step does both,
  and changes nothing else, is only tested.
- Two made beaches share a result just when their sorted layouts are the same. None shares one with
  a built-in beach or a tide, given that no name of those begins with "made ".
- Rule 16: a playable beach that's saved and judged again is the very same, with the same par. So
  its guesses and steps are a trial's. That "Try it" and Save are handed that beach is only tested.
- Saving a layout that's in My beaches adds no second entry, and saving or removing one loses no
  other. That takes the saved list to be readable. If one entry isn't, the list shows as empty.

**A phone's keys.** A press joins the end of a line, and lifting a finger doesn't change that line's
order. Only the first can leave it to be typed, and it can just when it's no longer held. Matching a
finger to its press, and dropping a swipe, are only tested.

**Notices.** The room that's found for them is inside the area that it's looked for in, and has no
pixel of any part that it's told to avoid. Measuring those parts, whether the room is large enough,
and keeping the notices inside it are only tested.

**The page.** Claims about a page are experimental, and assume that Stet runs it as its model says.
They say which controls can reach the functions that change the game and the saves, in current.stet,
kept.stet, results.stet and my_beaches.stet. They wouldn't notice a new function there, or code that
used the browser's storage directly.

- Rule 3: only Start over and the choice of a beach, which includes a link's Play, can drop your
  game while it's being played. So the maker, Remove and opening a link can't take back a letter.
  That choosing the beach you're already on keeps its game is only tested.
- Only the keyboard or the game's own keys can type a letter, end a word or record a result.
- Only "Try it" begins a trial, as a new game, and only "Back to the maker" or a link's Play ends
  one. The game that waited then comes back exactly as it was, and a hint that it took still counts.
- During a trial, no best result is recorded and the kept game isn't written.
- Only Save and a link's Play add to My beaches, and a beach is removed only after a yes. That it's
  the beach that was asked about isn't proved.
- The kept game is read only as the page opens, so neither it nor another tab can change the game on
  the screen. Only the keys, Hint, Start over, the choice of a beach and a new game after an ending
  can write it.
- Outside a trial, each letter, word, hint and new game asks the browser to keep the game as it now
  is, and that touches no best result. Renaming its beach doesn't ask. Only a new game forgives a
  hint.
- Part of rule 7. Until he gives up, the bubble's words are his guess. Whenever the scene is drawn,
  so is the bubble, on top of any rehearsal. The place that's worked out for it is above him and
  wholly inside the picture, wherever he is on the grid. That the scene is kept up to date, and what
  its pixels show, are only tested.

## What's only tested

- The rest of rule 7. The bubble and the panel are read back on the top row, at the other three
  edges, after swerves and scratches, and on a phone, and the bubble under a rehearsal. Pixels give
  its place, color and length, but tell the letters apart only for SHEEP and SHELL. That the
  animation keeps him on the grid is tested on generated games.
- That the panel stays in sight with the keys, and the tiles below his bubble, on 32 sizes of touch
  screen from 320 by 480 and 568 by 280 up. The beach is in sight too until the page is scrolled.
- Rule 20, with up to three fingers that tap, roll, rest and swipe, in orders that are drawn at
  random. All touch was emulated.
- Rule 21, by finger and by mouse, for eight ways to uncover the maker and six ways to change it.
- Rule 22, with five notices at once, on those 32 sizes, scrolled and not.
- Rule 23, by a script that kills Chromium's GPU process and compares the window before and after.
- The rest of what the page does: which key makes which move, getting back to a word from each
  button, noting that a hint was taken, saving a win and nothing else, and the lists and figures.
- That the browser gives a kept game back: after a reload, on a later day, with three tabs, when
  it's damaged and when storage is full. That the twelve beaches and five daily ones are found by
  name, that a spare key keeps nothing, and that the picture shows a kept game with no replay.
- That a hint stays while its word is typed, and goes with any other letter.
- The rest of the drawing. Tests read pixels back for the fox, his line of sight, the stones' lit
  and scratched letters, the dunes, a rehearsal and the eggs. What's left was checked by eye.
- Which of two equally direct steps he takes.
- That the twelve pars and a daily beach's are the fewest words, and that a hint to give a word up
  is needed. Trying every list of words checks that for the twelve, a month of daily beaches, and
  hints of up to three words from the middle of a game. A hint looks six listed words ahead, or
  seven before it says to give a word up.
- That each of the twelve beaches can be won in par, and that they and a year of daily beaches are
  well formed and keep rule 11.
- What seven of the twelve tips say of their beaches, such as that no list of words wins in Twin
  Dunes' nearer dune. The other five give a rule or general advice.
- The maker's controls, by mouse, keys and touch, and what it and My beaches show. That a link's
  text gets into the address and out again, and that a win is saved and shown for the right beach.
  Saving from two tabs, and when storage is full.
- What a trial's screen and endings show, by mouse, keys and touch, and that no egg hatches in its
  picture. That the maker's layout and name, and the waiting game's advice, are there afterward.
  That Save can't be reached from a trial, and that a link's Play ends one before it does the rest.

That the page stays responsive while it works out a par was measured by hand, since a test has no
real worker. The field that shows a link when the browser won't copy it hasn't been tried.

The sounds run in the tests, but nobody has listened to them.

## The code

| In site/src | |
|-|-|
| rules/ | The game, with no vars or views. Start with fox.stet and game.stet |
| picture/ | What's drawn on the canvas, and the motion by which it catches up with the game |
| views/ | The parts of the page, each with its styles |
| current.stet | The game or trial that's being played, and the only code that can change it |
| kept.stet | Where that game is kept between visits. rules/round.stet has its text |
| results.stet | The best results, which are saved |
| my_beaches.stet | The made beaches, which are saved |
| judging.stet | Works out their pars in a worker. rules/ruling.stet says what's playable |
| link.stet | A beach in the page's address. rules/design.stet has its text |
| double_tap.stet | Drops a second tap that lands on what the first uncovered |
| session.stet | What the player can do: moves, hints, rehearsals, new games and trials |
| app.stet | The page, its keys, and the claims about its handlers |

The page uses Stet's look, icons, dialogs and toasts, and the maker picks stones and words with
widgets/combobox. The game doesn't, since its words are typed a letter at a time and can't be edited
or picked. It leaves out widgets/shortcuts, since every letter is a move and not a command, and the
maker's keys belong to the piece that has the focus. The words and the beaches are a few buttons
with nothing to sort, so they aren't an extra/data_table. Pointing at a word draws on the beach, so
it needs no tooltip. The maker drags pieces over a fixed grid, so it has no use for extra/gestures,
which pans and zooms, or for widgets/list_keys, which moves along a list. Stet's own notices aren't
drawn by its Notices view, which would be hidden behind a dialog, and are only moved.

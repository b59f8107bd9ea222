# The Broken Wing Trick

A word puzzle on a canvas. You're a plover, and a fox is near your nest. Stones around the beach
carry words, and he runs toward whichever one he thinks you're spelling. So type CARPET, and he'll
be four steps toward CARP before he sees his mistake. String such words together until one leaves
him in the dunes.

Type a word from your list, and end it with Enter or Space. Point at a word, or tap it, to rehearse
where it would take him. A phone gets keys of its own. There are twelve beaches, a new one each
day, and hints. Your best results are kept in the browser, but a game in progress isn't.

    stet run --watch    # serves it at http://127.0.0.1:8080
    stet prove          # proves the claims
    stet test           # runs the tests, which need Node 22.15 or later, and Chromium
    stet release        # writes the site to site/dist

It's written in Stet, whose pages are experimental. It has only been tried in Chromium.

## The rules

1. **His guess** depends only on the letters typed so far and his record of tricks. A stone tempts
   him if its word begins with those letters, and there are more letters than times that it has
   fooled him. Of those he picks the one that has fooled him least, then the shortest, then the
   first in the alphabet. If none tempts him, he thinks of the eggs.
2. **Each letter moves him one step** toward his guess, unless he's already standing on it.
3. **Letters can't be taken back.** They stay until the word ends, or you start the beach over.
4. **He learns.** When a word ends, each stone that he ran toward counts one more trick, unless it
   was the very word that you typed. A trick shows as a scratched letter.
5. **An unfinished or unlisted word gives him a free move** toward the nest. He wins back any ground
   that the word cost him, and one step more. So a stumble always leaves him nearer than he was.
6. **You win** if he's in the dunes when a listed word ends, and lose as soon as he's at the nest.
7. **His guess is always visible,** over his head and in the panel that counts his steps.
8. **A win hatches a chick,** with another for no stumbles, and another for par with no hint. Par
   is the fewest listed words that win without a stumble.

The brief left some of this open. It was our choice that he turns for the nest once no stone tempts
him, that each beach shows a short list of words which can be reused, and how long a free move is.

## What's proved

These hold for every beach and every order of keys, for the code in site/src/rules.

- Rules 1 to 6, and the last sentence of rule 5 in its own right.
- A step goes to a neighboring cell, on a shortest way to his goal, and never off the grid.
- He never leaves a stone while the letters still fit it.
- Once a game is over, neither a letter nor Enter changes it.
- Only a win hatches a chick, and only a clean win within par and with no hint hatches all three.
- Recording a result never lowers or loses a best one.

## What's only tested

- All that the page does with those rules: keys and taps, rule 7, saving, and the lists and figures.
- The drawing. Tests read pixels back for the fox, his bubble and his line of sight, the stones'
  lit and scratched letters, the dunes, a rehearsal and the eggs. The rest was checked by eye.
- Which of two equally short steps he takes, the trail that the animation follows, and when a win
  hatches one chick and when two.
- The solver, and so the hints and the pars. Each of the twelve pars is checked by trying every
  shorter list of words. A hint looks at most six words ahead.
- The daily beaches. The solver checks each one as it's made, and a test tries a year of them.

The sounds run in the tests, but nobody has listened to them.

## The code

| In site/src | |
|-|-|
| rules/ | The game, with no vars or views. Start with fox.stet and game.stet |
| picture/ | What's drawn on the canvas, and the motion by which it catches up with the game |
| views/ | The parts of the page, each with its styles |
| session.stet | The game that's being played, and what the player can do to it |
| app.stet | The page, and its keys |

The page uses Stet's look, icons, dialogs and toasts. It leaves out widgets/shortcuts, since every
letter is a move and not a command, and widgets/combobox, since a word is typed a letter at a time
and can't be edited or picked. The list of words is a few buttons with nothing to sort, so it isn't
an extra/data_table. Pointing at one draws on the beach, so it needs no tooltip.

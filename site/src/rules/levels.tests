import ./fox
import ./game { Game }
import ./grid { Cell, distance }

// Where he stands at the end of each win by listed words, however many.
fn winning_cells(beach: Beach) -> Set<Cell> {
  var cells = Set<Cell>(), seen = Set<(Cell, List<Size>)>()
  var games: List<Game> = [Game(beach)]
  while games.pop() is some(game) {
    for word in beach.words {
      next = game.after(word)
      if next.outcome == :won { cells.add(next.fox) }
      position = (next.fox, next.record.map(memory => memory.tricks))
      if next.outcome != :playing or seen.has(position) { continue }
      seen.add(position)
      games.push(next)
    }
  }

  cells
}

// Whether each dune has a win in it, from the nearest to the fox to the farthest.
fn dunes_that_win(beach: Beach) -> List<Bool> {
  cells = winning_cells(beach)
  beach.dunes
    .sorted_by(dune => distance(beach.fox_start, dune.center) - dune.radius)
    .map(dune => grid.all_cells().any(place => dune.covers(place) and cells.has(place)))
}

// The games that are won in exactly this many more listed words.
fn wins(game: Game, words: Int) -> List<Game> {
  if words == 0 {
    return if game.outcome == :won { [game] } else { [] }
  }

  if game.outcome != :playing { return [] }
  game.beach.words.flat_map(word => wins(game.after(word), words - 1))
}

fn repeats_a_word(win: Game) -> Bool {
  Set.of(win.turns.map(turn => turn.word)).size < win.turns.size
}

fn steps_to_dunes(game: Game) -> Int {
  steps = game.beach.dunes.map(dune => distance(game.fox, dune.center) - dune.radius)
  steps.min() else panic("a beach has a dune")
}

fn has_a_word_that_gains_nothing(win: Game) -> Bool {
  var game = Game(win.beach)
  for turn in win.turns {
    next = game.after(turn.word)
    if steps_to_dunes(next) >= steps_to_dunes(game) { return true }
    game = next
  }

  false
}

// A tip is known by its first words. One that isn't here counts as false, so that a new one has to
// be checked against its beach.
fn is_tip_true(level: Level) -> Bool {
  (beach, start) = (level.beach, Game(level.beach))
  match level.tip.words().list()[..3].join(" ") {
    "Type CARPET, and" => {
      fox.guesses(start.record, "CARPET").map(guess => guess.map(i => beach.stones[i].word) else "")
        == ["CARP", "CARP", "CARP", "CARP", "", ""]
    }
    "A word that" => wins(start, level.par).any(win => has_a_word_that_gains_nothing(win))
    "He starts on" => {
      beach.dunes.all(dune => beach.fox_start.column < beach.nest.column < dune.center.column)
    }
    "A good trick" => wins(start, level.par).any(win => repeats_a_word(win))
    "Two dunes, but" => dunes_that_win(beach) == [false, true]

    // These give a rule of the game, or advice that holds on any beach.
    "Each trick scratches" | "When several stones" | "He runs straight," | "He prefers the" => true
    "Small gains add" => true

    // solver.tests counts these beaches' wins.
    "There's just one" => level.par == 5
    "Six words, in" => level.par == 6
    else => false
  }
}

test "what each tip says of its beach is true" {
  set_time_limit(120s)
  expect levels.filter(level => not is_tip_true(level)).map(level => level.name) == []
}

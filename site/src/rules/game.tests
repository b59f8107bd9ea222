import ./beach { Dune, Stone }
import ./grid { cell }
import ./levels

// The nest, the fox, the stone CARP and the dunes are all in one row, so steps are easy to count.
fn strip(fox_column: Int) -> Game {
  Game(Beach {
    nest: cell(0, 4),
    fox_start: cell(fox_column, 4),
    dunes: [Dune { center: cell(26, 4), radius: 3 }],
    stones: [Stone { word: "CARP", cell: cell(26, 4) }, Stone { word: "MOTH", cell: cell(6, 0) }],
    words: ["CARPET", "CARD", "MOTHER"],
  })
}

fn typing(take game: Game, letters: Str) -> Game {
  var typed = game
  for byte in letters.bytes {
    typed.type_letter(Letter.of(byte) else panic("not a capital"))
  }

  typed
}

test "CARPET sends him four steps toward CARP before he turns back" {
  game = strip(6).after("CARPET")
  expect game.trail.map(step => step.to.column) == [8, 10, 12, 14, 12, 10]
  expect game.trail.map(step => step.reason.name).join(" ")
    == "lured lured lured lured unconvinced unconvinced"
  expect game.record.map(memory => memory.tricks) == [1, 0]
}

test "the same trick gains two steps, then none, and then loses ground" {
  once = strip(6).after("CARPET")
  twice = once.after("CARPET")
  expect [once, twice, twice.after("CARPET")].map(game => game.steps_from_nest()) == [5, 5, 3]
}

test "an unfinished word gives back its ground and one step more" {
  game = strip(6).after("CARP")
  expect game.steps_from_nest() == 2
  expect game.turns == [Turn { word: "CARP", verdict: :unfinished }]
}

test "an unlisted word that lost ground costs one step more" {
  game = strip(10).after("ZOO")
  expect game.steps_from_nest() == 1
  expect game.turns == [Turn { word: "ZOO", verdict: :unlisted }] and game.stumbles() == 1
}

test "the free move is a walk back from where the word left him" {
  walk = strip(6).after("CARP").trail[4..]
  expect walk.map(step => step.to) == [12, 10, 8, 6, 4].map(column => cell(column, 4))
  expect walk.all(step => step.reason == :free_move)
}

// Twin Dunes has its nest at (14, 8), with room on every side. He starts four steps away, and STAM
// leads him around it without gaining ground.
test "the free move ends on the side of the nest that he came from" {
  game = Game(levels.levels[8].beach).after("STAM")
  expect game.trail.map(step => (step.to.column, step.to.row))
    == [(20, 8), (19, 7), (20, 6), (19, 5), (18, 6)]
}

test "finishing with nothing typed is free" {
  game = strip(6).after("")
  expect game.steps_from_nest() == 3 and game.turns.is_empty()
}

test "he waits on a stone that he has reached" {
  expect typing(strip(22), "CARP").trail.map(step => step.to.column) == [24, 26, 26, 26]
}

test "he has to be in the dunes when a listed word ends" {
  expect typing(strip(16), "CARD").outcome == :playing
  expect strip(16).after("CARD").outcome == :won
  expect strip(14).after("CARPET").outcome == :playing
  expect strip(18).after("CARP").outcome == :playing
}

test "he can reach the nest in the middle of a word, or by a free move" {
  expect strip(4).after("ZEBRA").typed == "ZE" and strip(4).after("ZEBRA").outcome == :lost
  expect strip(2).after("C").outcome == :lost
}

type Key = c | a | r | p | d | m | enter

test "the trail is unbroken, and ends where he stands" (keys: List<Key>) {
  var game = strip(12)
  for key in keys {
    game = if key == :enter { game.after("") } else { typing(game, key.name.upper_ascii()) }
  }

  var place = game.beach.fox_start
  for step in game.trail {
    expect distance(place, step.to) <= 1
    place = step.to
  }

  expect place == game.fox
}

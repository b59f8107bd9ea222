// What the tests of the rules share.
import ./beach { Dune, Stone }
import ./design { Design }
import ./game { Game }
import ./grid { cell }
import ./level { Level }
import ./levels { levels }
import ./ruling
import ./sketch { Sketch }

// A copy of First Flutter, with the fox this many cells to the right.
pub fn flutter_design(name: Str, cells: Int) -> Design {
  var design = Design { ..Design.of(levels[0]), name }
  design.sketch.fox_start = cell(10 + 2 * cells, 6)
  design
}

// This came from a search for the playable beach that gives the solver the most work.
pub fn slowest_design() -> Design {
  stones = [
    ("BARNACLE", 9, 7), ("CRATE", 14, 2), ("DRAPE", 8, 0), ("FLOWER", 2, 4), ("MOTH", 28, 0),
    ("PARROT", 25, 5), ("PLATE", 0, 6), ("TEMPEST", 6, 2), ("WALLABY", 0, 0),
  ]
  sketch = Sketch {
    nest: cell(20, 10),
    fox_start: cell(0, 10),
    dunes: [Dune { center: cell(24, 2), radius: 1 }],
    stones: stones.map(((word, column, row)) => Stone { word, cell: cell(column, row) }),
    words: [
      "BARNYARD", "CRAYON", "DRAMA", "FLAMINGO", "FLOWN", "MOTHER", "PARRY", "PLATEAU", "TEACH",
      "TEMPER", "WALTZ",
    ],
  }

  Design { name: "🐣".repeat(24), sketch }
}

pub fn made(design: Design) -> Level { ruling.level_for(design) else panic("it isn't playable") }

// This tries every sequence, and skips nothing.
pub fn can_win_in(game: Game, words: Int) -> Bool {
  if game.outcome != :playing or words == 0 { return game.outcome == :won }
  game.beach.words.any(word => can_win_in(game.after(word), words - 1))
}

// The same from within a word, whose completion counts as the first.
pub fn can_finish_in(game: Game, words: Int) -> Bool {
  words > 0 and game.beach.words.any(word => {
    word.strip_prefix(game.typed) is some(rest) and can_win_in(game.after(rest), words - 1)
  })
}

// Each day's tide leaves a new beach, the same for everyone. Beaches are scattered at random until
// the solver finds one that takes exactly par.
import random { Rng }
import time { Date }
import ./beach { Beach, Dune, Stone, dune }
import ./families { families }
import ./flaws { fits_a_stone }
import ./game { Game }
import ./grid { Cell, cell, distance, last_column, last_row }
import ./level { Level }
import ./solver

const name_prefix = "Tide of "
const par = 4
const families_on_a_beach = 3
const stones_in_the_dunes = 2

data Coast { nest: Cell, dunes: List<Dune> }

const coasts: List<Coast> = [
  Coast { nest: cell(8, 8), dunes: [dune(26, 0, 4)] },
  Coast { nest: cell(20, 8), dunes: [dune(2, 0, 4)] },
  Coast { nest: cell(14, 8), dunes: [dune(1, 1, 3), dune(27, 1, 3)] },
  Coast { nest: cell(15, 9), dunes: [dune(8, 0, 2), dune(14, 0, 2), dune(20, 0, 2)] },
  Coast { nest: cell(7, 7), dunes: [dune(28, 2, 3), dune(28, 6, 2)] },
  Coast { nest: cell(21, 7), dunes: [dune(0, 2, 3), dune(0, 6, 2)] },
]

pub fn level_for(date: Date) -> Level {
  // No day's beach is impossible, or asks for a par that can't be made.
  claim result.par == 4
  claim any plan: List<Text> {
    plan.size == result.par and solver.wins(Game(result.beach), plan)
  }

  var rng = random.new(date.day_number())
  coast = coasts[rng.below(coasts.size)]
  loop {
    beach = scatter(coast, edit rng) else continue
    if solver.solve(Game(beach), limit: par)?.size == par {
      tip = "The tide has left this beach for one day only. There'll be another tomorrow."
      return Level("{name_prefix}{date}", tip, par, beach)
    }
  }
}

// The date of the tide that has this name, if it's a tide's.
pub fn date_in(name: Str) -> Date? { Date.parse(try name.strip_prefix(name_prefix)) }

// This gives none if the stones leave each other no room.
fn scatter(coast: Coast, edit rng: Rng) -> Beach? {
  chosen = rng.sample(families, families_on_a_beach)
  starts = grid.all_cells().filter(place => is_fair_start(coast, place))
  var beach = Beach {
    nest: coast.nest,
    fox_start: try rng.choice(starts),
    dunes: coast.dunes,
    stones: [],
    words: chosen.flat_map(family => family.words).sorted(),
  }

  var stone_words = chosen.flat_map(family => family.stones)
  rng.shuffle(edit stone_words)
  for i, word in stone_words {
    places = grid.all_cells().filter(place => {
      is_wanted = if i < stones_in_the_dunes {
        beach.is_in_dunes(place)
      } else {
        is_at_edge(place) and not beach.is_in_dunes(place)
      }

      is_wanted and fits_a_stone(place, beach.nest, beach.fox_start, beach.stones)
    })

    beach.stones.push(Stone { word, cell: try rng.choice(places) })
  }

  beach
}

fn is_fair_start(coast: Coast, place: Cell) -> Bool {
  3 <= distance(place, coast.nest) <= 4
    and not is_at_edge(place)
    and coast.dunes.all(dune => distance(place, dune.center) >= dune.radius + 3)
}

fn is_at_edge(place: Cell) -> Bool {
  place.column <= 4 or place.column >= last_column - 4 or place.row <= 1 or place.row == last_row
}

// What lies on a beach. None of it changes during a game.
import ./grid { Cell, cell, distance }

pub data Stone { word: Text, cell: Cell }

// A round patch of grass. The dunes are where the beach ends.
pub data Dune { center: Cell, radius: Int }

pub data Beach {
  nest: Cell,
  fox_start: Cell,
  dunes: List<Dune>,
  stones: List<Stone>,
  // The words that the player may spell.
  words: List<Text>,
} where nest != fox_start

pub fn dune(column: Int, row: Int, radius: Int) -> Dune {
  Dune { center: cell(column, row), radius }
}

pub fn Dune.covers(self, place: Cell) -> Bool { distance(@center, place) <= @radius }

pub fn Beach.is_in_dunes(self, place: Cell) -> Bool {
  claim result == (any dune in @dunes { distance(dune.center, place) <= dune.radius })

  @dunes.any(dune => dune.covers(place))
}

// Where the fox heads when he has made this guess. With no stone in mind, he thinks of the eggs.
pub fn Beach.goal(self, guess: Int?) -> Cell {
  if guess is some(stone) { @stones[stone].cell } else { @nest }
}

// A beach as a player has laid it out, which may break any rule. flaws.stet says which.
import json { Json }
import ./beach { Beach, Dune, Stone }
import ./grid { Cell }

pub data Sketch {
  nest: Cell,
  fox_start: Cell,
  dunes: List<Dune>,
  stones: List<Stone>,
  words: List<Text>,
}

Sketch is Json

pub fn Sketch.of(beach: Beach) -> Sketch {
  Beach { nest, fox_start, dunes, stones, words } = beach
  Sketch { nest, fox_start, dunes, stones, words }
}

pub fn Sketch.beach(self) -> Beach {
  require @nest != @fox_start

  Beach { nest: @nest, fox_start: @fox_start, dunes: @dunes, stones: @stones, words: @words }
}

// Sketches that differ only in the order that things were added are the same once they're in order.
pub fn Sketch.in_order(self) -> Sketch {
  Sketch {
    ..self,
    dunes: @dunes.sorted_by(dune => (dune.center.column, dune.center.row, dune.radius)),
    stones: @stones.sorted_by(stone => (stone.word[..], stone.cell.column, stone.cell.row)),
    words: @words.sorted(),
  }
}

// A beach as a player has laid it out, which may break any rule. flaws.stet says which.
import ./beach { Beach, Dune, Stone }
import ./grid { Cell }

pub data Sketch {
  nest: Cell,
  fox_start: Cell,
  dunes: List<Dune>,
  stones: List<Stone>,
  words: List<Text>,
}

pub fn Sketch.of(beach: Beach) -> Sketch {
  Beach { nest, fox_start, dunes, stones, words } = beach
  Sketch { nest, fox_start, dunes, stones, words }
}

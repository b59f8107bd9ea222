// A beach as a player has laid it out, which may break any rule. flaws.stet says which.
import json { Json }
import ./beach { Beach, Dune, Stone }
import ./grid { Cell }

pub data Sketch {
  nest: Cell,
  fox_start: Cell,
  dunes: List<Dune>,
  stones: List<Stone>,
  words: List<Text>,
}

Sketch is Json

pub fn Sketch.of(beach: Beach) -> Sketch {
  claim result.nest == beach.nest and result.fox_start == beach.fox_start
  claim result.dunes == beach.dunes
    and result.stones == beach.stones
    and result.words == beach.words

  Beach { nest, fox_start, dunes, stones, words } = beach
  Sketch { nest, fox_start, dunes, stones, words }
}

pub fn Sketch.beach(self) -> Beach {
  require @nest != @fox_start

  Beach { nest: @nest, fox_start: @fox_start, dunes: @dunes, stones: @stones, words: @words }
}

pub fn Sketch.in_order(self) -> Sketch {
  claim has_same_pieces(result, self)

  Sketch {
    ..self,
    dunes: @dunes.sorted_by(dune_rank),
    stones: @stones.sorted_by(stone_rank),
    words: @words.sorted(),
  }
}

fn dune_rank(dune: Dune) -> (Int, Int, Int) { (dune.center.column, dune.center.row, dune.radius) }

fn stone_rank(stone: Stone) -> (Text, Int, Int) { (stone.word, stone.cell.column, stone.cell.row) }

spec fn has_same_pieces(one: Sketch, other: Sketch) -> Bool {
  one.nest == other.nest
    and one.fox_start == other.fox_start
    and is_permutation(one.dunes, other.dunes)
    and is_permutation(one.stones, other.stones)
    and is_permutation(one.words, other.words)
}

pub proof fn the_order_of_adding_makes_no_difference(one: Sketch, other: Sketch) {
  require has_same_pieces(one, other)
  claim one.in_order() == other.in_order()

  spec a = one.in_order()
  spec b = other.in_order()
  permutation_sorted(a.words, b.words, (x, y) => x < y)
  permutation_sorted(a.dunes, b.dunes, (x, y) => dune_rank(x) < dune_rank(y))
  permutation_sorted(a.stones, b.stones, (x, y) => stone_rank(x) < stone_rank(y))
}

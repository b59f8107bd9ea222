// What can keep a made beach from being playable.
import ./beach { Stone }
import ./grid { Cell, distance }
import ./sketch { Sketch }
import ./solver { longest_plan }
import ./vocabulary

pub const most_stones = 9
pub const most_words = 11
pub const most_dunes = 3
pub const longest_reach = 4
pub const longest_name = 24

pub type Flaw =
  | stone_count
  | word_count
  | dune_count
  | dune_reach
  | unknown_stone
  | unknown_word
  | repeat
  | fox_on_nest
  | nest_in_dunes
  | fox_in_dunes
  | near_nest(stone: Text)
  | near_fox(stone: Text)
  | crowded(stone: Text, other: Text)
  | name_length
  | no_win

// The rules for a beach's layout. This has its own numbers, so that it can check the code's.
pub spec fn keeps_the_rules(sketch: Sketch) -> Bool {
  Sketch { nest, fox_start, dunes, stones, words } = sketch
  1 <= stones.size <= 9
    and 1 <= words.size <= 11
    and 1 <= dunes.size <= 3
    and stones.all_distinct(stone => stone.word)
    and words.all_distinct(word => word)
    and (every stone in stones { vocabulary.stones.has(stone.word) })
    and (every word in words { vocabulary.words.has(word) })
    and nest != fox_start
    and (every dune in dunes {
      1 <= dune.radius <= 4
        and distance(dune.center, nest) > dune.radius
        and distance(dune.center, fox_start) > dune.radius
    })
    and (every stone in stones {
      distance(stone.cell, nest) >= 3 and distance(stone.cell, fox_start) >= 3
    })
    and (every i, stone in stones {
      every j in 0..i {
        other = stones[j].cell
        if -1 <= stone.cell.row - other.row <= 1 {
          (stone.cell.column - other.column).abs() > 2 * 3
        }
      }
    })
}

// The first thing that's wrong with a sketch, of those that can be seen without playing it.
pub fn in_sketch(sketch: Sketch) -> Flaw? {
  claim (result is none) == keeps_the_rules(sketch)

  Sketch { nest, fox_start, dunes, stones, words } = sketch
  if not (1 <= stones.size <= most_stones) { return :stone_count }
  if not (1 <= words.size <= most_words) { return :word_count }
  if not (1 <= dunes.size <= most_dunes) { return :dune_count }
  if not dunes.all(dune => 1 <= dune.radius <= longest_reach) { return :dune_reach }
  if not stones.all(stone => vocabulary.stones.has(stone.word)) { return :unknown_stone }
  if not words.all(word => vocabulary.words.has(word)) { return :unknown_word }
  if has_repeat(stones.map(stone => stone.word)) or has_repeat(words) { return :repeat }
  if fox_start == nest { return :fox_on_nest }
  if dunes.any(dune => dune.covers(nest)) { return :nest_in_dunes }
  if dunes.any(dune => dune.covers(fox_start)) { return :fox_in_dunes }
  for i, stone in stones {
    if is_too_near(stone.cell, nest) { return :near_nest(stone.word) }
    if is_too_near(stone.cell, fox_start) { return :near_fox(stone.word) }
    if stones[..i].first_where(other => are_crowded(stone.cell, other.cell)) is some(other) {
      return :crowded(stone.word, other.word)
    }
  }

  none
}

fn has_repeat(words: [Text]) -> Bool {
  for i, word in words {
    if words[..i].has(word) { return true }
  }

  false
}

// A stone is much wider than its cell, and mustn't cover the fox, the nest or another stone. The
// tides place their stones by this too, so a change to it changes every day's beach.
pub fn fits_a_stone(place: Cell, nest: Cell, fox_start: Cell, stones: [Stone]) -> Bool {
  not is_too_near(place, nest)
    and not is_too_near(place, fox_start)
    and not stones.any(stone => are_crowded(place, stone.cell))
}

fn is_too_near(stone: Cell, nest_or_fox: Cell) -> Bool { distance(stone, nest_or_fox) < 3 }

// Columns count half cells, so three cells are six columns.
fn are_crowded(stone: Cell, other: Cell) -> Bool {
  (stone.row - other.row).abs() <= 1 and (stone.column - other.column).abs() <= 6
}

pub fn Flaw.message(self) -> Text {
  match self {
    :stone_count => "A beach needs 1 to {most_stones} stones."
    :word_count => "A beach needs 1 to {most_words} listed words."
    :dune_count => "A beach needs 1 to {most_dunes} dunes."
    :dune_reach => "A dune has to reach 1 to {longest_reach} steps."
    :unknown_stone => "One of its stones isn't in this game."
    :unknown_word => "One of its listed words isn't in this game."
    :repeat => "A stone or a listed word is there twice."
    :fox_on_nest => "The fox is on the nest."
    :nest_in_dunes => "The nest is in the dunes."
    :fox_in_dunes => "The fox is in the dunes."
    :near_nest(stone) => "{stone} has to be at least three steps from the nest."
    :near_fox(stone) => "{stone} has to be at least three steps from the fox."
    :crowded(stone, other) => "{stone} is too near {other}."
    :name_length => "A beach needs a name of 1 to {longest_name} characters."
    :no_win => "It can't be won in {longest_plan} listed words or fewer."
  }
}

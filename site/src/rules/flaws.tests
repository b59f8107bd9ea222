import time { Date }
import ./beach { Dune, Stone }
import ./grid { cell }
import ./levels { levels }
import ./tides

// First Flutter has its nest at (6, 8), its fox at (10, 6), and CARP, PUFF and WHISK at (26, 4),
// (22, 0) and (28, 6).
fn flaw_after(change: fn(edit Sketch)) -> Flaw? {
  var sketch = Sketch.of(levels[0].beach)
  change(edit sketch)
  in_sketch(sketch)
}

test "none of the twelve beaches has a flaw" {
  expect in_sketch(Sketch.of(levels[each(0..levels.size)].beach)) is none
}

test "no tide in a whole year has a flaw" {
  set_time_limit(120s)
  for offset in 0..365 {
    date = Date.of(2027, 1, 1)?.plus_days(offset) else panic("no such day")
    expect in_sketch(Sketch.of(tides.level_for(date).beach)) is none
  }
}

test "a beach needs a stone, a word and a dune" {
  expect flaw_after(it => it.stones.clear()) == :stone_count
  expect flaw_after(it => it.words.clear()) == :word_count
  expect flaw_after(it => it.dunes.clear()) == :dune_count
  expect flaw_after(it => it.stones.truncate(1)) is none
  expect flaw_after(it => it.words.truncate(1)) is none
}

test "Sherbet Sands has as many stones and words as a beach can" {
  full = Sketch.of(levels[9].beach)
  stones = full.stones + [Stone { word: "CARP", cell: cell(0, 0) }]
  expect in_sketch(Sketch { ..full, stones }) == :stone_count
  expect in_sketch(Sketch { ..full, words: full.words + ["CARPET"] }) == :word_count
}

test "there are up to three dunes, which reach one to four steps" {
  expect flaw_after(it => it.dunes = it.dunes.repeat(3)) is none
  expect flaw_after(it => it.dunes = it.dunes.repeat(4)) == :dune_count
  expect flaw_after(it => it.dunes[0].radius = 1) is none
  for radius in [-1, 0, 5, Int.max_value()] {
    expect flaw_after(it => it.dunes[0].radius = radius) == :dune_reach
  }
}

test "stones and listed words each come from their own stock, with no repeats" {
  for word in ["ZEBRA", "CARPET", "carp", ""] {
    expect flaw_after(it => it.stones[0].word = word) == :unknown_stone
  }

  for word in ["ZEBRA", "CARP", "carpet", ""] {
    expect flaw_after(it => it.words[0] = word) == :unknown_word
  }

  expect flaw_after(it => it.stones[2].word = "CARP") == :repeat
  expect flaw_after(it => it.words.push("CARPET")) == :repeat
}

test "the nest and the fox keep off each other and the dunes" {
  expect flaw_after(it => it.fox_start = cell(6, 8)) == :fox_on_nest
  expect flaw_after(it => it.fox_start = cell(8, 8)) is none
  expect flaw_after(it => it.fox_start = cell(20, 6)) is none
  expect flaw_after(it => it.fox_start = cell(22, 6)) == :fox_in_dunes
  expect flaw_after(it => it.nest = cell(22, 6)) == :nest_in_dunes
}

test "a stone can be three steps from the nest or the fox, but not two" {
  expect flaw_after(it => it.stones[0].cell = cell(0, 8)) is none
  expect flaw_after(it => it.stones[0].cell = cell(2, 8)) == :near_nest("CARP")
  expect flaw_after(it => it.stones[2].cell = cell(16, 6)) is none
  expect flaw_after(it => it.stones[2].cell = cell(14, 6)) == :near_fox("WHISK")
}

test "stones in the same or neighboring rows are more than three cells apart" {
  for place in [cell(27, 5), cell(26, 4), cell(20, 4), cell(21, 3)] {
    expect flaw_after(it => it.stones[2].cell = place) == :crowded("WHISK", "CARP")
  }

  for place in [cell(18, 4), cell(19, 3), cell(26, 6)] {
    expect flaw_after(it => it.stones[2].cell = place) is none
  }
}

import ./fox
import ./helpers { can_win_in }
import ./levels { levels }

fn day(offset: Int) -> Date {
  Date.of(2027, 1, 1)?.plus_days(offset) else panic("no such day")
}

fn expect_sound(beach: Beach) {
  record = Game(beach).record
  expect Set.of(record.map(memory => memory.word)).size == beach.stones.size
  expect Set.of(beach.words).size == beach.words.size
  expect not beach.is_in_dunes(beach.fox_start) and not beach.is_in_dunes(beach.nest)

  // His bubble is proved to hold 40 letters, with the question mark.
  expect beach.stones.all(stone => stone.word.size < 40)

  // Every word is a trick: it starts like a stone, and is on none.
  for word in beach.words {
    expect word.bytes.all(byte => byte is 'A'..='Z')
    expect fox.guesses(record, word)[..3].all(guess => guess is not none)
    expect record.all(memory => not memory.word.starts_with(word))
  }
}

test "each of the twelve beaches is sound" { expect_sound(levels[each(0..levels.size)].beach) }

test "a year of tides are sound, all differ, and can be won in four words and no fewer" {
  set_time_limit(120s)
  var seen = Set<List<Stone>>()
  for offset in 0..365 {
    level = level_for(day(offset))
    expect_sound(level.beach)
    expect level.par == 4 and solver.solve(Game(level.beach))?.size == 4
    seen.add(level.beach.stones)
  }

  expect seen.size == 365
}

// The solver chose these beaches, so it can't be the only judge of their par.
test "no three words win any of a month's tides" {
  set_time_limit(120s)
  expect not can_win_in(Game(level_for(day(each(0..31))).beach), 3)
}

test "a date always has the same beach, even on a clock that's far out" {
  date = Date.of(each(1, 1969, 2027, 9999), 12, 31) else panic("no such day")
  expect level_for(date) == level_for(date)
}

test "no word is in two families" {
  words = families.flat_map(family => family.stones + family.words)
  expect Set.of(words).size == words.size
}

import time { Date }
import ./helpers { flutter_design, made }

fn playing(level: Level, words: Str, typed: Str) -> Round {
  var round = Round(level)
  for word in words.words() {
    round.press_keys(word)
    round.finish_word()
  }

  round.press_keys(typed)
  round
}

fn read_back(round: Round) -> Round? { Round.from_text(try round.to_text()) }

const carpet_pu = `{"beach":"First Flutter","words":["CARPET"],"typed":"PU","was_helped":false}`

test "a game is kept as its beach and its moves" {
  expect playing(levels[0], "CARPET", "PU").to_text() == carpet_pu
  round = Round.from_text(carpet_pu) else panic("it wasn't read")
  expect round.game.typed == "PU" and round.game.steps_from_nest() == 7
  expect round.game.record.map(memory => memory.tricks) == [1, 0, 0]
}

test "each of the twelve beaches comes back" {
  round = Round(levels[each(0..levels.size)])
  expect read_back(round) == round
}

test "a daily beach comes back, whatever its date" {
  (year, month, day) = each((1, 1, 1), (1969, 12, 31), (2027, 3, 1), (2028, 2, 29), (9999, 12, 31))
  level = tides.level_for(Date.of(year, month, day) else panic("no such day"))
  round = playing(level, "", level.beach.words[0][..1])
  expect read_back(round) == round
}

test "a made beach comes back as itself, whatever it's called" {
  level = made(flutter_design(each("Head Start", "First Flutter", "Tide of 2027-03-01"), 1))
  round = playing(level, "CARPET", "WH")
  expect read_back(round) == round
}

test "a game on a made beach that isn't playable is ignored" {
  (cells, is_playable) = each((0, true), (6, false))
  text = carpet_pu.replace("First Flutter", flutter_design("Mine", cells).to_code())
  expect (Round.from_text(text) is not none) == is_playable
}

test "a game that's won or lost isn't kept" {
  expect playing(levels[0], each("CARPET PUFFIN WHISKER", "ZEB", "ZE"), "").to_text() is none
}

test "a damaged game is ignored" {
  (part, damage) = each(
    (carpet_pu, ""),
    (carpet_pu, "null"),
    ("}", ""),
    ("First Flutter", "Last Flutter"),
    ("First Flutter", "Tide of 2027-02-30"),
    ("First Flutter", "Tide of 2027-3-1"),
    (`,"was_helped":false`, ""),
    (`"typed":"PU",`, ""),
    (`"words":["CARPET"],`, ""),
    ("false", "null"),
    ("PU", "pu"),
    ("PU", "P U"),
    ("PU", "PÜ"),
    ("CARPET", "CAR-PET"),
    (`"CARPET"`, `"CARPET",""`),
    // In these three the game is over, or goes on after it was.
    ("PU", "ZZZZZ"),
    (`"],"typed":"PU"`, `","PUFFIN","WHISKER"],"typed":""`),
    (`"CARPET"`, `"CARPET","PUFFIN","WHISKER"`),
  )
  expect Round.from_text(carpet_pu.replace(part, damage)) is none
}

type Move =
  | word(which: u8)
  | part_of_a_stone(which: u8, letters: u8)
  | letter(Letter)
  | enter
  | hint

test "a game comes back the same after every move, until it's over" (beach: u8, moves: List<Move>) {
  level = levels[beach % levels.size]
  (words, stones) = (level.beach.words, level.beach.stones)
  var round = Round(level)
  for move in moves {
    match move {
      :word(which) => {
        round.press_keys(words[which % words.size])
        round.finish_word()
      }
      :part_of_a_stone(which, letters) =>
        round.press_keys(stones[which % stones.size].word.first_bytes(letters))
      :letter(letter) => round.type_letter(letter)
      :enter => round.finish_word()
      :hint => round.note_hint()
    }

    if round.game.outcome == :playing {
      expect read_back(round) == round
    } else {
      expect round.to_text() is none
    }
  }
}

import ../rules/levels { levels }

test "the picture catches up with the game, whatever the frame rate" {
  seconds = each(0.004, 0.016, 0.1, 5.0)
  start = Game(levels[0].beach)
  game = start.after("WHISKER").after("CARP")
  var motion = Motion(start)
  for _ in 0..(2.0 / seconds).ceil().to_int_clamped() { motion.advance(game, seconds) }
  expect motion.fox_place(game) == center_of(game.fox) and not motion.is_fox_running(game)
  expect motion.scratches.map(scratch => scratch.round_to(6)) == [0.0, 0.0, 1.0]
}

test "he faces the nest at first, and then the way that he last ran" {
  var game = Game(levels[0].beach)
  var motion = Motion(game)
  expect motion.facing == -1.0
  game.type_letter('C')
  for _ in 0..60 { motion.advance(game, 0.016) }
  expect motion.facing == 1.0
}

test "a game that has come back looks as it did once the picture had caught up" {
  (word, letters) = each(("", "C"), ("CARPET", ""), ("CARPET", "PU"), ("WHISKER", "CARPE"))
  var game = Game(levels[0].beach)
  var watched = Motion(game)
  game = game.after(word)
  for letter in letters.bytes { game.type_letter(letter) }
  for _ in 0..300 { watched.advance(game, 0.016) }

  restored = Motion(game)
  expect restored.steps_shown == watched.steps_shown and restored.facing == watched.facing
  expect restored.scratches == watched.scratches
  expect restored.plover.place.distance_to(watched.plover.place) < 0.01
}

type Event = lure(word: u8, letters: u8) | enter | frame(milliseconds: u8)

// The claims about his bubble, in bubble.stet, take these bounds for granted.
test "in every frame he's within the grid, and faces no more than left or right" (
  beach: u8,
  events: List<Event>,
) {
  var game = Game(levels[beach % levels.size].beach)
  var motion = Motion(game)
  stones = copy game.beach.stones
  for event in events {
    match event {
      :lure(word, letters) => for letter in stones[word % stones.size].word.first_bytes(
        letters
      ).bytes {
        game.type_letter(letter)
      }
      :enter => game.finish_word()
      :frame(milliseconds) => motion.advance(game, F64(milliseconds) / 1000.0)
    }

    fox = motion.fox_place(game)
    expect 80.0 <= fox.x <= 920.0 and 92.0 <= fox.y <= 572.0 and -1.0 <= motion.facing <= 1.0
    expect game.outcome == :won or motion.retreat() == 0.0
  }
}

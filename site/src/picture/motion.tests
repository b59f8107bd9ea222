import ../rules/levels { levels }

test "the picture catches up with the game, whatever the frame rate" {
  seconds = each(0.004, 0.016, 0.1, 5.0)
  start = Game(levels[0].beach)
  game = start.after("WHISKER").after("CARP")
  var motion = Motion(start)
  for _ in 0..(2.0 / seconds).ceil().to_int_clamped() { motion.advance(game, seconds) }
  expect motion.fox_place(game) == center_of(game.fox) and not motion.is_fox_running(game)
  expect motion.scratches.map(scratch => scratch.round_to(6)) == [0.0, 0.0, 1.0]
}

test "he faces the nest at first, and then the way that he last ran" {
  var game = Game(levels[0].beach)
  var motion = Motion(game)
  expect motion.facing == -1.0
  game.type_letter('C')
  for _ in 0..60 { motion.advance(game, 0.016) }
  expect motion.facing == 1.0
}

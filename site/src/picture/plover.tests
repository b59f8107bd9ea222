import ../rules/levels { levels }

fn settled_after(letters: Str) -> (Plover, Point) {
  var game = Game(levels[0].beach)
  var plover = Plover(game)
  for byte in letters.bytes { game.type_letter(byte) }
  for _ in 0..100 { plover.advance(game, center_of(game.fox), 0.02) }
  (plover, center_of(game.fox))
}

test "the plover feigns ahead of the fox while he's lured, and flies up when he turns back" {
  expect settled_after("").0.pose == :standing
  (plover, fox) = settled_after("CAR")
  expect plover.pose == :feigning and plover.place.x > fox.x and plover.facing == 1.0
  expect settled_after("CARPE").0.pose == :flying
}

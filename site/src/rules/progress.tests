import ./helpers { flutter_design, made }

test "a result changes only its own beach, and only for the better" {
  var progress = Progress {}
  progress.record("Once Bitten", 2)
  progress.record("First Flutter", 1)
  progress.record("Twin Dunes", 0)
  progress.record("First Flutter", 3)
  progress.record("Once Bitten", 1)
  expect progress.best.map((name, chicks) => "{name} {chicks}")
    == ["Once Bitten 2", "First Flutter 3"]
  expect progress.total() == 5 and progress.opening_level().name == "Second Thoughts"
}

// Results are kept by name, so two beaches with one name would share a result.
test "each beach has a result of its own, and a visit begins at the first without one" {
  var progress = Progress {}
  for won, level in levels {
    expect progress.opening_level() == level and progress.total() == won
    progress.record(level.name, 1)
  }

  expect progress.opening_level() == levels[0] and progress.total() == 12
}

test "a made beach's result goes by what lies on it, and isn't among the 36" {
  var progress = Progress {}
  progress.record(made(flutter_design("First Flutter", 0)).key(), 3)
  expect progress.chicks(made(flutter_design("Renamed", 0)).key()) == 3
  expect progress.chicks(made(flutter_design("First Flutter", 1)).key()) == 0
  expect progress.total() == 0 and progress.opening_level() == levels[0]
}

// If a key changed, the results that players have under it would be lost.
test "the keys that results are saved under stay as they are" {
  expect levels[0].key() == "First Flutter"
  expect made(flutter_design("Head Start", 1)).key()
    == `made {"nest":{"column":6,"row":8},"fox_start":{"column":12,"row":6},`
      + `"dunes":[{"center":{"column":27,"row":3},"radius":4}],`
      + `"stones":[{"word":"CARP","cell":{"column":26,"row":4}},`
      + `{"word":"PUFF","cell":{"column":22,"row":0}},`
      + `{"word":"WHISK","cell":{"column":28,"row":6}}],"words":["CARPET","PUFFIN","WHISKER"]}`
}

test "a result changes only its own beach, and only for the better" {
  var progress = Progress {}
  progress.record("Once Bitten", 2)
  progress.record("First Flutter", 1)
  progress.record("Twin Dunes", 0)
  progress.record("First Flutter", 3)
  progress.record("Once Bitten", 1)
  expect progress.best.map((name, chicks) => "{name} {chicks}")
    == ["Once Bitten 2", "First Flutter 3"]
  expect progress.total() == 5 and progress.opening_level().name == "Second Thoughts"
}

// Results are kept by name, so two beaches with one name would share a result.
test "each beach has a result of its own, and a visit begins at the first without one" {
  var progress = Progress {}
  for won, level in levels {
    expect progress.opening_level() == level and progress.total() == won
    progress.record(level.name, 1)
  }

  expect progress.opening_level() == levels[0] and progress.total() == 12
}

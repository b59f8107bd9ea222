fn guessed_word(record: [Memory], typed: Str) -> Text {
  best = guess(record, typed) else return "nothing"
  record[best].word
}

fn remembering(carp: Size, cargo: Size, carpenter: Size) -> List<Memory> {
  [
    Memory { word: "CARPENTER", tricks: carpenter },
    Memory { word: "CARGO", tricks: cargo },
    Memory { word: "CARP", tricks: carp },
  ]
}

test "he changes his mind as CARPET rules out one stone after another" {
  thoughts =
    ["", "C", "CARP", "CARPE", "CARPET"].map(typed => guessed_word(remembering(0, 0, 0), typed))
  expect thoughts == ["nothing", "CARP", "CARP", "CARPENTER", "nothing"]
}

test "he prefers a stone that has fooled him less to a shorter one" {
  expect guessed_word(remembering(1, 0, 0), "CAR") == "CARGO"
  expect guessed_word(remembering(1, 1, 0), "CAR") == "CARPENTER"
  expect guessed_word(remembering(1, 0, 2), "CARP") == "CARP"
}

test "each trick makes him wait for one more letter" {
  expect guessed_word(remembering(2, 2, 2), "CA") == "nothing"
  expect guessed_word(remembering(2, 2, 2), "CAR") == "CARP"
  expect guessed_word(remembering(4, 9, 9), "CARP") == "nothing"
}

test "the alphabet settles a tie, whatever order the stones are in" {
  (moth, monk) = (Memory { word: "MOTH" }, Memory { word: "MONK" })
  expect guessed_word([moth, monk], "MO") == "MONK"
  expect guessed_word([monk, moth], "MO") == "MONK"
}

expect guess([], "A") is none

test "a stone that he chased counts one trick, however many steps he took" {
  expect learn(remembering(0, 0, 0), "CARPET") == remembering(1, 0, 1)

  // This time he goes from CARGO to CARPENTER, and never runs toward CARP.
  expect learn(remembering(1, 0, 0), "CARPET") == remembering(1, 1, 1)
}

test "a stone that was really being spelled hasn't fooled him" {
  expect learn(remembering(0, 0, 0), "CARGO") == remembering(1, 0, 0)
}

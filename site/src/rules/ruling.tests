import ./grid { cell }
import ./helpers { can_win_in, flutter_design, made }
import ./levels { levels, next_after }

fn outcome(design: Design, surveys: [Survey] = []) -> Text {
  match judge(design, surveys) {
    :playable(level) => "par {level.par}"
    :flawed(flaw) => flaw.message()
    :needs_survey(beach) => outcome(design, surveys: [Survey(beach)])
  }
}

const no_win = "It can't be won in 6 listed words or fewer."

test "moving the fox changes First Flutter's par" {
  expect [-2, 0, 1, 3, 6].map(cells => outcome(flutter_design("Mine", cells)))
    == ["par 4", "par 3", "par 2", "par 1", "The fox is in the dunes."]
}

test "First Flutter's dune can shrink by one step, but not by two" {
  (radius, expected) = each((3, "par 3"), (2, no_win))
  var design = Design.of(levels[0])
  design.sketch.dunes[0].radius = radius
  expect outcome(design) == expected
}

test "First Flutter's WHISK is too near CARP if it goes a step up and left" {
  var design = Design.of(levels[0])
  design.sketch.stones[2].cell = cell(27, 5)
  expect outcome(design) == "WHISK is too near CARP."
}

test "a copy of each of the twelve has its par, and no next beach" {
  set_time_limit(120s)
  level = levels[each(0..levels.size)]
  twin = made(Design.of(level))
  expect twin.par == level.par and twin.name == level.name and next_after(twin) is none
}

test "taking a word away can raise the par, or put it out of reach" {
  set_time_limit(120s)
  (index, word, expected) =
    each((5, "CANAL", "par 5"), (11, "CARPET", "par 6"), (11, "CARAT", no_win))
  var design = Design.of(levels[index])
  design.sketch.words.retain(other => other != word)
  expect outcome(design) == expected
}

test "a name has 1 to 24 characters, without the spaces at its ends" {
  for name in ["x", "é".repeat(24), "🐣".repeat(24), "a  b"] {
    expect made(flutter_design(" \u{a0}{name}\u{3000} ", 0)).name == name
  }

  for name in ["", " \u{a0} ", "x".repeat(25)] {
    expect outcome(flutter_design(name, 0)) == "A beach needs a name of 1 to 24 characters."
  }
}

test "a survey counts under any name, but not for another layout" {
  surveys = [Survey(levels[0].beach)]
  expect judge(flutter_design("Mine", 0), surveys) is :playable(_)
  expect judge(flutter_design("Mine", 1), surveys) is :needs_survey(_)
}

test "the order in which things were added makes no difference" {
  var design = Design.of(levels[5])
  design.sketch.dunes.reverse()
  design.sketch.stones.reverse()
  design.sketch.words.reverse()
  expect made(design) == made(Design.of(levels[5]))
}

test "wherever the fox starts, par is what trying every list of words gives" {
  set_time_limit(120s)
  var design = Design.of(levels[0])
  var pars = Set<Int?>()
  for place in grid.all_cells() {
    design.sketch.fox_start = place
    :needs_survey(beach) = judge(design, []) else continue
    fewest = [1, 2, 3, 4, 5, 6].first_where(count => can_win_in(Game(beach), count))
    expect level_for(design)?.par == fewest
    pars.add(fewest)
  }

  expect pars.keys().map(par => par else 0).sorted() == [0, 1, 2, 3, 4, 5]
}

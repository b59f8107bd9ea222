// The twelve beaches, from the easiest to the hardest. A test checks each par against the solver.
import ./beach { Beach, Stone, dune }
import ./grid { cell }
import ./level { Level }

fn stone(word: Str, column: Int, row: Int) -> Stone { Stone { word, cell: cell(column, row) } }

pub const levels: List<Level> = [
  Level(
    name: "First Flutter",
    tip: "Type CARPET, and he'll run toward CARP until the E gives you away. Keep fooling him until a word leaves him in the green dunes.",
    par: 3,
    beach: Beach {
      nest: cell(6, 8),
      fox_start: cell(10, 6),
      dunes: [dune(27, 3, 4)],
      stones: [stone("CARP", 26, 4), stone("PUFF", 22, 0), stone("WHISK", 28, 6)],
      words: ["CARPET", "PUFFIN", "WHISKER"],
    },
  ),
  Level(
    name: "Once Bitten",
    tip: "Each trick scratches a letter on the stone. He won't believe it again until you've typed past the scratches.",
    par: 3,
    beach: Beach {
      nest: cell(20, 8),
      fox_start: cell(18, 4),
      dunes: [dune(2, 0, 4)],
      stones: [
        stone("MONK", 2, 0), stone("MOTH", 25, 7), stone("SHEEP", 14, 0), stone("SHELL", 1, 5),
      ],
      words: ["MONKEY", "MOTHER", "SHEET", "SHELF"],
    },
  ),
  Level(
    name: "Second Thoughts",
    tip: "When several stones fit, he picks the shortest word, and swerves when a letter rules it out.",
    par: 3,
    beach: Beach {
      nest: cell(8, 8),
      fox_start: cell(10, 4),
      dunes: [dune(26, 0, 4)],
      stones: [
        stone("CARAVAN", 20, 10), stone("CARP", 18, 0), stone("CARTOON", 26, 8),
        stone("CRANE", 2, 6), stone("CRATE", 27, 3),
      ],
      words: ["CARAT", "CARPET", "CARTON", "CRANK", "CRATER"],
    },
  ),
  Level(
    name: "Mind the Eggs",
    tip: "He runs straight, and if the nest is in his way he'll find it. Lead him around.",
    par: 3,
    beach: Beach {
      nest: cell(14, 6),
      fox_start: cell(17, 9),
      dunes: [dune(1, 1, 3), dune(27, 1, 3)],
      stones: [
        stone("BUCKET", 2, 2), stone("BUTTER", 26, 10), stone("GRAPE", 25, 7),
        stone("GRAVY", 25, 1), stone("PUFF", 26, 4), stone("PUPPY", 16, 0),
      ],
      words: ["BUCKLE", "BUTTON", "GRAPH", "GRAVEL", "PUFFIN", "PUPPET"],
    },
  ),
  Level(
    name: "The Long Way Round",
    tip: "A word that gains no ground can still line him up for the next one.",
    par: 3,
    beach: Beach {
      nest: cell(21, 7),
      fox_start: cell(14, 6),
      dunes: [dune(0, 2, 3), dune(0, 6, 2)],
      stones: [
        stone("SPANIEL", 26, 8), stone("SPARK", 4, 6), stone("SPARROW", 12, 0),
        stone("TURBOT", 1, 3), stone("TURN", 5, 1),
      ],
      words: ["SPANISH", "SPARE", "SPARKLE", "TURBAN", "TURNIP"],
    },
  ),
  Level(
    name: "Crying Wolf",
    tip: "He prefers the stones that have fooled him least. Spoil the bad ones, and he'll trust the good one.",
    par: 4,
    beach: Beach {
      nest: cell(15, 9),
      fox_start: cell(16, 6),
      dunes: [dune(14, 0, 2), dune(8, 0, 2), dune(20, 0, 2)],
      stones: [
        stone("CANARY", 8, 10), stone("CANDLE", 1, 3), stone("CANOPY", 18, 0), stone("WALL", 5, 1),
        stone("WALLABY", 27, 1), stone("WALRUS", 14, 2),
      ],
      words: ["CANAL", "CANDY", "CANOE", "WALLET", "WALLOW", "WALTZ"],
    },
  ),
  Level(
    name: "Barnacle Bay",
    tip: "He starts on the wrong side of the nest, and the dunes are a long way off.",
    par: 4,
    beach: Beach {
      nest: cell(7, 7),
      fox_start: cell(3, 5),
      dunes: [dune(28, 2, 3), dune(28, 6, 2)],
      stones: [
        stone("BARGE", 24, 0), stone("BARNACLE", 5, 1), stone("BARREL", 26, 10),
        stone("PLANK", 15, 1), stone("PLASTER", 26, 4), stone("PLATE", 27, 7),
      ],
      words: ["BARGAIN", "BARNYARD", "BARREN", "PLANKTON", "PLANT", "PLASTIC", "PLATEAU"],
    },
  ),
  Level(
    name: "Whisker Point",
    tip: "A good trick can be worth playing twice.",
    par: 4,
    beach: Beach {
      nest: cell(20, 8),
      fox_start: cell(25, 7),
      dunes: [dune(2, 0, 4)],
      stones: [
        stone("CHAIR", 17, 1), stone("CHAPEL", 24, 0), stone("CHARIOT", 1, 1),
        stone("PICKLE", 25, 3), stone("PILL", 26, 10), stone("PIRATE", 6, 10), stone("WHISK", 6, 4),
        stone("WHISTLE", 9, 1),
      ],
      words: [
        "CHAIN", "CHAPTER", "CHARITY", "CHARM", "PICKET", "PILLOW", "PIRANHA", "WHISKER", "WHISPER",
      ],
    },
  ),
  Level(name: "Twin Dunes", tip: "Two dunes, but the nearer one is a trap.", par: 4, beach: Beach {
    nest: cell(14, 8),
    fox_start: cell(21, 9),
    dunes: [dune(1, 1, 3), dune(27, 1, 3)],
    stones: [
      stone("LIMB", 13, 1), stone("LIME", 24, 4), stone("LIMP", 26, 10), stone("MUSK", 10, 10),
      stone("MUSSEL", 1, 5), stone("MUSTANG", 25, 7), stone("STAMP", 20, 0),
      stone("STARLING", 2, 8), stone("STATUE", 6, 0),
    ],
    words: [
      "LIMBO", "LIMERICK", "LIMPET", "MUSIC", "MUSKET", "MUSTARD", "STAMPEDE", "STARLIT",
      "STARVE", "STATUS",
    ],
  }),
  Level(
    name: "Sherbet Sands",
    tip: "Small gains add up, so long as you don't wear out the stone that you'll need last.",
    par: 5,
    beach: Beach {
      nest: cell(8, 8),
      fox_start: cell(9, 5),
      dunes: [dune(26, 0, 4)],
      stones: [
        stone("HAMMER", 24, 6), stone("HAMPER", 4, 4), stone("HARP", 21, 3),
        stone("PARASOL", 22, 10), stone("PARROT", 14, 10), stone("PARSNIP", 9, 1),
        stone("SHEEP", 2, 8), stone("SHELL", 17, 1), stone("SHERBET", 24, 0),
      ],
      words: [
        "HAMLET", "HAMMOCK", "HARPOON", "HARPY", "PARADE", "PARRY", "PARSLEY", "SHEET", "SHELF",
        "SHELTER", "SHERRY",
      ],
    },
  ),
  Level(name: "Dragon's Tail", tip: "There's just one way to do it in five.", par: 5, beach: Beach {
    nest: cell(22, 6),
    fox_start: cell(26, 2),
    dunes: [dune(0, 2, 3), dune(0, 6, 2)],
    stones: [
      stone("CORAL", 24, 10), stone("CORN", 1, 9), stone("CORSAIR", 12, 10), stone("CRANE", 2, 0),
      stone("CRATE", 12, 0), stone("CRAYFISH", 3, 3), stone("DRAGON", 27, 7),
      stone("DRAPE", 21, 1), stone("DRAWER", 2, 6),
    ],
    words: ["CORK", "CORNER", "CORSET", "CRANK", "CRATER", "CRAYON", "DRAGOON", "DRAMA", "DRAWL"],
  }),
  Level(
    name: "The Old Fox",
    tip: "Six words, in the one right order. Good luck, little bird.",
    par: 6,
    beach: Beach {
      nest: cell(6, 8),
      fox_start: cell(10, 6),
      dunes: [dune(28, 0, 4), dune(28, 6, 1)],
      stones: [
        stone("CARAVAN", 3, 1), stone("CARP", 1, 7), stone("CARTOON", 12, 0),
        stone("GRANITE", 27, 1), stone("GRAPE", 2, 4), stone("GRAVY", 26, 10),
        stone("PLANK", 23, 3), stone("PLASTER", 27, 7), stone("PLATE", 18, 10),
      ],
      words: [
        "CARAT", "CARPET", "CARTON", "GRANNY", "GRAPH", "GRAVEL", "PLANKTON", "PLANT", "PLASTIC",
        "PLATEAU",
      ],
    },
  ),
]

// Only one of the twelve has a next, and the last of them doesn't.
pub fn next_after(level: Level) -> Level? {
  levels.get((try levels.find_where(other => other == level)) + 1)
}

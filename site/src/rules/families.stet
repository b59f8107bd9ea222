// The words that the daily beaches are made from.

// Each of a family's words begins like at least one of its stones, and ends differently.
pub data Family { stones: List<Text>, words: List<Text> }

fn family(stones: Str, words: Str) -> Family {
  Family {
    stones: stones.words().list().map(word => Text(word)),
    words: words.words().list().map(word => Text(word)),
  }
}

// A change to this list changes every day's beach.
pub const families: List<Family> = [
  family("BARGE BARREL BARNACLE", "BARGAIN BARREN BARNYARD"),
  family("BUCKET BUTTER BUNNY", "BUCKLE BUTTON BUNCH"),
  family("CANDLE CANOPY CANARY", "CANDY CANOE CANAL"),
  family("CARP CARTOON CARAVAN", "CARPET CARTON CARAT"),
  family("CHAIR CHAPEL CHARIOT", "CHAIN CHAPTER CHARITY"),
  family("CORN CORAL CORSAIR", "CORNER CORSET CORK"),
  family("CRANE CRATE CRAYFISH", "CRANK CRATER CRAYON"),
  family("DRAGON DRAWER DRAPE", "DRAGOON DRAWL DRAMA"),
  family("FLOWER FLAME FLOAT", "FLOWN FLAMINGO FLOCK"),
  family("GRAPE GRAVY GRANITE", "GRAPH GRAVEL GRANNY"),
  family("HAMMER HAMPER HARP", "HAMMOCK HAMLET HARPY"),
  family("LIMP LIMB LIME", "LIMPET LIMBO LIMIT"),
  family("MARSH MARBLE MARINA", "MARSHAL MARINE MARCH"),
  family("MOTH MONK MONSOON", "MOTHER MONKEY MONSTER"),
  family("MUSK MUSSEL MUSTANG", "MUSKET MUSTARD MUSIC"),
  family("PARROT PARSNIP PARASOL", "PARRY PARSLEY PARADE"),
  family("PILL PIRATE PICKLE", "PILLOW PIRANHA PICKET"),
  family("PLANK PLATE PLASTER", "PLANKTON PLATEAU PLASTIC"),
  family("PUFF PUPPY PUDDING", "PUFFIN PUPPET PUDDLE"),
  family("SAND SALMON SALAD", "SANDAL SALAMI SALT"),
  family("SEAL SEASON SEAWEED", "SEASIDE SEAWALL SEAM"),
  family("SHEEP SHELL SHERBET", "SHEET SHELF SHERRY"),
  family("SPARK SPANIEL SPARROW", "SPARKLE SPANISH SPARE"),
  family("STAMP STATUE STARLING", "STAMPEDE STATUS STARLIT"),
  family("SWAN SWALLOW SWEET", "SWAMP SWANKY SWEEP"),
  family("TEMPEST TEAPOT TENT", "TEMPER TEACH TENTH"),
  family("TRUMPET TRUCK TRAWL", "TRUCE TRAWLER TRUNK"),
  family("TURN TURBOT TURKEY", "TURNIP TURBAN TURF"),
  family("WALL WALRUS WALLABY", "WALLET WALTZ WALLOW"),
  family("WHISK WHISTLE WHIMPER", "WHISKER WHISPER WHIMSY"),
]

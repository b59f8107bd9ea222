// A beach that's ready to play, with its name, tip and par. It's one of the twelve in levels.stet,
// a tide from tides.stet, or a made beach from ruling.stet.
import json
import ./beach { Beach }
import ./game { Game }
import ./sketch { Sketch }
import ./solver { is_par }

// Par is the fewest listed words that can win the beach.
pub type Level {
  pub readonly name: Text,
  pub readonly tip: Text,
  pub readonly par: Int,
  pub readonly beach: Beach,
  pub readonly is_made: Bool = false,
}
  // However a made beach reached the player, its par is true.
  claim if @is_made { is_par(Game(@beach), @par) }

pub fn Level.new(name: Str, tip: Str, par: Int, beach: Beach) -> Level {
  Level { name, tip, par, beach }
}

pub fn Level.made(name: Str, par: Int, beach: Beach) -> Level {
  proved require is_par(Game(beach), par)

  tip = "This beach was made by hand. Keep fooling him until a word leaves him in the dunes."
  Level { name, tip, par, beach, is_made: true }
}

pub fn Level.renamed(take self, name: Str) -> Level {
  claim result.beach == @beach and result.par == @par and result.is_made == @is_made

  Level { ..self, name }
}

// What tells one beach from another, and what its result is kept under. A made beach can have any
// name, so it's known by what lies on it.
pub fn Level.key(self) -> Text {
  if @is_made { "made " + json.encode(Sketch.of(@beach)) } else { @name }
}

// No beach's result is given to another, and renaming a made beach doesn't lose its own.
pub proof fn made_beaches_share_a_key_only_if_they_are_the_same(one: Level, other: Level) {
  require one.is_made, other.is_made
  claim if one.beach == other.beach { one.key() == other.key() }
  claim if one.key() == other.key() {
    json.try_decode<Sketch>(json.encode(Sketch.of(one.beach))) == Sketch.of(one.beach)
      and one.beach == other.beach
  }
}

pub proof fn a_made_beach_never_has_the_key_of_a_named_one(made: Level, named: Level) {
  require made.is_made, not named.is_made, not named.name.starts_with("made ")
  claim made.key() != named.key()
}

// The best result on each beach, which is kept between visits.
import json { Json }
import ./level { Level }
import ./levels { levels }
import ./score { Chicks }

// Beaches are known by their levels' keys.
pub data Progress { best: Map<Text, Chicks> = Map() }
Progress is Json

pub fn Progress.chicks(self, key: Str) -> Chicks {
  claim result == if @best.has(key) { @best[key] } else { 0 }

  @best.get(key) else 0
}

pub fn Progress.record(edit self, key: Str, chicks: Chicks) {
  claim @chicks(key) == max(chicks, (old self).chicks(key))

  // No result is ever lost or lowered.
  claim every other, best in old @best { @chicks(other) >= best }

  // A win counts for its own beach alone, and a game that wasn't won leaves no mark.
  claim every other: Text {
    if other != key { @best.get(other) == (old @best).get(other) }
  }

  claim if chicks == 0 { identical(self, old self) }

  if chicks > @chicks(key) { @best[key] = chicks }
}

pub fn Progress.total(self) -> Int { levels.sum(level => @chicks(level.key())) }

// A visit begins at the first beach that hasn't been won.
pub fn Progress.opening_level(self) -> Level {
  levels.first_where(level => @chicks(level.key()) == 0) else levels[0]
}

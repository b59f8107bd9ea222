// The best result on each beach, which is kept between visits.
import json { Json }
import ./levels { Level, levels }
import ./score { Chicks }

// Beaches are known by their names.
pub data Progress { best: Map<Text, Chicks> = Map() }
Progress is Json

pub fn Progress.chicks(self, name: Str) -> Chicks {
  claim result == if @best.has(name) { @best[name] } else { 0 }

  @best.get(name) else 0
}

pub fn Progress.record(edit self, name: Str, chicks: Chicks) {
  claim @chicks(name) == max(chicks, (old self).chicks(name))

  // No result is ever lost or lowered.
  claim every other, best in old @best { @chicks(other) >= best }

  // A win counts for its own beach alone, and a game that wasn't won leaves no mark.
  claim every other: Text {
    if other != name { @best.get(other) == (old @best).get(other) }
  }

  claim if chicks == 0 { identical(self, old self) }

  if chicks > @chicks(name) { @best[name] = chicks }
}

pub fn Progress.total(self) -> Int { levels.sum(level => @chicks(level.name)) }

// A visit begins at the first beach that hasn't been won.
pub fn Progress.opening_level(self) -> Level {
  levels.first_where(level => @chicks(level.name) == 0) else levels[0]
}

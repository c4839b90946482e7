// The most stars that the player has earned on each hearth.
import json { Json }
import ./levels { Level }

pub data Progress { best: Map<Text, Int> = Map() }
pub Progress is Json

pub fn Progress.stars(self, level: Level) -> Int { @best.get(level.name) else 0 }

pub fn Progress.record(edit self, level: Level, stars: Int) {
  claim @stars(level) == max(old @stars(level), stars)

  // No round costs the player a star that they already had, on any hearth.
  claim every other: Level { @stars(other) >= (old self).stars(other) }

  // Nor does it give them one on a hearth that they didn't play.
  claim every other: Level { other == level or @stars(other) == (old self).stars(other) }

  @best[level.name] = max(@stars(level), stars)
}

// The page opens at the first hearth that's still to be passed.
pub fn Progress.opening_level(self) -> Level {
  claim every level: Level {
    if @stars(level) == 0 { @stars(result) == 0 and result.number() <= level.number() }
  }

  Level.all.first_where(level => @stars(level) == 0) else Level.first_ash
}

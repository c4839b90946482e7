// The most stars that the player has earned on each hearth.
import json { Json }
import ./levels { Level }

pub data Progress { most_stars: Map<Text, Int> = Map() }

// The stars were saved as "best" before a hearth had a best round, and old saves still have to
// open.
pub Progress is Json { most_stars as "best" }

pub type StarCount = Int where 0 <= it <= 3

// The browser may hand back anything, so a number that no round could earn counts as none.
pub fn Progress.stars(self, level: Level) -> StarCount {
  // A hearth has no stars but those that were saved for it.
  claim result == 0 or @most_stars.get(level.name) == result

  saved = @most_stars.get(level.name) else return 0
  StarCount.of(saved) else 0
}

pub fn Progress.record(edit self, level: Level, stars: StarCount) {
  claim @stars(level) == max(old @stars(level), stars)

  // No round costs the player a star that they already had, on any hearth.
  claim every other: Level { @stars(other) >= (old self).stars(other) }

  // Nor does it give them one on a hearth that they didn't play.
  claim every other: Level { other == level or @stars(other) == (old self).stars(other) }

  @most_stars[level.name] = max(@stars(level), stars)
}

// The page opens at the first hearth that's still to be passed.
pub fn Progress.opening_level(self) -> Level {
  claim every level: Level {
    if @stars(level) == 0 { @stars(result) == 0 and result.number() <= level.number() }
  }

  Level.all.first_where(level => @stars(level) == 0) else Level.first_ash
}

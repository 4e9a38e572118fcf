// The most stars that each ship has earned.
import json { Json }

pub const max_stars = 3
pub type Stars = Int where 0 <= it <= max_stars

pub data Award { ship_name: Text, stars: Stars }
pub Award is Json { is_saved = true }

// `best` goes by the ship's name.
pub type Progress { best: Map<Text, Stars> = Map() }
  // No ship's best ever falls.
  claim every method {
    every name: Text { @stars(name) >= old @stars(name) }
  }

pub Progress is Json

pub fn Progress.new() -> Progress { Progress {} }
pub fn Progress.stars(self, ship_name: Str) -> Stars { @best.get(ship_name) else 0 }

pub fn Progress.record(edit self, ship_name: Str, stars: Stars) {
  claim @stars(ship_name) == max(stars, old @stars(ship_name))
  claim every name: Text { name == ship_name or @stars(name) == old @stars(name) }

  @best[ship_name] = max(stars, @stars(ship_name))
}

pub fn Progress.with_awards(self, awards: [Award]) -> Progress {
  // Each ship has the best of what she had and what she's been awarded.
  claim every name: Text { result.stars(name) >= @stars(name) }
  claim every award in awards { result.stars(award.ship_name) >= award.stars }
  claim every name: Text {
    result.stars(name) == @stars(name) or any award in awards {
      award.ship_name == name and award.stars == result.stars(name)
    }
  }

  var progress = self
  for award in awards { progress.record(award.ship_name, award.stars) }
  progress
}

pub fn Progress.parse(text: Str) -> Progress? { json.try_decode<Progress>(text) else salvage(text) }

data Unchecked is Json { best: Map<Text, json.RawJson> }

// Leaves out any best that makes no sense, so that it doesn't take the others with it.
fn salvage(text: Str) -> Progress? {
  saved = try json.try_decode<Unchecked>(text)
  var progress = Progress()
  for ship_name, best in saved.best {
    if json.try_decode<Stars>(best.text()) is some(stars) { progress.record(ship_name, stars) }
  }

  progress
}

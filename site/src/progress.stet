// The stars that have been earned, which the browser keeps between visits.
import json { Json }
import storage
import ./rules/fleet

pub const max_stars = 3
pub type Stars = Int where 0 <= it <= max_stars

// `best` goes by the ship's name.
data Progress { best: Map<Text, Stars> = Map() }
Progress is Json

live saved = storage.slot("grain-ship", Progress {})

pub live total = fleet.jobs.sum(job => Int(best(job.name)))

pub fn best(ship_name: Str) -> Stars { @saved.value.best.get(ship_name) else 0 }

pub fn record(ship_name: Str, stars: Stars) {
  @saved.change(it => it.best[ship_name] = max(stars, it.best.get(ship_name) else 0))
}

// The first ship whose order hasn't been delivered.
pub fn next_job() -> Size { fleet.jobs.find_where(job => best(job.name) == 0) else 0 }

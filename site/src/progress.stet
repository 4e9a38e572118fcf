// The stars that have been earned, which the browser keeps between visits.
import storage
import ./rules/bests { Progress, Stars }
import ./rules/fleet

live saved = storage.slot("grain-ship", Progress(), from_text: Progress.parse)

pub live total = fleet.jobs.sum(job => Int(best(job.name)))

pub fn best(ship_name: Str) -> Stars { @saved.value.stars(ship_name) }

pub fn record(ship_name: Str, stars: Stars) { @saved.change(it => it.record(ship_name, stars)) }

// The first ship whose order hasn't been delivered.
pub fn next_job() -> Size { fleet.jobs.find_where(job => best(job.name) == 0) else 0 }

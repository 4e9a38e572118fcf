// The stars that have been earned, which the browser keeps between visits.
import json
import storage
import ./rules/bests { Award, Progress, Stars }
import ./rules/fleet

const award_prefix = "grain-ship-award/"

live saved = storage.slot("grain-ship", Progress(), from_text: Progress.parse)

// A crash or another tab can undo a save to that list. So each award is also kept in the area that
// outlasts a crash, under a key that never holds anything else.
var awards = read_awards()
live other_tabs = storage.watch(award_prefix, on.outside_change: @awards = read_awards())

live earned = @saved.value.with_awards(@awards)
pub live total = fleet.jobs.sum(job => Int(best(job.name)))

pub fn best(ship_name: Str) -> Stars { @earned.stars(ship_name) }

pub fn record(ship_name: Str, stars: Stars) {
  award = json.encode(Award { ship_name, stars })

  // If the storage is full, the slot tells the player.
  _ = Storage.set(:unsent, "{award_prefix}{ship_name}/{stars}", award)
  @awards = read_awards()
  @saved.change(it => it.record(ship_name, stars))
}

fn read_awards() -> List<Award> {
  Storage.keys(:unsent)
    .filter(key => key.starts_with(award_prefix))
    .filter_map(key => json.try_decode<Award>(try Storage.get(:unsent, key)))
}

// The first ship whose order hasn't been delivered.
pub fn next_job() -> Size { fleet.jobs.find_where(job => best(job.name) == 0) else 0 }

// The state of the game, and the clock that runs it.
import ./rules/fleet
import ./rules/voyage { Voyage }

pub var voyage = Voyage(fleet.jobs[0])

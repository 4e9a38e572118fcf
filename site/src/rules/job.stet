// A ship to load, and the terms that it's loaded on.
import ./ship { Ship }

pub type Weather = morning | noon | sunset | gale | dawn | night | mist

// What it takes to earn a job's stars. All but `bursts` are in measures.
pub data Goals { order: Int, shifted: Int, bursts: Int, spilled: Int }

pub data Job {
  name: Text,
  briefing: Text,
  weather: Weather,
  ship: Ship,
  // The measures that are in the silo.
  supply: Size,
  // The posted limit, in degrees.
  lean_limit: F64,
  // The wind changes for each burst, and goes round this list. It's in knots, toward the sea.
  winds: List<Int> = [0],
  swell_height: F64,
  goals: Goals,
}

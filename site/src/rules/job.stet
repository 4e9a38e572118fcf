// A ship to load, and the terms that it's loaded on.
import ./ship { Ship }

pub data Job {
  ship: Ship,
  // The measures that are in the silo.
  supply: Size,
  // The posted limit, in degrees.
  lean_limit: F64,
  // The wind changes for each burst, and goes round this list. It's in knots, toward the sea.
  winds: List<Int> = [0],
  swell_height: F64,
}

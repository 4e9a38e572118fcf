// The harbor master's inspection, which decides whether a ship may leave.
import ./pose { Pose }
import ./ship { Ship }
import ./vector { at }

pub type Fault = mark_underwater | leans_too_far

// The load mark is painted on both sides, and this is the height of the lower one above the water.
pub fn mark_height(ship: Ship, pose: Pose) -> F64 {
  near = pose.to_world(at(-ship.beam / 2.0, ship.load_mark)).y
  far = pose.to_world(at(ship.beam / 2.0, ship.load_mark)).y
  min(near, far)
}

// Each test is written so that a reading that isn't a number fails it.
pub fn faults(ship: Ship, pose: Pose, lean_limit: F64) -> List<Fault> {
  claim result.has(:mark_underwater) == not (mark_height(ship, pose) >= 0.0)
  claim result.has(:leans_too_far) == not (-lean_limit <= pose.lean <= lean_limit)

  var found = List<Fault>()
  if not (mark_height(ship, pose) >= 0.0) { found.push(:mark_underwater) }
  if not (pose.lean.abs() <= lean_limit) { found.push(:leans_too_far) }
  found
}

import ./samples { box_ship, stowed }

type Load = Int where 0 <= it <= 700

fn resting_with(ship: Ship, loads: [Int]) -> Pose {
  Pose.resting(ship, ship.weight_with(stowed(ship, loads)))
}

fn draft(pose: Pose) -> F64 { -pose.to_world(at(0.0, 0.0)).y }

test "an even load sinks the ship by its weight, and doesn't lean it" {
  expect draft(resting_with(box_ship, [0, 0, 0])).is_near(2.0, 0.005)
  laden = resting_with(box_ship, [450, 900, 450])
  expect draft(laden).is_near(4.25, 0.005) and laden.lean.is_near(0.0, 0.001)
}

// Naval architects have a formula for a hull with upright sides, which holds while its deck is dry
// and its bottom is wet. It gives the offset of the center of weight that causes a lean.
fn wall_sided_offset(weight: Weight, lean: F64) -> F64 {
  radius = 16.0.powi(3) / 12.0 / weight.amount
  metacentric_height = weight.amount / 16.0 / 2.0 + radius - weight.center.y
  slope = lean.to_radians().tan()
  slope * (metacentric_height + radius * slope * slope / 2.0)
}

test "a box leans as the wall-sided formula says" (near: Load, middle: Load, far: Load) {
  weight = box_ship.weight_with(stowed(box_ship, [near, middle, far]))
  lean = Pose.resting(box_ship, weight).lean
  expect wall_sided_offset(weight, lean - 0.05) < weight.center.x
  expect wall_sided_offset(weight, lean + 0.05) > weight.center.x
}

// Finds the submerged area and its center's x by counting squares, without using any polygon.
fn counted_buoyancy(ship: Ship, pose: Pose) -> (F64, F64) {
  var count = 0.0, moment = 0.0
  for i in -160..160 {
    for j in 0..120 {
      point = at(F64(i) + 0.5, F64(j) + 0.5) * 0.05
      beyond = max(0.0, point.x.abs() - 8.0 + ship.bilge_radius)
      below = max(0.0, ship.bilge_radius - point.y)
      if beyond.hypot(below) > ship.bilge_radius or pose.to_world(point).y > 0.0 { continue }
      count += 1.0
      moment += pose.to_world(point).x
    }
  }

  (count * 0.05 * 0.05, moment / count)
}

test "a round hull rests with its weight over the middle of the water that it displaces" {
  ship = Ship { ..box_ship, bilge_radius: 2.5 }
  weight = ship.weight_with(stowed(ship, each([980, 0, 0], [0, 900, 700], [300, 100, 500])))
  pose = Pose.resting(ship, weight)
  (area, middle) = counted_buoyancy(ship, pose)
  expect area.is_near(weight.amount, 0.1)
  expect middle.is_near(pose.to_world(weight.center).x, 0.02)
}

test "the same cargo leans a broader hull less" {
  broad = Ship { ..box_ship, beam: 20.0 }
  expect resting_with(box_ship, [0, 0, 700]).lean > resting_with(broad, [0, 0, 700]).lean + 3.0
}

test "a ship on the side of a swell leans away from its crest" {
  side = each(-1.0, 1.0)
  swell = Sea { crest_x: 10.0 * side, crest_height: 1.0 }
  var pose = Pose.resting(box_ship, box_ship.empty)
  for _ in 0..20 * ticks_per_second { pose.float(box_ship, box_ship.empty, swell) }

  // The water falls 1.32 m across her 16 m, which is 4.7°. Her high weight adds a little to that.
  expect 4.7 < -side * pose.lean < 7.0
}

test "a point comes back to where it was on the ship" (x: i8, y: i8) {
  pose = Pose { height: -1.5, lean: 20.0 }
  back = pose.to_ship(pose.to_world(at(F64(x), F64(y))))
  expect back.x.is_near(F64(x), 1e-9) and back.y.is_near(F64(y), 1e-9)
}

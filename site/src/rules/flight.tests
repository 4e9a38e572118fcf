import ./samples { box_ship, stowed }
import ./ship { Fitting }

// When the box is empty, its deck is 4 m above the water, and its hatches' rims are at 4.5.
fn landing(
  take grain: Grain,
  ship: Ship = box_ship,
  loads: [Int] = [],
  wind: F64 = 0.0,
) -> Landing {
  cargo = stowed(ship, loads)
  pose = Pose.resting(ship, ship.weight_with(cargo))
  for _ in 0..1000 {
    if grain.fly(wind, ship, pose, cargo) is some(landed) { return landed }
  }

  panic("the grain never landed")
}

fn dropped(x: F64) -> Grain { Grain { position: at(x, 10.0), velocity: Vector {} } }
fn thrown(x: F64, y: F64) -> Grain { Grain { position: at(x, y), velocity: at(16.0, 0.0) } }

expect landing(dropped(0.0)) == :in_hold(1, 4)
expect landing(dropped(-5.9)) == :in_hold(0, 2)
expect landing(dropped(1.35)) == :on_ship
expect landing(dropped(2.0)) == :on_ship
expect landing(dropped(8.1)) == :in_water

test "grain can't get in through the hull or a coaming" {
  expect landing(thrown(-9.0, 3.0)) == :on_ship
  expect landing(thrown(-2.5 + F64(each(0..14)) / 100.0, 4.4)) == :on_ship
}

test "fast grain stays in the hold that it dropped into" {
  grain = Grain { position: at(-1.0, 4.6), velocity: at(12.0, -8.0) }
  expect landing(grain) is :in_hold(1, 7 | 8)
}

test "a fitting is in the way" {
  ship = Ship {
    ..box_ship,
    fittings: [Fitting { kind: :mast, middle: -2.4, width: 0.3, height: 4.0 }],
  }

  grain = Grain { position: at(-3.0, 7.0), velocity: at(4.0, 0.0) }
  expect landing(grain) is :in_hold(1, _)
  expect landing(grain, ship: ship) == :on_ship
}

test "the wind carries grain off its mark" {
  expect landing(dropped(0.0), wind: 3.0) == :on_ship
  expect landing(dropped(3.0), wind: 3.0) is :in_hold(2, _)
}

test "the wind doesn't reach into a hold" {
  grain = Grain { position: at(0.0, 4.5), velocity: Vector {} }
  expect landing(grain, wind: each(-3.0, 3.0)) == :in_hold(1, 4)
}

test "a hatch moves away as its hold is loaded" {
  expect landing(dropped(3.8)) is :in_hold(2, _)
  expect landing(dropped(3.8), loads: [0, 0, 600]) == :on_ship
}

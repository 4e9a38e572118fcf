import ./samples { box_ship, stowed }

expect box_ship.holds.map(hold => hold.middle().round_to(1)) == [-4.9, 0.0, 4.9]
expect box_ship.capacities()[0] == [100, 100, 116, 116, 116, 116, 116, 100, 100]

test "the center of weight moves toward the cargo" {
  // 900 measures weigh 18, and fill the far hold 5 m deep, so their center is at (4.9, 3.2).
  weight = box_ship.weight_with(stowed(box_ship, [0, 0, 900]))
  expect weight.amount.is_near(50.0, 1e-9)
  expect weight.center.x.is_near(18.0 * 4.9 / 50.0, 1e-9)
  expect weight.center.y.is_near((18.0 * 3.2 + 32.0 * 3.0) / 50.0, 1e-9)
}

test "only the part that's under water gives lift" {
  // Below the waterline, this is a triangle with corners at (0, -3), (6, 0) and (0, 0).
  lift = calm.buoyancy([at(0.0, -3.0), at(12.0, 3.0), at(0.0, 3.0)]) else panic("it's dry")
  expect lift.area.is_near(9.0, 1e-9)
  expect lift.center.x.is_near(2.0, 1e-9) and lift.center.y.is_near(-1.0, 1e-9)
}

expect calm.buoyancy([at(0.0, 1.0), at(1.0, 1.0), at(0.0, 2.0)]) is none

test "a swell has one crest between two troughs" {
  swell = Sea { crest_x: 10.0, crest_height: 2.0 }
  expect swell.height_at(10.0) == 2.0
  expect swell.height_at(-15.0) < -0.5 and swell.height_at(35.0) < -0.5
  expect swell.height_at(100.0).is_near(0.0, 0.001)
}

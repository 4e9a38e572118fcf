expect Aim { tenths: 23 }.measures() == 230

expect Aim { angle: 75, force: 1, tenths: 30 }.nudged(angle: 1, force: -1, tenths: 2)
  == Aim { angle: 75, force: 1, tenths: 32 }

fn Aim.arc_at(self, seconds: F64) -> Vector {
  pivot + @velocity() * seconds - at(0.0, gravity * seconds * seconds / 2.0)
}

test "the angle and the force set the grain's velocity" {
  // A force of 40 is 10 m/s, so at 30° the grain rises at 5 m/s and crosses at 8.66.
  point = Aim { angle: 30, force: 40 }.arc_at(2.0)
  expect point.x.is_near(-14.5 + 17.32, 0.01) and point.y.is_near(8.0 + 10.0 - 19.6, 0.01)
}

test "pointing at the top of an arc gives the aim that throws it" (aim: Aim) {
  peak = aim.arc_at(aim.velocity().y / gravity)
  expect Aim { tenths: aim.tenths }.through(peak) == aim
}

test "pointing below the spout gives a flat arc through that point" {
  aim = Aim {}.through(at(-3.0, 4.0))
  expect aim.angle == 10
  expect aim.arc_at(11.5 / aim.velocity().x).y.is_near(4.0, 0.1)
}

expect Aim {}.through(at(-30.0, 20.0)).angle == 75

test "the stream stays narrow" (aim: Aim, number: u16) {
  stray = aim.scattered(number) - aim.velocity()
  expect stray.x.hypot(stray.y) < 0.6
}

test "a burst's measures stray to every side of its aim, and center on it" (aim: Aim) {
  strays = List.filled_by(600, number => aim.scattered(number) - aim.velocity())

  // Turned like this, x is along the aim and y is across it.
  turned = strays.map(stray => stray.turned(F64(aim.angle)))
  for offsets in [turned.map(stray => stray.x), turned.map(stray => stray.y)] {
    expect offsets.count(offset => offset > 0.03) > 150
    expect offsets.count(offset => offset < -0.03) > 150
    expect (offsets.sum() / 600.0).abs() < 0.02
  }
}

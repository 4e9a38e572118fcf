import ./samples { box_ship, stowed }

// Pours 50 of 100 measures at a ship that's held still, and gives up after some ticks.
fn poured(aim: Aim, ticks: Int) -> (Int, Int, Int) {
  var cargo = stowed(box_ship, [], supply: 100), spray = Spray(), stream = Stream(aim, 0.0, 50)
  pose = Pose.resting(box_ship, box_ship.empty)
  for _ in 0..ticks { stream.advance(box_ship, pose, edit cargo, edit spray) }
  stream.abandon(edit cargo, edit spray)
  expect spray.grains.size == cargo.spilled
  (cargo.ashore, cargo.aboard(), cargo.spilled)
}

// At 45°, 10.7 m/s carries grain 14.5 m while it drops the 3.5 m to the middle hatch.
expect poured(Aim { angle: 45, force: 47 }, 600) == (50, 50, 0)
expect poured(Aim { angle: 45, force: 100 }, 600) == (50, 0, 50)

test "a burst that's cut off after 0.3 s spills the 30 measures that have left" {
  expect poured(Aim { angle: 45, force: 47 }, 36) == (70, 0, 30)
}

test "the spout stays open for the burst's duration" {
  aim = Aim { angle: 45, force: 100, tenths: each(1, 7, 60) }
  var cargo = stowed(box_ship, []), spray = Spray(), stream = Stream(aim, 0.0, aim.measures())
  pose = Pose.resting(box_ship, box_ship.empty)
  for tenth in 1..=aim.tenths {
    for _ in 0..12 { stream.advance(box_ship, pose, edit cargo, edit spray) }
    expect stream.unpoured == 10 * (aim.tenths - tenth)
  }
}

// The state of the game, and the clock that runs it.
import ./rules/fleet
import ./rules/pose { tick }
import ./rules/spout { Aim }
import ./rules/voyage { Voyage }

pub var voyage = Voyage(fleet.jobs[0])

// Views read these parts, so that each is redrawn only when its own part changes.
pub live job = @voyage.job
pub live phase = @voyage.phase
pub live cargo = @voyage.cargo
pub live pose = @voyage.pose
pub live aim = @voyage.aim
pub live can_aim = @voyage.is_between_bursts()
pub live arc = if @can_aim { some(@voyage.arc()) } else { none }

pub fn set_aim(new_aim: Aim) { @voyage.set_aim(new_aim) }
pub fn pour() { @voyage.pour() }

task run_clock {
  run while @voyage.is_moving()

  var last_frame = await Window.next_frame()
  var owed = 0.0
  loop {
    now = await Window.next_frame()

    // A hidden tab gets no frames, so a long gap counts as a short one.
    owed += min(now - last_frame, 250.0) / 1000.0
    last_frame = now
    while owed >= tick {
      @voyage.advance()
      owed -= tick
    }
  }
}

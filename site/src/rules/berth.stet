// The voyage in hand, its forecast, and the harbor master's last word on it.
import ./forecast { Forecast }
import ./gang { Work, hours_per_trim }
import ./job { Job }
import ./spout { Aim }
import ./voyage { Voyage }

pub type Berth {
  pub readonly voyage: Voyage,
  pub readonly forecast: Forecast?,
  pub readonly is_refused: Bool = false,
  // She has been trimmed to sail, and will be declared ready as soon as she lies still.
  pub readonly is_casting_off: Bool = false,
}
  // A refusal is only ever of a ship that's lying at the quay with a fault.
  claim if @is_refused { @voyage.phase == :moored and not @voyage.faults().is_empty() }
  // It comes only when she's declared ready, and stands until she's next loaded, lightened or
  // worked on.
  claim every method except [declare_ready] {
    @is_refused == (old @is_refused and @voyage.phase == :moored)
  }
  claim every method {
    if old @is_refused and not @is_refused {
      @voyage.phase == :pouring
        or @voyage.cargo.spilled > old @voyage.cargo.spilled
        or @voyage.gang.chores.size > old @voyage.gang.chores.size
    }
  }

  // There's a forecast just while she could sail with her order.
  claim (@forecast is not none)
    == (@voyage.phase == :moored
      and @voyage.faults().is_empty()
      and @voyage.cargo.aboard() >= @voyage.job.goals.order)
  // It's made afresh each time that she comes to rest, and kept only while nothing aboard moves.
  claim every method {
    if old @voyage.phase == :moored and @voyage.phase == :moored {
      @forecast == old @forecast
        and identical(@voyage.cargo, old @voyage.cargo)
        and identical(@voyage.pose, old @voyage.pose)
    } else {
      @forecast == forecast.of(@voyage)
    }
  }

pub fn Berth.new(job: Job) -> Berth {
  claim not result.is_refused and result.forecast == forecast.of(result.voyage)

  voyage = Voyage(job)
  Berth { voyage, forecast: forecast.of(voyage) }
}

pub fn Berth.set_aim(edit self, aim: Aim) {
  claim forecast.of never called

  @voyage.set_aim(aim)
}

pub fn Berth.advance(edit self) {
  // The trial crossing is only sailed on the tick that she comes to rest.
  claim forecast.of never called or (old @voyage.phase == :settling and @voyage.phase == :moored)

  was_settling = @voyage.phase == :settling
  @voyage.advance()

  // The trims may have changed her lean, so she still has to pass. She gets just the one answer.
  if @is_casting_off and @voyage.phase != :settling {
    @is_casting_off = false
    if @voyage.phase == :moored { @is_refused = not @voyage.depart() }
  }

  if was_settling and @voyage.phase == :moored { @forecast = forecast.of(@voyage) }
}

pub fn Berth.pour(edit self) {
  claim forecast.of never called

  if @voyage.can_pour() {
    @is_refused = false
    @is_casting_off = false
    @forecast = none
  }

  @voyage.pour()
}

pub fn Berth.shovel_out(edit self, hold: Size) {
  if @voyage.can_shovel(hold) {
    @is_refused = false
    @is_casting_off = false
    @forecast = none
  }

  @voyage.shovel_out(hold)
}

pub fn Berth.work_on(edit self, hold: Size, work: Work) {
  if @voyage.obstacle(work, hold) is none {
    @is_refused = false
    @is_casting_off = false
    @forecast = none
  }

  @voyage.work_on(hold, work)
}

pub fn Berth.declare_ready(edit self) {
  // A ship that's lying still always gets an answer, and any other gets none.
  claim if old @voyage.phase == :moored {
    @is_refused == not old @voyage.faults().is_empty() and @voyage.has_sailed() == not @is_refused
  } else {
    identical(self, old self)
  }

  if @voyage.phase == :moored { @is_refused = not @voyage.depart() }
  if @voyage.has_sailed() { @forecast = none }
}

// There are none unless she could sail with her order, which is just when she has a forecast.
fn Berth.holds_to_trim(self) -> List<Size> {
  if @forecast is none { [] } else { @voyage.gang.holds_to_trim(@voyage.cargo.piles) }
}

// In hours. Returns none if `trim_and_sail` would do nothing.
pub fn Berth.price_to_trim_and_sail(self) -> Int? {
  holds = @holds_to_trim()
  if holds.is_empty() { none } else { holds.size * hours_per_trim }
}

pub fn Berth.trim_and_sail(edit self) {
  holds = @holds_to_trim()
  if holds.is_empty() { return }
  for hold in holds { @voyage.work_on(hold, :trim) }
  @forecast = none
  @is_casting_off = true
}

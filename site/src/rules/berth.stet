// The voyage in hand, its forecast, and the harbor master's last word on it.
import ./forecast { Forecast, could_sail }
import ./gang { Chore, Work, hours_per_trim, needs_trim }
import ./job { Job }
import ./spout { Aim }
import ./voyage { Voyage }

// Where she stands with the harbor master. A burst, a shovelful or any work clears it.
pub type Status =
  | could_sail(Forecast)
  | refused
  // She has been trimmed to sail, and will be declared ready as soon as she lies still.
  | casting_off

pub type Berth { pub readonly voyage: Voyage, pub readonly status: Status? }
  // A refusal is only ever of a ship that's lying at the quay with a fault.
  claim if @is_refused() { @voyage.phase == :moored and not @voyage.faults().is_empty() }
  // It comes only when she's declared ready or was casting off, and stands until she's next loaded,
  // lightened or worked on.
  claim every method except [declare_ready] {
    @is_refused() == ((old @is_refused() or old @is_casting_off()) and @voyage.phase == :moored)
  }
  claim every method {
    if old @is_refused() and not @is_refused() {
      @voyage.phase == :pouring
        or @voyage.cargo.spilled > old @voyage.cargo.spilled
        or @voyage.gang.chores.size > old @voyage.gang.chores.size
    }
  }

  // There's a forecast just while she could sail with her order.
  claim (@forecast() is not none) == could_sail(@voyage)
  // It only warns of trimming while there's a hold to trim, and an hour to do it.
  claim if @forecast() is some(:arrives(some(_))) {
    @voyage.gang.hours_left > 0 and @voyage.cargo.piles.count(needs_trim) > 0
  }
  // It's made afresh each time that she comes to rest, and kept only while nothing aboard moves and
  // the gang does no work.
  claim every method {
    if old @voyage.phase == :moored and @voyage.phase == :moored {
      @forecast() == old @forecast()
        and identical(@voyage.cargo, old @voyage.cargo)
        and identical(@voyage.pose, old @voyage.pose)
        and identical(@voyage.gang, old @voyage.gang)
    } else {
      @forecast() == forecast.of(@voyage)
    }
  }

  // She's only casting off while she settles, with her order aboard.
  claim if @is_casting_off() {
    @voyage.phase == :settling
      and @voyage.cargo.piles.sum(pile => pile.count()) >= @voyage.job.goals.order
  }
  // Only the button begins that, so a sailing that's called off stays off.
  claim every method except [trim_and_sail] { old @is_casting_off() or not @is_casting_off() }
  claim every method except [declare_ready] {
    old @is_casting_off() or @voyage.has_sailed() == old @voyage.has_sailed()
  }
  // A burst, a shovelful or any work calls it off, and no other move does.
  claim every method except [advance] {
    if old @is_casting_off() {
      @is_casting_off()
        == (@voyage.bursts.size == old @voyage.bursts.size
          and @voyage.cargo.spilled == old @voyage.cargo.spilled
          and @voyage.gang.chores.size == old @voyage.gang.chores.size)
    }
  }

pub fn Berth.new(job: Job) -> Berth {
  claim not result.is_refused() and not result.is_casting_off()
  claim result.forecast() == forecast.of(result.voyage)

  voyage = Voyage(job)
  Berth { voyage, status: status_at_rest(voyage) }
}

fn status_at_rest(voyage: Voyage) -> Status? { :could_sail(try forecast.of(voyage)) }

pub fn Berth.is_refused(self) -> Bool { @status is some(:refused) }
pub fn Berth.is_casting_off(self) -> Bool { @status is some(:casting_off) }

pub fn Berth.forecast(self) -> Forecast? {
  if @status is some(:could_sail(made)) { made } else { none }
}

pub fn Berth.set_aim(edit self, aim: Aim) {
  claim forecast.of never called

  @voyage.set_aim(aim)
}

spec fn a_tick_later(voyage: Voyage) -> Voyage {
  var next = voyage
  next.advance()
  next
}

pub fn Berth.advance(edit self) {
  // The trial crossings are only sailed on the tick that she comes to rest.
  claim forecast.of never called or (old @voyage.phase == :settling and @voyage.phase == :moored)

  // Time does nothing new, except to a ship that's casting off as she comes to rest.
  spec next = a_tick_later(old @voyage)
  claim if old @is_casting_off() and next.phase == :moored and next.faults().is_empty() {
    @voyage.phase == :at_sea and identical(@voyage.cargo, next.cargo)
  } else {
    identical(@voyage, next)
  }

  claim @is_casting_off() == (old @is_casting_off() and next.phase == :settling)

  was_settling = @voyage.phase == :settling
  @voyage.advance()
  if @status is some(:casting_off) and @voyage.phase != :settling {
    // The trims may have changed her lean, so she still has to pass. She gets just the one answer.
    @status = if @voyage.phase == :moored and not @voyage.depart() { :refused } else { none }
  } else if was_settling and @voyage.phase == :moored {
    @status = status_at_rest(@voyage)
  }
}

pub fn Berth.pour(edit self) {
  claim forecast.of never called

  if @voyage.can_pour() { @status = none }
  @voyage.pour()
}

pub fn Berth.shovel_out(edit self, hold: Size) {
  if @voyage.can_shovel(hold) { @status = none }
  @voyage.shovel_out(hold)
}

pub fn Berth.work_on(edit self, hold: Size, work: Work) {
  if @voyage.obstacle(work, hold) is none { @status = none }
  @voyage.work_on(hold, work)
}

pub fn Berth.declare_ready(edit self) {
  // A ship that's lying still always gets an answer, and any other gets none.
  claim if old @voyage.phase == :moored {
    @is_refused() == not old @voyage.faults().is_empty()
      and @voyage.has_sailed() == not @is_refused()
  } else {
    identical(self, old self)
  }

  if @voyage.phase == :moored {
    @status = if @voyage.depart() { none } else { :refused }
  }
}

fn Berth.holds_to_trim(self) -> List<Size> {
  if @status is some(:could_sail(_)) { @voyage.gang.holds_to_trim(@voyage.cargo.piles) } else { [] }
}

// In hours. Returns none if `trim_and_sail` would do nothing.
pub fn Berth.price_to_trim_and_sail(self) -> Int? {
  spec hours = min(@voyage.gang.hours_left, @voyage.cargo.piles.count(needs_trim))
  claim result == if could_sail(@voyage) and hours > 0 { some(hours) } else { none }

  holds = @holds_to_trim()
  if holds.is_empty() { none } else { holds.size * hours_per_trim }
}

spec fn trims(holds: [Size], bursts_before: Size) -> [Chore] {
  holds.map(hold => Chore { work: :trim, hold, hours: 1, bursts_before })
}

// `forecast.after_trimming` foretells this, and has to be changed with it.
pub fn Berth.trim_and_sail(edit self) {
  // A press spends just the hours that were shown, and changes neither the tally nor any count.
  spec before = old @voyage
  claim if old @price_to_trim_and_sail() is some(hours) {
    @is_casting_off() and @voyage.gang.hours_left == before.gang.hours_left - hours
  } else {
    identical(self, old self)
  }

  claim @voyage.cargo.ashore == before.cargo.ashore
    and @voyage.cargo.spilled == before.cargo.spilled
  claim @voyage.cargo.has_same_loads(before.cargo) and @voyage.bursts == before.bursts

  // Each chosen hold is leveled and logged in its turn, and no other is touched.
  spec chosen = old @holds_to_trim()
  claim @voyage.gang.chores == before.gang.chores + trims(chosen, before.bursts.size)
  claim every hold, pile in @voyage.cargo.piles {
    if chosen.has(hold) { pile.is_level() } else { identical(pile, before.cargo.piles[hold]) }
  }

  holds = @holds_to_trim()
  if holds.is_empty() { return }
  for done, hold in holds {
    invariant @voyage.phase == if done == 0 { :moored } else { :settling }
    invariant identical(@voyage.job, before.job) and @voyage.bursts == before.bursts
    invariant @voyage.cargo.ashore == before.cargo.ashore
      and @voyage.cargo.spilled == before.cargo.spilled
    invariant @voyage.cargo.has_same_loads(before.cargo)
    invariant @voyage.gang.hours_left == before.gang.hours_left - done
    invariant @voyage.gang.chores == before.gang.chores + trims(holds[..done], before.bursts.size)
    invariant every i, pile in @voyage.cargo.piles {
      if holds[..done].has(i) { pile.is_level() } else { identical(pile, before.cargo.piles[i]) }
    }

    @voyage.work_on(hold, :trim)
  }

  @status = :casting_off
}

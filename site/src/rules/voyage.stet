// One try at a job, from the first burst to the end of the swell.
import ./cargo { Cargo }
import ./crossing { Crossing }
import ./flight { Arc, Grain }
import ./gang { Chore, Gang, Obstacle, Work }
import ./job { Job }
import ./pile { Pile }
import ./pose { Pose, ticks_per_second }
import ./sea { Sea, calm }
import ./ship { Ship, Weight }
import ./spout { Aim }
import ./spray { Spray }
import ./stream { Stream }
import ./survey { Fault }
import ./vector { at }

// Wheat's angle of repose, in degrees. At sea it's shaken, and gives way much sooner.
const repose = 23.0
const shaken_repose = 6.0

const capsizing_lean = 60.0

const acceleration_per_knot = 0.1
const sinking_ticks = 4 * ticks_per_second
pub const shovelful = 25

pub type Phase = moored | pouring | settling | at_sea | arrived | sinking | lost

pub data Burst { aim: Aim, wind: Int, stowed: Int = 0, spilled: Int = 0 }

spec fn Burst.landed(self) -> Int { @stowed + @spilled }

pub type Voyage {
  pub readonly job: Job,
  pub readonly cargo: Cargo,
  pub readonly pose: Pose,
  pub readonly phase: Phase = :moored,
  pub readonly aim: Aim = Aim {},
  pub readonly stream: Stream = Stream.idle(),
  pub readonly spray: Spray = Spray(),
  pub readonly bursts: List<Burst> = [],
  pub readonly gang: Gang = Gang(),
  pub readonly crossing: Crossing? = none,
  flooded_ticks: Int = 0,
}
  claim if @phase is :at_sea | :arrived { @crossing is not none }
  claim if @phase is :moored | :pouring | :settling { @crossing is none }
  claim if @phase == :moored { @cargo.is_at_rest(@pose.lean, repose) }
  claim if @phase == :arrived { @cargo.is_at_rest(@pose.lean, shaken_repose) }

  // The cargo's account is of all the job's grain, and the spout can't pour what isn't there.
  claim @cargo.supply == @job.supply
  claim @stream.pending() <= @cargo.ashore
  // Between bursts there's nothing in the air, so "ashore" then means just that.
  claim @phase == :pouring or @stream.pending() == 0
  claim if @phase == :lost { @cargo.ashore + @cargo.spilled == @job.supply }

  // The terms never change, and grain only moves from the shore toward the water.
  claim every method { identical(@job, old @job) and @cargo.can_follow(old @cargo) }
  claim every method { old @phase == :pouring or @cargo.ashore == old @cargo.ashore }
  claim every method except [shovel_out] { @phase == :lost or @cargo.has_lost_nothing(old @cargo) }
  // Once she has sailed, each hold keeps its count unless she's lost.
  claim every method {
    if old @has_sailed() { @phase == :lost or @cargo.has_same_loads(old @cargo) }
  }

  // Strapped grain stays just as it is until she's lost, and only the gang ties or cuts straps.
  claim every method { @phase == :lost or @cargo.has_held_fast(old @cargo) }
  claim every method except [work_on] {
    identical(@gang, old @gang) and (@phase == :lost or @cargo.has_same_straps(old @cargo))
  }

  // The only way to sea is past the harbor master, and the only way to arrive is through the swell.
  claim every method except [depart] { @has_sailed() == old @has_sailed() }
  claim if @phase == :arrived { @crossing is some(crossing) and crossing.is_over() }
  claim every method {
    if old @crossing is some(earlier) {
      @crossing is some(crossing) and crossing.can_follow(earlier)
    }
  }
  // Only time moves a ship or sinks her, and she's only lost by sinking.
  claim every method {
    if @phase == :lost { old @phase is :sinking | :lost }
  }
  claim every pub method except [advance] {
    identical(@pose, old @pose) and (@phase == :sinking) == (old @phase == :sinking)
  }
  // Once the voyage is over, nothing moves but the spray.
  claim every pub method {
    if old @phase is :arrived | :lost { identical(self, Voyage { ..old self, spray: @spray }) }
  }

  // The grain flies by the stream's copy of the aim, which is the one that the spout shows.
  claim if @phase == :pouring { @stream.aim == @aim and @stream.pending() > 0 }
  // During a burst, nothing has any effect but time.
  claim every pub method except [advance] {
    if old @phase == :pouring { identical(self, old self) }
  }

  // The logbook has each measure that has left the shore.
  claim @logged_stowed() + @logged_spilled() == @job.supply - @cargo.ashore
  // It has each spill too, apart from what's shoveled out or goes down with the ship.
  claim every method except [shovel_out] {
    @phase == :lost
      or @cargo.spilled - @logged_spilled() == old @cargo.spilled - old @logged_spilled()
  }
  // Its last entry is the burst that's pouring, which neither gains nor loses a measure on the way.
  claim if @phase == :pouring {
    @bursts.last() is some(burst)
      and burst.aim == @aim
      and burst.landed() + @stream.pending()
        == min(10 * @aim.tenths, burst.landed() + @cargo.ashore)
  }
  // No other entry is ever rewritten.
  claim every method {
    @bursts.size >= old @bursts.size and every i, burst in old @bursts {
      @bursts[i] == burst or (old @phase == :pouring and i == old @bursts.size - 1)
    }
  }

spec fn Voyage.logged_stowed(self) -> Int { @bursts.sum(burst => burst.stowed) }
spec fn Voyage.logged_spilled(self) -> Int { @bursts.sum(burst => burst.spilled) }

pub fn Voyage.new(job: Job) -> Voyage {
  claim not result.has_sailed() and result.cargo.ashore == job.supply
  claim identical(result.job, job) and result.phase == :moored and result.bursts.is_empty()
  claim result.gang.hours_left == 6 and every pile in result.cargo.piles { not pile.is_strapped }

  cargo = Cargo(job.supply, job.ship.capacities())
  Voyage { job, cargo, pose: Pose.resting(job.ship, job.ship.empty) }
}

pub fn Voyage.weight(self) -> Weight { @job.ship.weight_with(@cargo) }
pub fn Voyage.sea(self) -> Sea { @crossing?.sea(@job.swell_height) else calm }
pub fn Voyage.faults(self) -> List<Fault> { survey.faults(@job.ship, @pose, @job.lean_limit) }
pub fn Voyage.has_sailed(self) -> Bool { @crossing is not none }
pub fn Voyage.is_between_bursts(self) -> Bool { @phase is :moored | :settling }
pub fn Voyage.is_moving(self) -> Bool { @phase is :pouring | :settling | :at_sea | :sinking }
pub fn Voyage.can_pour(self) -> Bool { @is_between_bursts() and @cargo.ashore > 0 }

pub fn Voyage.can_shovel(self, hold: Size) -> Bool {
  @is_between_bursts() and @cargo.piles[hold].measures() > 0 and not @cargo.piles[hold].is_strapped
}

pub fn Voyage.finished_bursts(self) -> Size {
  if @phase == :pouring { @bursts.size - 1 } else { @bursts.size }
}

// The wind for the burst that's pouring, or else for the next one.
pub fn Voyage.wind(self) -> Int { @job.winds[@finished_bursts() % @job.winds.size] }

pub fn Voyage.set_aim(edit self, aim: Aim) {
  claim if old @phase is :moored | :settling { @aim == aim }
  claim identical(self, Voyage { ..old self, aim: @aim })

  if @is_between_bursts() { @aim = aim }
}

pub fn Voyage.arc(self) -> Arc {
  flight.arc(Grain { position: spout.pivot, velocity: @aim.velocity() }, @job.ship, @pose, @cargo)
}

// The last burst is cut short if the silo runs out.
pub fn Voyage.next_burst_measures(self) -> Size { min(@aim.measures(), @cargo.ashore) }

pub fn Voyage.pour(edit self) {
  claim @aim == old @aim
  claim identical(@cargo, old @cargo)

  // A burst has ten measures for each tenth of a second, or else all that's left.
  claim if old @phase is :moored | :settling and old @cargo.ashore > 0 {
    @phase == :pouring
      and @stream.airborne.is_empty()
      and @stream.unpoured == min(10 * @aim.tenths, @cargo.ashore)
      and @bursts == old @bursts + [Burst { aim: @aim, wind: old @wind() }]
  } else {
    identical(self, old self)
  }

  if not @can_pour() { return }
  wind = @wind()
  stream = Stream(@aim, F64(wind) * acceleration_per_knot, @next_burst_measures())
  @phase = :pouring
  @stream = stream
  @bursts.push(Burst { aim: @aim, wind })
}

// Throws some grain overboard, which is the only way to lighten a ship.
pub fn Voyage.shovel_out(edit self, hold: Size) {
  claim @aim == old @aim
  claim @bursts == old @bursts
  claim if old @phase is :moored | :settling {
    pile = (old @cargo).piles[hold]
    @cargo.differs_by(old @cargo, hold, if pile.is_strapped { 0 } else { -min(25, pile.count()) })
  }

  if not @can_shovel(hold) { return }
  hatch = @pose.to_world(at(@job.ship.holds[hold].middle(), @job.ship.hatch_top()))
  for i in 0..shovelful {
    invariant not @cargo.piles[hold].is_strapped
    invariant @cargo.differs_by(old @cargo, hold, -min(i, (old @cargo).piles[hold].count()))

    if @cargo.shovel_out(hold) { @spray.bounce(hatch, i, drift: 3.0.copysign(hatch.x)) }
  }

  @phase = :settling
}

// Returns none if the gang can do this now.
pub fn Voyage.obstacle(self, work: Work, hold: Size) -> Obstacle? {
  if @phase == :pouring { return :pouring }
  if not @is_between_bursts() { return :too_late }
  @gang.obstacle(work, @cargo.piles[hold])
}

pub fn Voyage.work_on(edit self, hold: Size, work: Work) {
  // Work changes no count, and no other hold. It isn't a burst, so the wind stays as it was too.
  claim @cargo.ashore == old @cargo.ashore and @cargo.spilled == old @cargo.spilled
  claim @cargo.differs_by(old @cargo, hold, 0)
  claim identical(self, Voyage { ..old self, cargo: @cargo, gang: @gang, phase: @phase })

  spec pile = (old @cargo).piles.get(hold) else Pile([])
  spec hours = gang.price(work, pile)
  spec is_needed = match work {
    :trim => not pile.is_strapped and not pile.is_level()
    :strap => not pile.is_strapped
    :cut_straps => pile.is_strapped
  }

  claim if old @is_between_bursts()
      and pile.count() > 0
      and is_needed
      and hours <= old @gang.hours_left {
    @phase == :settling
      and @cargo.piles[hold].is_level()
      and @cargo.piles[hold].is_strapped == (work == :strap)
      and @gang.hours_left == old @gang.hours_left - hours
      and @gang.chores
        == old @gang.chores + [Chore { work, hold, hours, bursts_before: @bursts.size }]
  } else {
    identical(self, old self)
  }

  if @obstacle(work, hold) is not none { return }
  price = gang.price(work, @cargo.piles[hold])
  @gang.charge(Chore { work, hold, hours: price, bursts_before: @bursts.size })
  @cargo.work_on(hold, work)
  @phase = :settling
}

// Casts off, unless the harbor master refuses. Readings are only taken from a ship that's still.
pub fn Voyage.depart(edit self) -> Bool {
  spec ship = old @job.ship
  spec near_mark = (old @pose).to_world(at(-ship.beam / 2.0, ship.load_mark))
  spec far_mark = (old @pose).to_world(at(ship.beam / 2.0, ship.load_mark))
  spec is_upright = -old @job.lean_limit <= old @pose.lean <= old @job.lean_limit
  claim result
    == (old @phase == :moored and near_mark.y >= 0.0 and far_mark.y >= 0.0 and is_upright)
  claim if result { @has_sailed() and @phase == :at_sea } else { identical(self, old self) }

  // The ship never leaves with grain in the air, or with any cargo but what was inspected.
  claim if result { old @stream.pending() == 0 and identical(@cargo, old @cargo) }
  claim if result {
    @crossing is some(crossing) and identical(crossing.stow, @cargo) and crossing.shifted == 0
  }

  if @phase != :moored or not @faults().is_empty() { return false }
  @crossing = Crossing(@cargo)
  @phase = :at_sea
  true
}

spec fn is_a_hatch_under(ship: Ship, pose: Pose) -> Bool {
  opaque

  any hold in ship.holds {
    pose.to_world(at(hold.hatch_left(), ship.hatch_top())).y < 0.0
      or pose.to_world(at(hold.hatch_right(), ship.hatch_top())).y < 0.0
  }
}

// Moves everything on by one tick.
pub fn Voyage.advance(edit self) {
  claim @aim == old @aim

  // A burst runs to its end, unless the ship sinks under it.
  claim if old @phase == :pouring and @phase != :sinking {
    @cargo.ashore - @stream.pending() == old @cargo.ashore - old @stream.pending()
  }

  // She sinks just when a hatch dips at the quay, or she rolls past 60° at sea.
  claim match old @phase {
    :pouring | :settling => (@phase == :sinking) == is_a_hatch_under(@job.ship, @pose)
    :at_sea => (@phase == :sinking) == (@pose.lean < -60.0 or @pose.lean > 60.0)
    :sinking => @phase is :sinking | :lost
    :moored | :arrived | :lost => identical(self, Voyage { ..old self, spray: @spray })
  }

  // "Shifted" is the most that has been out of place at any tick of the crossing.
  claim if old @crossing is some(earlier) {
    @crossing?.shifted
      == if old @phase == :at_sea {
        max(earlier.shifted, @cargo.outside(earlier.stow))
      } else {
        earlier.shifted
      }
  }

  @spray.advance()
  match @phase {
    :pouring => @keep_pouring()
    :settling => @settle()
    :at_sea => @sail()
    :sinking => @sink()
    :moored | :arrived | :lost => return
  }

  if @is_swamped() { @founder() }
}

fn Voyage.keep_pouring(edit self) {
  proved require @phase == :pouring

  (aboard, spilled) = (@cargo.aboard(), @cargo.spilled)
  @stream.advance(@job.ship, @pose, edit @cargo, edit @spray)
  edit burst = @bursts[@bursts.size - 1]
  burst.stowed += @cargo.aboard() - aboard
  burst.spilled += @cargo.spilled - spilled
  if @stream.pending() == 0 { @phase = :settling }
  _ = @rock(repose)
}

fn Voyage.settle(edit self) {
  proved require @phase == :settling

  if @rock(repose) or not @spray.grains.is_empty() { return }
  if @can_lie_still(repose) { @phase = :moored }
}

fn Voyage.sail(edit self) {
  proved require @phase == :at_sea

  is_steady = not @rock(shaken_repose) and @can_lie_still(shaken_repose)
  if edit @crossing is some(crossing) {
    crossing.advance(@cargo, @pose.lean)
    if crossing.is_over() and is_steady { @phase = :arrived }
  }
}

// Even her last small movement can swamp her, or tip a slope past its limit.
fn Voyage.can_lie_still(self, steepest_slope: F64) -> Bool {
  not @is_swamped() and @cargo.is_at_rest(@pose.lean, steepest_slope)
}

// The lean slides the grain, and the grain leans the ship. Returns whether either is still moving.
fn Voyage.rock(edit self, steepest_slope: F64) -> Bool {
  proved require @phase is not :moored | :arrived
  claim identical(self, Voyage { ..old self, cargo: @cargo, pose: @pose })

  is_sliding = @cargo.slide(@pose.lean, steepest_slope)
  (weight, water) = (@weight(), @sea())
  @pose.float(@job.ship, weight, water) or is_sliding
}

// The hatches are only battened down at sea. In the harbor, a shut one keeps out grain alone.
fn Voyage.is_swamped(self) -> Bool {
  claim if @phase is :pouring | :settling { result == is_a_hatch_under(@job.ship, @pose) }

  match @phase {
    :pouring | :settling => @job.ship.hatch_rims().any(rim => @pose.to_world(rim).y < 0.0)
    :at_sea => @pose.lean.abs() > capsizing_lean
    :moored | :arrived | :sinking | :lost => false
  }
}

fn Voyage.founder(edit self) {
  claim @phase == :sinking and identical(@pose, old @pose) and identical(@crossing, old @crossing)

  if @phase == :pouring { @bursts[@bursts.size - 1].spilled += @stream.airborne.size }
  @stream.abandon(edit @cargo, edit @spray)
  @phase = :sinking
}

fn Voyage.sink(edit self) {
  proved require @phase == :sinking

  @flooded_ticks += 1
  (weight, water) = (@weight(), @sea())
  flood = @job.ship.beam * @job.ship.depth * F64(@flooded_ticks) / F64(ticks_per_second)
  @pose.float(@job.ship, Weight { ..weight, amount: weight.amount + flood }, water)
  _ = @cargo.slide(@pose.lean, repose)
  if @flooded_ticks < sinking_ticks { return }
  @cargo.lose_all()
  @phase = :lost
}

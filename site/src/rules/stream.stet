// One burst, from when the spout opens until the last of its grain has landed.
import ./cargo { Cargo }
import ./flight { Grain, Landing }
import ./pose { Pose, ticks_per_second }
import ./ship { Ship }
import ./spout { Aim, measures_per_second }
import ./spray { Spray }

pub type Stream {
  pub readonly aim: Aim = Aim {},
  pub readonly wind: F64 = 0.0,
  ticks: Int = 0,
  poured: Int = 0,
  pub readonly unpoured: Size = 0,
  pub readonly airborne: List<Grain> = [],
}
  claim every method except [abandon] { @aim == old @aim and identical(@wind, old @wind) }

pub fn Stream.new(aim: Aim, wind: F64, measures: Size) -> Stream {
  Stream { aim, wind, unpoured: measures }
}

pub fn Stream.idle() -> Stream { Stream {} }

// How many of the burst's measures have yet to land.
pub fn Stream.pending(self) -> Int { Int(@unpoured) + @airborne.size }

pub fn Stream.advance(edit self, ship: Ship, pose: Pose, edit cargo: Cargo, edit spray: Spray) {
  // Each measure that lands is taken from the shore's count, just once.
  claim cargo.ashore - @pending() == old cargo.ashore - old @pending()
  claim cargo.supply == old cargo.supply and @pending() <= old @pending()
  claim cargo.can_follow(old cargo) and cargo.has_lost_nothing(old cargo)
  claim cargo.has_held_fast(old cargo) and cargo.has_same_straps(old cargo)

  @release()
  flying = replace(edit @airborne, [])
  for earlier in flying {
    var grain = earlier
    if grain.fly(@wind, ship, pose, cargo) is some(landing) {
      land(grain, landing, edit cargo, edit spray)
    } else {
      @airborne.push(grain)
    }
  }
}

fn Stream.release(edit self) {
  // Each measure sets out from the spout, by the burst's aim.
  claim every i in old @airborne.size..@airborne.size {
    identical(@airborne[i], Grain { position: spout.pivot, velocity: @aim.scattered(old @poured) })
  }

  @ticks += 1
  if @unpoured == 0 or @poured * ticks_per_second >= @ticks * measures_per_second { return }
  @airborne.push(Grain { position: spout.pivot, velocity: @aim.scattered(@poured) })
  @poured += 1
  @unpoured -= 1
}

fn land(grain: Grain, landing: Landing, edit cargo: Cargo, edit spray: Spray) {
  require cargo.ashore > 0
  claim cargo.supply == old cargo.supply and cargo.ashore == old cargo.ashore - 1

  // A measure is only ever stowed in the hold that it landed in.
  claim match landing {
    :in_hold(hold, _) =>
      cargo.differs_by(old cargo, hold, if (old cargo).piles[hold].takes_grain() { 1 } else { 0 })
    :on_shut_hatch(_) | :on_ship | :in_water => identical(cargo.piles, old cargo.piles)
  }

  match landing {
    :in_hold(hold, column) => {
      if cargo.piles[hold].is_full() { spray.bounce(grain.position, cargo.spilled) }
      cargo.stow(hold, column)
    }
    :on_shut_hatch(_) | :on_ship => {
      spray.bounce(grain.position, cargo.spilled, drift: grain.velocity.x * 0.15)
      cargo.spill()
    }
    :in_water => {
      spray.add(grain)
      cargo.spill()
    }
  }
}

// Shuts the spout when there's no ship left to load. What's in the air is spilled, and the rest of
// the burst stays ashore.
pub fn Stream.abandon(edit self, edit cargo: Cargo, edit spray: Spray) {
  claim cargo.supply == old cargo.supply and @pending() == 0
  claim cargo.ashore == old cargo.ashore - old @airborne.size
  claim identical(cargo.piles, old cargo.piles)

  for grain in @airborne { land(grain, :in_water, edit cargo, edit spray) }

  self = Stream.idle()
}

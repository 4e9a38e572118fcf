// The voyage in hand, and the harbor master's last word on it.
import ./job { Job }
import ./spout { Aim }
import ./voyage { Voyage }

pub type Berth { pub readonly voyage: Voyage, pub readonly is_refused: Bool = false }
  // A refusal is only ever of a ship that's lying at the quay with a fault.
  claim if @is_refused { @voyage.phase == :moored and not @voyage.faults().is_empty() }
  // It comes only when she's declared ready, and stands until she's next loaded or lightened.
  claim every method except [declare_ready] {
    @is_refused == (old @is_refused and @voyage.phase == :moored)
  }
  claim every method {
    if old @is_refused and not @is_refused {
      @voyage.phase == :pouring or @voyage.cargo.spilled > old @voyage.cargo.spilled
    }
  }

pub fn Berth.new(job: Job) -> Berth {
  claim not result.is_refused

  Berth { voyage: Voyage(job) }
}

pub fn Berth.set_aim(edit self, aim: Aim) { @voyage.set_aim(aim) }
pub fn Berth.advance(edit self) { @voyage.advance() }

pub fn Berth.pour(edit self) {
  if @voyage.can_pour() { @is_refused = false }
  @voyage.pour()
}

pub fn Berth.shovel_out(edit self, hold: Size) {
  if @voyage.can_shovel(hold) { @is_refused = false }
  @voyage.shovel_out(hold)
}

pub fn Berth.declare_ready(edit self) {
  // A ship that's lying still always gets an answer, and any other gets none.
  claim if old @voyage.phase == :moored {
    @is_refused == not old @voyage.faults().is_empty() and @voyage.has_sailed() == not @is_refused
  } else {
    identical(self, old self)
  }

  if @voyage.phase == :moored { @is_refused = not @voyage.depart() }
}

// The ship's passage through the swell, and the record of what that did to it.
import ./cargo { Cargo }
import ./pose { tick }
import ./sea { Sea }

const duration = 11.5
const swell_speed = 6.0

// The crest passes under the ship this many seconds after it leaves.
const crest_time = 6.5

// `stow` is the cargo as it lay at the quay.
pub type Crossing {
  pub readonly stow: Cargo,
  pub readonly seconds: F64 = 0.0,
  // The most measures that were out of place at once. Grain that slides back has still shifted.
  pub readonly shifted: Int = 0,
  // Each hold's part of that, as it stood when the count first got so high.
  pub readonly shares: List<Int>,
  pub readonly worst_lean: F64 = 0.0,
}
  claim @shares.sum() == @shifted
  claim every method { @can_follow(old self) }

// The outline that shifting is measured against stays as it was, and the count never falls.
pub spec fn Crossing.can_follow(self, earlier: Crossing) -> Bool {
  identical(@stow, earlier.stow) and @shifted >= earlier.shifted
}

pub fn Crossing.new(stow: Cargo) -> Crossing {
  Crossing { stow, shares: List.filled(stow.piles.size, 0) }
}

pub fn Crossing.is_over(self) -> Bool { @seconds >= duration }

// The swell builds as the harbor is left behind, and dies away at the end.
pub fn Crossing.sea(self, swell_height: F64) -> Sea {
  strength = (min(@seconds, duration - @seconds) / 2.0).clamp(0.0, 1.0)
  Sea { crest_x: (crest_time - @seconds) * swell_speed, crest_height: swell_height * strength }
}

pub fn Crossing.advance(edit self, cargo: Cargo, lean: F64) {
  claim @shifted == max(old @shifted, cargo.outside(@stow))
  claim if @shifted > old @shifted {
    @shares.size == cargo.piles.size
      and every hold, share in @shares { share == cargo.outside_in(hold, @stow) }
  } else {
    @shares == old @shares
  }

  @seconds += tick
  shares = cargo.shifted_from(@stow)
  if shares.sum() > @shifted {
    @shifted = shares.sum()
    @shares = shares
  }

  @worst_lean = max(@worst_lean, lean.abs())
}

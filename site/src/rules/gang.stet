// The trimming gang: what it can do to a hold, what that costs, and where its hours went.
import ./pile { Pile, columns_per_meter }

pub const hours_per_load = 6
pub const hours_per_trim = 1

pub type Work = trim | strap | cut_straps

// Why a piece of work can't be done.
pub type Obstacle = pouring | too_late | empty | strapped | not_strapped | level | too_few_hours

// A piece of work that was done, and how many bursts came before it.
pub data Chore { work: Work, hold: Size, hours: Size, bursts_before: Size }

pub type Gang {
  pub readonly hours_left: Int = hours_per_load,
  pub readonly chores: List<Chore> = [],
}
  // Hours spent and hours left add up to 6, and neither is negative.
  claim @chores.sum(chore => Int(chore.hours)) + @hours_left == 6 and 0 <= @hours_left <= 6

pub fn Gang.new() -> Gang { Gang {} }

// In hours.
pub fn price(work: Work, pile: Pile) -> Size {
  // A column is half a meter wide, and a part of a meter is charged as a whole one.
  claim match work {
    :trim => result == 1
    :strap => pile.columns.size <= 2 * result < pile.columns.size + 2
    :cut_straps => result == 0
  }

  match work {
    :trim => hours_per_trim
    :strap => pile.columns.size.ceil_div(columns_per_meter)
    :cut_straps => 0
  }
}

pub fn Gang.obstacle(self, work: Work, pile: Pile) -> Obstacle? {
  if pile.measures() == 0 { return :empty }
  if pile.is_strapped and work != :cut_straps { return :strapped }
  if not pile.is_strapped and work == :cut_straps { return :not_strapped }
  if work == :trim and pile.is_level() { return :level }
  if price(work, pile) > @hours_left { return :too_few_hours }
  none
}

pub spec fn needs_trim(pile: Pile) -> Bool {
  pile.count() > 0 and not pile.is_strapped and not pile.is_level()
}

spec fn goes_first(piles: [Pile], hold: Int, other: Int) -> Bool {
  (width, other_width) = (piles[hold].columns.size, piles[other].columns.size)
  width > other_width or (width == other_width and hold < other)
}

// All that there are the hours for, widest first, and of equal widths the lower number first.
pub fn Gang.holds_to_trim(self, piles: [Pile]) -> List<Size> {
  claim result.size == min(@hours_left, piles.count(needs_trim))
  claim every hold in result { hold < piles.size and needs_trim(piles[hold]) }
  claim every later in 0..result.size {
    every earlier in 0..later { goes_first(piles, result[earlier], result[later]) }
  }

  // A hold is only left out when all the hours have gone to those that come before it.
  claim every hold, pile in piles {
    if needs_trim(pile) and not result.has(hold) {
      result.size == @hours_left and every chosen in result { goes_first(piles, chosen, hold) }
    }
  }

  var holds = List<Size>()
  for hold, pile in piles {
    invariant holds.size == piles[..hold].count(needs_trim) or @hours_left == 0
    invariant every found in holds { found < hold and needs_trim(piles[found]) }
    invariant every later in 0..holds.size {
      every earlier in 0..later { holds[earlier] < holds[later] }
    }

    invariant every seen in 0..hold {
      @hours_left == 0 or not needs_trim(piles[seen]) or holds.has(seen)
    }

    if @obstacle(:trim, pile) is none { holds.push(hold) }
  }

  holds.sort_by(hold => (-piles[hold].columns.size, hold))
  holds.truncate(@hours_left / hours_per_trim)
  holds
}

pub fn Gang.charge(edit self, chore: Chore) {
  proved require chore.hours <= @hours_left

  @hours_left -= chore.hours
  @chores.push(chore)
}

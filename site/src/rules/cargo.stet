// The account of where every measure of grain is.
import ./gang { Work }
import ./pile { Pile }

// There's a pile for each hold. A measure that's in the air counts as ashore until it lands.
pub type Cargo {
  pub readonly supply: Int,
  pub readonly ashore: Int,
  pub readonly spilled: Int,
  pub readonly piles: List<Pile>,
}
  claim @ashore + @piles.sum(pile => pile.count()) + @spilled == @supply
  claim @ashore >= 0 and @spilled >= 0
  claim every method { @can_follow(old self) }
  claim every method except [lose_all] { @has_held_fast(old self) }
  claim every method except [lose_all, work_on] { @has_same_straps(old self) }

// No grain goes back ashore, and none that's spilled is recovered.
pub spec fn Cargo.can_follow(self, earlier: Cargo) -> Bool {
  @supply == earlier.supply
    and @piles.size == earlier.piles.size
    and @ashore <= earlier.ashore
    and @spilled >= earlier.spilled
}

// Each hold has as much as it had earlier, though its grain may have slid.
pub spec fn Cargo.has_same_loads(self, earlier: Cargo) -> Bool {
  @piles.size == earlier.piles.size
    and every i in 0..@piles.size { @piles[i].count() == earlier.piles[i].count() }
}

pub spec fn Cargo.has_lost_nothing(self, earlier: Cargo) -> Bool {
  @piles.size == earlier.piles.size
    and every i in 0..@piles.size { @piles[i].count() >= earlier.piles[i].count() }
}

// In each hold that was strapped earlier, no measure has moved, and none has come or gone.
pub spec fn Cargo.has_held_fast(self, earlier: Cargo) -> Bool {
  @piles.size == earlier.piles.size and every i in 0..@piles.size {
    if earlier.piles[i].is_strapped { identical(@piles[i].columns, earlier.piles[i].columns) }
  }
}

pub spec fn Cargo.has_same_straps(self, earlier: Cargo) -> Bool {
  @piles.size == earlier.piles.size
    and every i in 0..@piles.size { @piles[i].is_strapped == earlier.piles[i].is_strapped }
}

// One hold has `change` more measures than it had earlier, and the others haven't been touched.
pub spec fn Cargo.differs_by(self, earlier: Cargo, hold: Int, change: Int) -> Bool {
  @piles.size == earlier.piles.size and every i in 0..@piles.size {
    if i == hold {
      @piles[i].count() == earlier.piles[i].count() + change
    } else {
      identical(@piles[i], earlier.piles[i])
    }
  }
}

// `holds` has the capacity of each column of each hold.
pub fn Cargo.new(supply: Size, holds: [List<Size>]) -> Cargo {
  claim result.supply == supply and result.ashore == supply and result.piles.size == holds.size

  Cargo { supply, ashore: supply, spilled: 0, piles: holds.map(capacities => Pile(capacities)) }
}

pub fn Cargo.aboard(self) -> Int {
  claim result >= 0 and @ashore + result + @spilled == @supply

  @piles.sum(pile => pile.measures())
}

// A measure from the shore lands in a hold. If that's full or strapped, it's spilled.
pub fn Cargo.stow(edit self, hold: Size, column: Size) {
  require @ashore > 0
  claim @ashore == old @ashore - 1
  claim @spilled == old @spilled + (if old @piles[hold].takes_grain() { 0 } else { 1 })
  claim @differs_by(old self, hold, if old @piles[hold].takes_grain() { 1 } else { 0 })

  @ashore -= 1
  if not @piles[hold].add(column) { @spilled += 1 }
}

// A measure from the shore misses the hatches.
pub fn Cargo.spill(edit self) {
  require @ashore > 0
  claim @ashore == old @ashore - 1 and @spilled == old @spilled + 1
  claim identical(@piles, old @piles)

  @ashore -= 1
  @spilled += 1
}

// A measure is shoveled out of a hold and over the side. Returns false if it's empty or strapped.
pub fn Cargo.shovel_out(edit self, hold: Size) -> Bool {
  claim @ashore == old @ashore
  claim @spilled == old @spilled + (if result { 1 } else { 0 })
  claim result == (old @piles[hold].count() > 0 and not old @piles[hold].is_strapped)
  claim @differs_by(old self, hold, if result { -1 } else { 0 })

  if not @piles[hold].remove() { return false }
  @spilled += 1
  true
}

pub fn Cargo.work_on(edit self, hold: Size, work: Work) {
  claim @ashore == old @ashore and @spilled == old @spilled and @differs_by(old self, hold, 0)
  claim @piles[hold].is_level()
    or (work == :cut_straps and identical(@piles[hold].columns, (old @piles)[hold].columns))
  claim @piles[hold].is_strapped
    == (work == :strap or (work == :trim and (old @piles)[hold].is_strapped))

  match work {
    :trim => @piles[hold].trim()
    :strap => @piles[hold].strap()
    :cut_straps => @piles[hold].cut_straps()
  }
}

// The ship goes down, and all that's aboard is spilled.
pub fn Cargo.lose_all(edit self) {
  claim @ashore == old @ashore and @spilled == @supply - @ashore

  @spilled += @aboard()
  @piles = @piles.map(pile => pile.emptied())
}

// Lets every pile slide a little. Returns whether anything moved.
pub fn Cargo.slide(edit self, lean: F64, repose: F64) -> Bool {
  claim @ashore == old @ashore and @spilled == old @spilled

  // No grain passes through a bulkhead.
  claim every i in 0..@piles.size { @piles[i].count() == (old @piles)[i].count() }

  var has_moved = false
  for hold in 0..@piles.size {
    if @piles[hold].slide(lean, repose) { has_moved = true }
  }

  has_moved
}

pub fn Cargo.is_at_rest(self, lean: F64, repose: F64) -> Bool {
  @piles.all(pile => pile.is_at_rest(lean, repose))
}

// How many measures are out of the places that they had earlier.
pub spec fn Cargo.outside(self, earlier: Cargo) -> Int {
  range_list(0, @piles.size).sum(hold => @outside_in(hold, earlier))
}

pub spec fn Cargo.outside_in(self, hold: Int, earlier: Cargo) -> Int {
  if 0 <= hold < min(@piles.size, earlier.piles.size) {
    @piles[hold].outside(earlier.piles[hold])
  } else {
    0
  }
}

// The same, for each hold.
pub fn Cargo.shifted_from(self, earlier: Cargo) -> List<Int> {
  claim result.sum() == @outside(earlier) and result.size == @piles.size
  claim every hold, share in result { share == @outside_in(hold, earlier) }

  var shares = List<Int>()
  for i, pile in @piles { shares.push(pile.shifted_from(earlier.piles[i])) }
  shares
}

// A ship's cross-section, measured from the middle of its keel.
import ./cargo { Cargo }
import ./pile { column_width, measure_height }
import ./vector { Vector, at, polar }

// A weight is given as the square meters of sea that it displaces.
pub const measure_weight = 0.02

pub const floor_height = 0.7
pub const deck_thickness = 0.3
const bulkhead_thickness = 0.4

// The coaming is the low wall round a hatch.
pub const coaming_height = 0.5
pub const coaming_thickness = 0.2

// Widths are in columns of grain, and the hatch is in the middle of its hold.
pub data Hold { left: F64, columns: Size, hatch_columns: Size }

pub fn Hold.right(self) -> F64 { @left + F64(@columns) * column_width }
pub fn Hold.middle(self) -> F64 { (@left + @right()) / 2.0 }
pub fn Hold.hatch_left(self) -> F64 { @middle() - F64(@hatch_columns) * column_width / 2.0 }
pub fn Hold.hatch_right(self) -> F64 { @middle() + F64(@hatch_columns) * column_width / 2.0 }
pub fn Hold.is_under_hatch(self, x: F64) -> Bool { @hatch_left() <= x <= @hatch_right() }
pub fn Hold.column_middle(self, column: Int) -> F64 { @left + (F64(column) + 0.5) * column_width }

pub fn Hold.nearest_column(self, x: F64) -> Size {
  ((x - @left) / column_width).floor().to_int_clamped(0, @columns - 1)
}

// Sets holds side by side about the keel, given the width of each and of its hatch.
pub fn lay_out(widths: [(Size, Size)]) -> List<Hold> {
  bulkheads = F64(widths.size - 1) * bulkhead_thickness
  var left = -(F64(widths.sum(width => Int(width.0))) * column_width + bulkheads) / 2.0
  var holds = List<Hold>()
  for (columns, hatch_columns) in widths {
    hold = Hold { left, columns, hatch_columns }
    left = hold.right() + bulkhead_thickness
    holds.push(hold)
  }

  holds
}

pub type FittingKind = wheelhouse | funnel | mast

// Something that stands on the deck, in the way of the grain.
pub data Fitting { kind: FittingKind, middle: F64, width: F64, height: F64 }

pub data Weight { amount: F64, center: Vector }

pub data Ship {
  beam: F64,
  depth: F64,
  bilge_radius: F64,
  // The height of the mark that's painted on each side.
  load_mark: F64,
  empty: Weight,
  holds: List<Hold>,
  fittings: List<Fitting> = [],
}

pub fn Ship.ceiling(self) -> F64 { @depth - deck_thickness }
pub fn Ship.hatch_top(self) -> F64 { @depth + coaming_height }

pub fn Ship.hatch_rims(self) -> List<Vector> {
  @holds.flat_map(hold => [hold.hatch_left(), hold.hatch_right()]).map(x => at(x, @hatch_top()))
}

// The height of the top of a column that has this many measures.
pub fn grain_height(level: Int) -> F64 { floor_height + F64(level) * measure_height }

// How many measures fit in each column of each hold. Those under a hatch reach its rim.
pub fn Ship.capacities(self) -> List<List<Size>> {
  @holds.map(hold => List.filled_by(hold.columns, column => @column_capacity(hold, column)))
}

fn Ship.column_capacity(self, hold: Hold, column: Int) -> Size {
  top = if hold.is_under_hatch(hold.column_middle(column)) { @hatch_top() } else { @ceiling() }
  ((top - floor_height) / measure_height).round().to_int() else panic("the ship has no depth")
}

// The weight of the ship and its cargo together, with each measure where it lies.
pub fn Ship.weight_with(self, cargo: Cargo) -> Weight {
  var amount = @empty.amount, moment = @empty.center * @empty.amount
  for i, hold in @holds {
    for j, column in cargo.piles[i].columns {
      weight = F64(column.level) * measure_weight
      height = (floor_height + grain_height(column.level)) / 2.0
      amount += weight
      moment += at(hold.column_middle(j), height) * weight
    }
  }

  Weight { amount, center: moment / amount }
}

// The hull's outline, counterclockwise. The bottom and the deck are in short pieces, so that a
// curved waterline can be followed along them.
pub fn Ship.outline(self) -> List<Vector> {
  half = @beam / 2.0
  flat = half - @bilge_radius
  var points = List<Vector>()
  for i in 0..9 {
    points.push(at(-flat, @bilge_radius) - polar(@bilge_radius, 10.0 * F64(i)))
  }

  for i in -4..4 { points.push(at(flat * F64(i) / 4.0, 0.0)) }
  for i in -9..=0 {
    points.push(at(flat, @bilge_radius) + polar(@bilge_radius, 10.0 * F64(i)))
  }

  for i in -4..=4 { points.push(at(-half * F64(i) / 4.0, @depth)) }
  points
}

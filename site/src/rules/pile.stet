// The grain in one hold, kept as columns of whole measures.

pub const columns_per_meter = 2

// One measure takes up this much of the ship's cross-section, in meters.
pub const column_width = 1.0 / F64(columns_per_meter)
pub const measure_height = 0.05

pub data Column { level: Int = 0, capacity: Int } where 0 <= level <= capacity

// The columns run from the quay's side of the hold to the sea's.
pub type Pile { pub readonly columns: List<Column>, pub readonly is_strapped: Bool = false }
  // Under straps no measure moves, and none comes or goes.
  claim every pub method {
    if old @is_strapped { identical(@columns, old @columns) }
  }
  claim every method except [strap, cut_straps] { @is_strapped == old @is_strapped }
  claim if @is_strapped { @is_level() }

pub fn Pile.new(capacities: [Size]) -> Pile {
  claim result.count() == 0 and not result.is_strapped

  Pile { columns: capacities.map(capacity => Column { capacity }) }
}

pub fn Pile.emptied(self) -> Pile {
  claim result.count() == 0

  Pile { columns: @columns.map(column => Column { capacity: column.capacity }) }
}

// Claims use this in place of `measures`, since its sum can't overflow.
pub spec fn Pile.count(self) -> Int {
  claim result >= 0

  @columns.sum(column => column.level)
}

pub fn Pile.measures(self) -> Int {
  claim result == @count()

  @columns.sum(column => column.level)
}

pub fn Pile.capacity(self) -> Int { @columns.sum(column => column.capacity) }
pub fn Pile.is_full(self) -> Bool { @columns.all(column => column.level == column.capacity) }
pub fn Pile.takes_grain(self) -> Bool { not @is_strapped and not @is_full() }

// Adds a measure to the nearest column that has room, so that a hold can be filled right into its
// corners. Returns false if there's no room anywhere, or it's strapped.
pub fn Pile.add(edit self, near: Size) -> Bool {
  claim result == old @takes_grain()
  claim @count() == old @count() + (if result { 1 } else { 0 })

  if @is_strapped { return false }
  var nearest: Int? = none
  for i, column in @columns {
    if column.level == column.capacity { continue }
    if nearest is some(best) and (best - near).abs() <= (i - near).abs() { continue }
    nearest = i
  }

  chosen = nearest else return false
  @columns[chosen].level += 1
  true
}

// Takes a measure off the top of the pile. Returns false if it's empty or strapped.
pub fn Pile.remove(edit self) -> Bool {
  claim result == (old @count() > 0 and not @is_strapped)
  claim @count() == old @count() - (if result { 1 } else { 0 })

  if @is_strapped { return false }
  top = @columns.map(column => column.level).max() else return false
  tallest = @columns.find_where(column => column.level == top and top > 0) else return false
  @columns[tallest].level -= 1
  true
}

// Whether no column stands more than a measure above another that has room to rise.
pub fn Pile.is_level(self) -> Bool {
  claim result == every low in @columns {
    low.level == low.capacity or every high in @columns { high.level <= low.level + 1 }
  }

  @columns.all(
    low => low.level == low.capacity or @columns.all(high => high.level <= low.level + 1)
  )
}

// Lays the grain again, a layer at a time. The odd measures go in the middle, so as not to lean
// her.
pub fn Pile.trim(edit self) {
  claim @is_level() and @count() == old @count()
  claim if old @is_level() { identical(self, old self) }
  claim @columns.size == old @columns.size
  claim every i, column in @columns { column.capacity == (old @columns)[i].capacity }

  if @is_level() { return }
  measures = @measures()
  self = @emptied()
  for laid in 0..measures {
    invariant @is_level() and @count() == laid

    lowest = @lowest_with_room() else panic("the grain doesn't fit the hold that it came from")
    @columns[lowest].level += 1
  }
}

// Of those that are equally low, this is the nearest to the middle.
fn Pile.lowest_with_room(self) -> Int? {
  claim if result is some(found) {
    0 <= found < @columns.size
      and @columns[found].level < @columns[found].capacity
      and every column in @columns {
        column.level == column.capacity or @columns[found].level <= column.level
      }
  }

  var lowest: Int? = none
  for i, column in @columns {
    invariant every seen in @columns[..i] {
      seen.level == seen.capacity or (lowest is some(best) and @columns[best].level <= seen.level)
    }

    if column.level == column.capacity { continue }
    if lowest is some(best) {
      if @columns[best].level < column.level { continue }
      if @columns[best].level == column.level and best + i >= @columns.size - 1 { continue }
    }

    lowest = i
  }

  lowest
}

pub fn Pile.strap(edit self) {
  claim @is_strapped and @count() == old @count()

  @trim()
  @is_strapped = true
}

pub fn Pile.cut_straps(edit self) {
  claim not @is_strapped and identical(@columns, old @columns)

  @is_strapped = false
}

// Lets a measure slip down each slope that's steeper than `repose`, once the ship's lean is added
// to it. Both angles are in degrees. Returns whether anything moved.
pub fn Pile.slide(edit self, lean: F64, repose: F64) -> Bool {
  // A step of one measure is 5.7°. If that couldn't stand, a measure would hop to and fro forever.
  require repose >= 6.0
  claim @count() == old @count()

  // A ship that waits for her piles isn't waiting for one that will never move.
  claim result == not old @is_at_rest(lean, repose)
  claim result or identical(self, old self)

  if @is_strapped { return false }
  seaward_limit = steepest_step(repose - lean)
  quayward_limit = steepest_step(repose + lean)
  var has_moved = false
  for i in 1..@columns.size {
    invariant has_moved or identical(self, old self)
    invariant has_moved == not every step in 1..i { (old self).can_stand(step, lean, repose) }

    if @slip(i - 1, i, seaward_limit + roughness(i)) { has_moved = true }
    if @slip(i, i - 1, quayward_limit + roughness(i)) { has_moved = true }
  }

  has_moved
}

pub fn Pile.is_at_rest(self, lean: F64, repose: F64) -> Bool {
  claim result
    == (@is_strapped or every step in 1..@columns.size { @can_stand(step, lean, repose) })

  if @is_strapped { return true }
  for step in 1..@columns.size {
    if not @can_stand(step, lean, repose) { return false }
  }

  true
}

// Whether nothing would slip either way between this column and the one before it.
fn Pile.can_stand(self, step: Int, lean: F64, repose: F64) -> Bool {
  (near, far) = (@columns[step - 1], @columns[step])
  not can_slip(near, far, steepest_step(repose - lean) + roughness(step))
    and not can_slip(far, near, steepest_step(repose + lean) + roughness(step))
}

fn can_slip(source: Column, target: Column, limit: F64) -> Bool {
  source.level > 0 and target.level < target.capacity and F64(source.level - target.level) > limit
}

fn Pile.slip(edit self, from: Int, to: Int, limit: F64) -> Bool {
  proved require not @is_strapped
  claim @count() == old @count()

  if not can_slip(@columns[from], @columns[to], limit) { return false }
  @columns[from].level -= 1
  @columns[to].level += 1
  true
}

// How many measures a column stands above its neighbor on a slope of this many degrees.
fn steepest_step(degrees: F64) -> F64 {
  degrees.clamp(-80.0, 80.0).to_radians().tan() * column_width / measure_height
}

// Steps are whole measures, so if each had the same limit, a whole slope would give way at once.
fn roughness(column: Int) -> F64 { (F64(column) * 0.618).floor_mod(1.0) }

// How many measures lie outside the outline that the pile had earlier.
pub spec fn Pile.outside(self, earlier: Pile) -> Int {
  range_list(0, @columns.size).sum(i => max(0, @level(i) - earlier.level(i)))
}

spec fn Pile.level(self, column: Int) -> Int { @columns.get(column)?.level else 0 }

pub fn Pile.shifted_from(self, earlier: Pile) -> Int {
  claim result == @outside(earlier)

  var shifted = 0
  for i, column in @columns { shifted += max(0, column.level - earlier.columns[i].level) }
  shifted
}

fn pile_of(levels: [Int], capacity: Int = 100) -> Pile {
  Pile { columns: levels.map(level => Column { level, capacity }) }
}

fn levels(pile: Pile) -> List<Int> { pile.columns.map(column => column.level) }

fn settled(take pile: Pile, lean: F64, repose: F64 = 23.0) -> Pile {
  // That's long enough for every measure to cross the hold, one after another.
  sweeps = pile.measures() * pile.columns.size
  for _ in 0..=sweeps {
    if not pile.slide(lean, repose) { return pile }
  }

  panic("the pile never came to rest")
}

test "a measure goes to the nearest column with room, until the hold is full" {
  var pile = pile_of([1, 2, 2, 1], capacity: 2)
  expect pile.add(2) and levels(pile) == [1, 2, 2, 2]
  expect pile.add(2) and pile.is_full()
  expect not pile.add(2) and pile.measures() == 8
}

test "grain is taken from the top, until there's none" {
  var pile = pile_of([0, 1, 3, 1])
  expect pile.remove() and levels(pile) == [0, 1, 2, 1]
  expect pile.remove() and levels(pile) == [0, 1, 1, 1]
  expect pile.remove() and pile.remove() and pile.remove() and not pile.remove()
}

test "a tower slumps to a heap at its angle of repose" {
  heap = levels(settled(pile_of([20, 20, 20, 20, 100, 20, 20, 20, 20]), 0.0))

  // Four columns are 2 m, over which a slope of 23° drops 0.85 m, or 17 measures.
  expect 15 <= heap[4] - heap[0] <= 18
  expect 15 <= heap[4] - heap[8] <= 18
}

test "level grain stays put until the lean passes its angle of repose, and then runs downhill" {
  flat = pile_of([30, 30, 30, 30, 30, 30])
  expect settled(flat, 22.0) == flat and settled(flat, -22.0) == flat
  seaward = levels(settled(flat, 40.0))
  quayward = levels(settled(flat, -40.0))
  expect seaward[5] > seaward[0] + 10
  expect quayward[0] > quayward[5] + 10
}

test "a full hold can't shift" (lean: i8) {
  full = pile_of([100, 100, 100, 100])
  expect settled(full, F64(lean)) == full
}

// The fleet's widest hold has 18 columns.
type Heights = List<u8> where it.size <= 24

test "every pile comes to rest" (heights: Heights, lean: i8) {
  pile = pile_of(heights.map(height => Int(height)), capacity: 255)
  expect settled(pile, F64(lean) / 2.0, repose: each(6.0, 23.0)).measures() == pile.measures()
}

test "a very wide pile comes to rest" {
  pile = pile_of(List.filled(38, 0) + List.filled(52, 97), capacity: 255)

  // The slope ends at 28.5°, or 5.4 measures a column. A wedge of 5,044 is then 231 high.
  expect 229 <= levels(settled(pile, -51.5))[0] <= 233
}

expect pile_of([1, 5, 9]).shifted_from(pile_of([6, 4, 5])) == 5

fn trimmed(take pile: Pile) -> List<Int> {
  pile.trim()
  levels(pile)
}

test "trimming levels a heap, and leaves the odd measures in the middle" {
  expect trimmed(pile_of([20, 0, 0, 0, 0])) == [4, 4, 4, 4, 4]
  expect trimmed(pile_of([21, 0, 0, 0, 0])) == [4, 4, 5, 4, 4]
  expect trimmed(pile_of([0, 0, 0, 3, 20])) == [4, 5, 5, 5, 4]
  expect trimmed(pile_of([0, 0, 2, 0])) == [0, 1, 1, 0]
}

test "grain that's level to within a measure is left as it lies" {
  expect pile_of([5, 5, 4, 4]).is_level() and trimmed(pile_of([5, 5, 4, 4])) == [5, 5, 4, 4]

  // Each step is of one measure, but they add up to a slope.
  expect not pile_of([6, 5, 4]).is_level()
}

test "once the deck stops the grain rising, the rest is leveled in the hatch" {
  var pile = Pile([5, 9, 9, 5])
  for column in List.filled(9, 1) + List.filled(9, 2) + List.filled(5, 3) + [0] {
    expect pile.add(column)
  }

  expect not pile.is_level() and trimmed(pile) == [5, 7, 7, 5]
}

type Columns = List<(u8, u8)> where it.size <= 24

test "any pile is trimmed as if it were water" (drawn: Columns) {
  pile = Pile { columns: drawn.map(((a, b)) => Column { level: min(a, b), capacity: max(a, b) }) }
  var depth = 0
  while depth < 255
      and pile.columns.sum(column => min(column.capacity, depth + 1)) <= pile.measures() {
    depth += 1
  }

  after = trimmed(pile)
  expect after.sum() == pile.measures()
  for i, column in pile.columns {
    expect min(column.capacity, depth) <= after[i] <= min(column.capacity, depth + 1)
  }
}

test "a strapped pile is level, and nothing changes it until its straps are cut" (lean: i8) {
  var pile = pile_of([40, 0, 20])
  pile.strap()
  expect not pile.add(0) and not pile.remove() and not pile.slide(F64(lean), 6.0)
  expect levels(pile) == [20, 20, 20] and pile.is_at_rest(F64(lean), 6.0)
  pile.cut_straps()
  expect pile == pile_of([20, 20, 20])
}

// Each list has the level of each column in one hold.
fn lying(holds: [[Int; 2]]) -> Cargo {
  var cargo = Cargo(100, [[9, 9], [9, 9]])
  for hold, levels in holds {
    for column, level in levels {
      for _ in 0..level { cargo.stow(hold, column) }
    }
  }

  cargo
}

test "grain that slides back has still shifted, and a roll to either side counts" {
  stow = lying([[4, 4], [5, 5]])
  var crossing = Crossing(stow)
  crossing.advance(lying([[6, 2], [8, 2]]), -12.0)
  expect (crossing.shifted, crossing.worst_lean) == (5, 12.0)
  crossing.advance(stow, 0.0)
  crossing.advance(lying([[3, 5], [2, 8]]), 9.0)
  expect (crossing.shifted, crossing.worst_lean) == (5, 12.0)
  crossing.advance(lying([[1, 7], [1, 9]]), 14.0)
  expect (crossing.shifted, crossing.worst_lean) == (7, 14.0)
}

test "a crossing meets one crest at its full height, and begins and ends in calm water" {
  stow = lying([])
  var crossing = Crossing(stow), heights = List<F64>()
  while not crossing.is_over() {
    heights.push(crossing.sea(3.0).height_at(0.0))
    crossing.advance(stow, 0.0)
  }

  var crests = List<F64>()
  for i in 1..heights.size - 1 {
    if heights[i - 1] < heights[i] and heights[i] >= heights[i + 1] {
      crests.push(heights[i].round_to(2))
    }
  }

  expect crests == [3.0]
  expect heights[0] == 0.0 and crossing.sea(3.0).height_at(0.0) == 0.0
}

test "the shares are from when the count first reached its highest" {
  var crossing = Crossing(lying([[4, 4], [5, 5]]))
  expect crossing.shares == [0, 0]
  crossing.advance(lying([[8, 0], [5, 5]]), 0.0)
  crossing.advance(lying([[6, 2], [8, 2]]), 0.0)
  expect crossing.shares == [2, 3]

  // The count is as high again, and the second hold has its own worst.
  crossing.advance(lying([[3, 5], [1, 9]]), 0.0)
  expect crossing.shares == [2, 3] and crossing.shifted == 5
}

fn account(cargo: Cargo) -> (Int, Int, Int) { (cargo.ashore, cargo.aboard(), cargo.spilled) }

test "each measure moves from one line of the account to another" {
  var cargo = Cargo(10, [[1, 1], [5, 5]])
  expect account(cargo) == (10, 0, 0)
  cargo.stow(1, 0)
  expect account(cargo) == (9, 1, 0)
  cargo.spill()
  expect account(cargo) == (8, 1, 1)
  expect not cargo.shovel_out(0) and account(cargo) == (8, 1, 1)
  expect cargo.shovel_out(1) and account(cargo) == (8, 0, 2)
}

test "a full hold overflows, though its neighbor has room" {
  var cargo = Cargo(10, [[1, 1], [5, 5]])
  for _ in 0..5 { cargo.stow(0, 0) }
  expect account(cargo) == (5, 2, 3)
}

test "a ship that's lost spills what's aboard, and nothing that's ashore" {
  var cargo = Cargo(10, [[1, 1], [5, 5]])
  for hold in [0, 1, 1] { cargo.stow(hold, 0) }
  cargo.lose_all()
  expect account(cargo) == (7, 0, 3)
}

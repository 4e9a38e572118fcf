import ./fleet

test "shoveling an empty hold leaves a refusal standing" {
  // The Crooked Meg leans past her limit when she's empty.
  var berth = Berth(fleet.jobs[2])
  berth.declare_ready()
  berth.shovel_out(0)
  expect berth.is_refused and berth.voyage.phase == :moored
}

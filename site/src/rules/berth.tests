import ./fleet

test "shoveling an empty hold leaves a refusal standing" {
  // The Crooked Meg leans past her limit when she's empty.
  var berth = Berth(fleet.jobs[2])
  berth.declare_ready()
  berth.shovel_out(0)
  expect berth.is_refused and berth.voyage.phase == :moored
}

test "work that can't be done leaves a refusal standing" (work: Work) {
  var berth = Berth(fleet.jobs[2])
  berth.declare_ready()
  berth.work_on(0, work)
  expect berth.is_refused and berth.voyage.phase == :moored
}

fn run_until(edit afternoon: Afternoon, seconds: F32) {
  while afternoon.seconds() < seconds { afternoon.tick() }
}

test "nobody stirs until the garages open, and then everybody goes through a bed" {
  var afternoon = Afternoon(1)
  run_until(edit afternoon, 3)
  expect afternoon.riders.all(rider => rider.errand == :waiting)
  run_until(edit afternoon, 35)
  expect afternoon.riders.all(rider => rider.scooter.pigment() is not none)
}

test "everybody ends up parked at a seat of their own" {
  set_time_limit(120s)
  var afternoon = Afternoon(1)
  run_until(edit afternoon, 450)
  parked = Set.of(afternoon.riders.map(rider => to_spot(rider.scooter.pose.at)))
  for seat in 0..240 { expect parked.has(to_spot(village.seat_pose(seat).at)) }
}

// Every rut lies where a wheel went. draw/ruts.tests has how they look.
import ../rules/ground { Spot }
import ./afternoon { Afternoon }

test "each stride that touches a bed leaves one rut there, and nothing else does" {
  set_time_limit(120s)
  var afternoon = Afternoon(0)
  while not afternoon.is_served() {
    (before, riders) = (afternoon.ruts.size, copy afternoon.riders)
    afternoon.tick()
    var strides = List<(Int, Spot, Spot)>()
    for id, was in riders {
      for k, tyre in afternoon.riders[id].scooter.axle.wheels {
        (from, to) = (was.scooter.axle.wheels[k].at, tyre.at)
        if from != to and [from, to].any(end => ground.pigment_at(end) is not none) {
          strides.push((id, from, to))
        }
      }
    }

    expect afternoon.ruts[before..].map(one => (Int(one.rider), one.rut.from, one.rut.to))
      == strides
    expect afternoon.seconds() > 3 or afternoon.ruts.is_empty()
  }

  expect Set.of(afternoon.ruts.map(one => one.rut.bed)).size == 18
}

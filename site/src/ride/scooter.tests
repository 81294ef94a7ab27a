import shading { vec2 }

fn no_cones() -> Cones { Cones(to_spot(vec2(130, 10))) }

test "a scooter reaches any place, whichever way it starts out" (
  hand: Hand,
  x: i8,
  y: i8,
  turn: u8,
) {
  var scooter = Scooter(hand, Pose { at: vec2(0, 0), facing: direction(F32(turn)) })
  goal = vec2(F32(x), F32(y)) / 8
  scooter.follow([Waypoint { at: goal, approach: vec2(1, 0) }])
  for _ in 0..40 * ticks_per_second { _ = scooter.drive(no_cones()) }
  expect scooter.has_arrived() and scooter.pose.at == goal
}

test "a cone dead ahead is driven round, and a waypoint under it is left out" {
  var cones = no_cones()
  cones.place(to_spot(vec2(20, 20)))
  var scooter = Scooter(each(Hand.all), Pose { at: vec2(10, 20), facing: vec2(1, 0) })
  scooter.follow([Waypoint { at: vec2(20, 20) }, Waypoint { at: vec2(each(F32(21.9), 30), 20) }])
  hurry = each(F32(1), 1.6)
  for _ in 0..40 * ticks_per_second {
    _ = scooter.drive(cones, hurry: hurry)
    expect (scooter.pose.at - vec2(20, 20)).length() > cone_clearance - 0.01
  }

  expect scooter.has_arrived()
}

test "a friend whose place passes through a cone keeps clear of it, and then catches up" {
  var cones = no_cones()
  cones.place(to_spot(vec2(20, 20)))
  var place = Pose { at: vec2(10, 20.1), facing: vec2(1, 0) }
  var scooter = Scooter(:friend, place)
  for _ in 0..60 {
    place.at.x += Hand.friend.skid_speed / ticks_per_second
    _ = scooter.keep_to(place, 90, cones)
    expect (scooter.pose.at - vec2(20, 20)).length() > cone_clearance - 0.01
  }

  expect (scooter.pose.at - place.at).length() < 0.01 and scooter.brake() == 90
}

test "no cone can hold a scooter back, however often it's moved" {
  var scooter = Scooter(each(Hand.all), Pose { at: vec2(50, 45), facing: vec2(1, 0) })
  var cones = no_cones()
  (goal, ticks_apart) = (vec2(70, 45), each(1, 7, 30))
  (ahead, right) = (each(F32(-1), 0, 1, 1.81), each(F32(0), 0.3))
  scooter.follow([Waypoint { at: goal }])
  for tick in 0..60 * ticks_per_second {
    if tick % ticks_apart == 0 {
      in_the_way = Pose { ..scooter.pose, facing: (goal - scooter.pose.at).normalize_or_zero() }
      cones.clear()
      cones.place(to_spot(in_the_way.place(ahead, right)))
    }

    distance = (goal - scooter.pose.at).length()
    _ = scooter.drive(cones)
    expect (goal - scooter.pose.at).length() <= distance
  }

  expect scooter.has_arrived()
}

// Each of these cones shoves the scooter sideways, which could outrun its steering.
test "cones can't keep a scooter circling its waypoint" (
  hand: Hand,
  turn: u8,
  ahead: i8,
  right: i8,
  pause: u8,
) {
  var scooter = Scooter(hand, Pose { at: vec2(50, 45), facing: direction(F32(turn)) })
  var cones = no_cones()
  scooter.follow([Waypoint { at: vec2(54, 45), approach: vec2(0, 1) }])
  for tick in 0..30 * ticks_per_second {
    if tick % (1 + pause % 5) == 0 {
      cones.clear()
      cones.place(to_spot(scooter.pose.place(F32(ahead) / 60, F32(right) / 60)))
    }

    _ = scooter.drive(cones)
  }

  expect scooter.has_arrived()
}

test "both back wheels mark the braked part of a route, in the colour of the bed before it" {
  var scooter = Scooter(:demon, Pose { at: vec2(30, -16), facing: vec2(0, 1) })
  var marks = List<Mark>()
  scooter.follow([Waypoint { at: vec2(30, 10) }, Waypoint { at: vec2(30, 20), brake: 80 }])
  while not scooter.has_arrived() { marks.append(scooter.drive(no_cones())) }
  expect Set.of(marks.map(mark => mark.to.x)) == Set.of([i32(29_450), 30_550])
  expect marks.first()?.from.y == 10_000 and marks.last()?.to.y == 20_000
  expect marks.all(mark => mark.pigment == :geranium)
}

test "a cone on the start of a skid doesn't make a scooter brake all the way there" {
  var cones = no_cones()
  var scooter = Scooter(:cruiser, Pose { at: vec2(30, -16), facing: vec2(0, 1) })
  cones.place(to_spot(vec2(30, 20)))
  skid = [22, 25].map(y => Waypoint { at: vec2(30, F32(y)), brake: 80 })
  scooter.follow([Waypoint { at: vec2(30, 20) }] + skid)
  var marks = List<Mark>()
  while not scooter.has_arrived() { marks.append(scooter.drive(cones)) }
  expect marks.size > 5 and marks.all(mark => mark.from.y > 21_000)
}

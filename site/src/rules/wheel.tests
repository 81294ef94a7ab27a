// The geraniums end six metres above the car park.
fn below_geraniums(metres: i32) -> Spot { Spot { x: 39_000, y: -6500 + metres * 1000 } }

fn red_wheel() -> Wheel {
  var wheel = Wheel(below_geraniums(1))
  _ = wheel.roll(below_geraniums(0), 0)
  _ = wheel.roll(below_geraniums(1), 0)
  wheel
}

test "a clean wheel leaves no mark, however hard it brakes" {
  var wheel = Wheel(below_geraniums(1))
  expect wheel.roll(below_geraniums(2), 100) is none
}

test "a loaded wheel keeps its colour until it brakes" {
  var wheel = red_wheel()
  expect wheel.roll(below_geraniums(2), 0) is none
  mark = wheel.roll(below_geraniums(3), 60) else panic("no mark")
  expect (mark.from, mark.to) == (below_geraniums(2), below_geraniums(3))
  expect (mark.pigment, mark.from_brake, mark.to_brake) == (:geranium, 0, 60)
}

test "a skid joins up across a standstill, and fades out when the brake is let go" {
  var wheel = red_wheel()
  _ = wheel.roll(below_geraniums(2), 60)
  expect wheel.roll(below_geraniums(2), 40) is none
  mark = wheel.roll(below_geraniums(3), 0) else panic("no mark")
  expect (mark.before, mark.from) == (below_geraniums(1), below_geraniums(2))
  expect (mark.from_brake, mark.to_brake) == (40, 0)
  expect wheel.roll(below_geraniums(4), 0) is none
}

test "a tread runs dry" {
  var wheel = red_wheel(), marks = 0
  for stride in 0..500 {
    if wheel.roll(below_geraniums(i32(2 + stride % 2)), 50) is not none { marks += 1 }
  }

  expect marks == full_load and wheel.pigment is none
}

test "the next bed replaces the colour" {
  var wheel = red_wheel()
  _ = wheel.roll(Spot { x: 41_000, y: -6500 }, 0)
  expect wheel.pigment == :clippings
}

expect not forges_a_mark(below_geraniums(1), [(below_geraniums(0), 9), (below_geraniums(2), 9)])
expect not leaves_a_seam(red_wheel(), (below_geraniums(2), 9), (below_geraniums(3), 70))

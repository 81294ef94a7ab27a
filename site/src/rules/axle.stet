// A scooter's back axle. The driving is worked out in floats, and only proposes where the axle and
// its wheels should go. They follow it here, in whole numbers, as far as one stride allows.
import ./ground { Spot }
import ./wheel { Brake, Mark, Rut, Wheel, longest_stride }

// The middle of an axle moves less than this many millimetres at a time.
pub const longest_step = 1880

// A wheel is less than this many millimetres from the middle. Even if the axle turns right round in
// one step, that leaves the wheel's stride under its limit.
pub const longest_arm = 560

pub type Axle { pub readonly middle: Spot, pub readonly wheels: List<Wheel> }
  claim every one in @wheels { one.at.is_within(longest_arm, @middle) }

pub fn Axle.new(middle: Spot, places: [Spot]) -> Axle {
  claim result.middle == middle and result.wheels.size == places.size
  claim every one in result.wheels { one.pigment is none }

  Axle { middle, wheels: places.map(place => Wheel(middle.toward(place, longest_arm))) }
}

// `places` has one spot for each wheel.
pub fn Axle.roll(edit self, to: Spot, places: [Spot], brake: Brake) -> List<Mark> {
  require places.size == @wheels.size

  spec before = old @wheels
  claim never panics
  claim @middle == (old @middle).toward(to, longest_step) and @wheels.size == before.size
  claim every k, one in @wheels { one.at == @middle.toward(places[k], longest_arm) }
  claim every one in @wheels { one.brake == brake }
  claim has_rolled(old self, self)
  claim every mark in result { has_left(mark, old self, self) }
  claim has_every_skid(result, old self, self)

  (from, middle) = (@middle, @middle.toward(to, longest_step))
  var marks = List<Mark>()
  for k, wanted in places {
    place = middle.toward(wanted, longest_arm)
    proof strides_are_short(@wheels[k].at, from, middle, place)
    if @wheels[k].roll(place, brake) is some(mark) { marks.push(mark) }
  }

  @middle = middle
  marks
}

// `was` is this axle as it was one step ago.
pub fn Axle.ruts_since(self, was: Axle) -> List<Rut> {
  require was.wheels.size == @wheels.size

  claim every rut in result { has_dug(rut, was, self) }
  claim every k, one in @wheels {
    if wheel.has_ploughed(was.wheels[k], one) {
      any rut in result { rut.from == was.wheels[k].at and rut.to == one.at }
    }
  }

  var ruts = List<Rut>()
  for k, one in @wheels {
    if one.rut_since(was.wheels[k]) is some(rut) { ruts.push(rut) }
  }

  ruts
}

// Whether a rut runs from where one of an axle's wheels was to where it now is.
pub spec fn has_dug(rut: Rut, before: Axle, after: Axle) -> Bool {
  any k, one in after.wheels {
    k < before.wheels.size and rut.from == before.wheels[k].at and rut.to == one.at
  }
}

pub spec fn has_rolled(before: Axle, after: Axle) -> Bool {
  after.wheels.size == before.wheels.size
    and every k, one in after.wheels { wheel.has_rolled(before.wheels[k], one) }
}

// Whether each loaded wheel that has skidded has its mark among these.
pub spec fn has_every_skid(marks: [Mark], before: Axle, after: Axle) -> Bool {
  every k, one in after.wheels {
    if before.wheels.get(k) is some(was) and has_skidded(was, one) {
      any mark in marks { is_left_by(mark, was, one) }
    }
  }
}

spec fn has_skidded(before: Wheel, after: Wheel) -> Bool {
  after.at != before.at and before.load > 0 and (after.brake > 0 or before.brake > 0)
}

// Whether one of an axle's wheels made this mark, on its way from one place to the next.
pub spec fn has_left(mark: Mark, before: Axle, after: Axle) -> Bool {
  any k, one in after.wheels {
    k < before.wheels.size and is_left_by(mark, before.wheels[k], one)
  }
}

spec fn is_left_by(mark: Mark, before: Wheel, after: Wheel) -> Bool {
  mark.from == before.at and mark.to == after.at and before.pigment == mark.pigment
}

proof fn strides_are_short(wheel_from: Spot, from: Spot, to: Spot, wheel_to: Spot) {
  require wheel_from.is_within(longest_arm, from), wheel_to.is_within(longest_arm, to)
  require to.is_within(longest_step, from)
  claim wheel_from.is_within(longest_stride, wheel_to)

  ground.distances_add_up(wheel_from, longest_arm, from, longest_step, to)
  ground.distances_add_up(wheel_from, longest_arm + longest_step, to, longest_arm, wheel_to)
}

test "an axle that's told to leap and turn round takes one step, and keeps its wheels" {
  var axle = Axle(Spot { x: 0, y: 0 }, [Spot { x: -550, y: 0 }, Spot { x: 550, y: 0 }])
  _ = axle.roll(Spot { x: 9000, y: 0 }, [Spot { x: 9550, y: 0 }, Spot { x: 1400, y: 0 }], 0)
  expect axle.middle == Spot { x: 1879, y: 0 }
  expect axle.wheels.map(one => one.at.x) == [2438, 1400]
}

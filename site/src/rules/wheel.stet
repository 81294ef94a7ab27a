// Wheels, and the marks that they leave. A tread fills with colour in a bed, holds it while the
// wheel rolls freely, and gives it up under braking. No other module can make a Mark or fill a
// tread, so these rules hold however the riders drive.
import ./ground { Pigment, Spot, pigment_at }

// A wheel moves less than this many millimetres at a time, so it can't jump.
pub const longest_stride = 3000

// A full tread lasts for this many strides of braking.
pub const full_load = 200

// How hard a wheel is braked, as a percentage. The harder it is, the more solid the mark.
pub type Brake = Int where 0 <= it <= 100
pub type Load = Int where 0 <= it <= full_load

// One stride of a skid. `before` is where the previous stride began, so that marks join neatly.
pub type Mark {
  pub readonly before: Spot,
  pub readonly from: Spot,
  pub readonly to: Spot,
  pub readonly from_brake: Brake,
  pub readonly to_brake: Brake,
  pub readonly pigment: Pigment,
}
  claim @from != @to and @from.is_within(longest_stride, @to)

// One stride into, through or out of a bed, whether or not the wheel is braked.
pub type Rut {
  pub readonly before: Spot,
  pub readonly from: Spot,
  pub readonly to: Spot,
  pub readonly bed: Pigment,
}
  claim @from != @to and (@bed.bed().has(@from) or @bed.bed().has(@to))

pub type Wheel {
  pub readonly at: Spot,
  pub readonly pigment: Pigment? = none,
  pub readonly load: Load = 0,
  pub readonly brake: Brake = 0,
  before: Spot,
}
  claim (@pigment is none) == (@load == 0)

pub fn Wheel.new(at: Spot) -> Wheel {
  claim result.at == at and result.before == at and result.brake == 0 and result.pigment is none

  Wheel { at, before: at }
}

// Moves the wheel by one stride. A skid fades out over the stride after the brake is let go.
pub fn Wheel.roll(edit self, to: Spot, brake: Brake) -> Mark? {
  proved require @at.is_within(longest_stride, to)

  spec skids = to != old @at and (brake > 0 or old @brake > 0)
  claim @at == to and @brake == brake
  claim @before == (if to == old @at { old @before } else { old @at })
  claim (result is not none) == (skids and old @load > 0)
  claim if result is some(mark) {
    mark.from == old @at and mark.to == to and old @pigment == mark.pigment
  }

  claim if result is some(mark) {
    mark.before == old @before and mark.from_brake == old @brake and mark.to_brake == brake
  }

  claim if pigment_at(to) is some(found) {
    @pigment == found and @load == full_load
  } else {
    @load == old @load - (if result is none { 0 } else { 1 })
      and (@pigment is none or @pigment == old @pigment)
  }

  mark = @mark_to(to, brake)
  if mark is not none { @load -= 1 }
  if @load == 0 { @pigment = none }
  if pigment_at(to) is some(found) { (@pigment, @load) = (found, full_load) }
  if to != @at { @before = @at }
  (@at, @brake) = (to, brake)
  mark
}

fn Wheel.mark_to(self, to: Spot, brake: Brake) -> Mark? {
  proved require @at.is_within(longest_stride, to)

  if to == @at or (brake == 0 and @brake == 0) { return none }
  pigment = try @pigment
  Mark { before: @before, from: @at, to, from_brake: @brake, to_brake: brake, pigment }
}

// `was` is this wheel as it was one stride ago.
pub fn Wheel.rut_since(self, was: Wheel) -> Rut? {
  claim (result is not none) == has_ploughed(was, self)
  claim if result is some(rut) { rut.from == was.at and rut.to == @at }

  if @at == was.at { return none }
  bed = pigment_at(@at) else try pigment_at(was.at)
  Rut { before: was.before, from: was.at, to: @at, bed }
}

pub spec fn has_ploughed(before: Wheel, after: Wheel) -> Bool {
  after.at != before.at
    and any pigment: Pigment { pigment.bed().has(before.at) or pigment.bed().has(after.at) }
}

// Whether a wheel has neither jumped, nor gained a colour from anywhere but the bed that it's in.
pub spec fn has_rolled(before: Wheel, after: Wheel) -> Bool {
  before.at.is_within(longest_stride, after.at)
    and (if after.pigment is some(held) { before.pigment == held or held.bed().has(after.at) })
}

// Follows a new wheel along any journey, and says whether it ever leaves a forged mark: one that's
// off the stride just taken, or has the colour of a bed that the wheel hasn't yet been in. A
// stride that's too long is cut short, as an axle would cut it.
fn forges_a_mark(start: Spot, journey: [(Spot, Brake)]) -> Bool {
  claim not result

  var wheel = Wheel(start), visited: List<Spot> = [start]
  for (goal, brake) in journey {
    invariant visited.last() == wheel.at
    invariant if wheel.pigment is some(held) { visited.any(spot => held.bed().has(spot)) }

    to = wheel.at.toward(goal, longest_stride)
    if wheel.roll(to, brake) is some(mark) {
      if visited.last() != mark.from or mark.to != to { return true }
      if not visited.any(spot => mark.pigment.bed().has(spot)) { return true }
    }

    visited.push(to)
  }

  false
}

// Takes any two strides in a row, and says whether their marks fail to join up, in place, in
// direction or in how solid they are.
fn leaves_a_seam(start: Wheel, first: (Spot, Brake), second: (Spot, Brake)) -> Bool {
  claim not result

  var wheel = copy start
  earlier = wheel.roll(wheel.at.toward(first.0, longest_stride), first.1) else return false
  later = wheel.roll(wheel.at.toward(second.0, longest_stride), second.1) else return false
  (later.before, later.from, later.from_brake) != (earlier.from, earlier.to, earlier.to_brake)
}

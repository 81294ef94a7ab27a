// A scooter follows a route, gives way to its neighbours, and steers round cones.
import math { pi }
import shading { Vec2, clamp, direction, saturate }
import ../rules/axle { Axle }
import ../rules/cones { Cones }
import ../rules/ground { Pigment, Spot }
import ../rules/wheel { Brake, Mark }
import ../village { Pose, to_metres, to_spot }
import ./hand { Hand }

pub const ticks_per_second = 30

// The middle of the back axle stays this far from the middle of any cone, unless that's dropped on
// it. The scooter's front can still overlap one.
pub const cone_clearance: F32 = 1.8

// Within this distance of a waypoint, a scooter slides straight to it, whichever way it faces.
const sliding_distance: F32 = 1.5

// `brake` applies on the way to this waypoint. The scooter swings round to arrive along `approach`.
pub data Waypoint { at: Vec2, brake: Brake = 0, approach: Vec2 = Vec2.zero() }

// `pose` is the middle of the back axle. Only the back wheels have brakes, so only they can mark.
pub type Scooter {
  pub readonly hand: Hand,
  pub readonly pose: Pose,
  pub readonly axle: Axle,
  last_pose: Pose,
  speed: F32 = 0,
  // The next waypoint is at the end.
  route: List<Waypoint> = [],
}

pub fn Scooter.new(hand: Hand, pose: Pose) -> Scooter {
  Scooter { hand, pose, axle: Axle(to_spot(pose.at), wheel_places(hand, pose)), last_pose: pose }
}

fn wheel_places(hand: Hand, pose: Pose) -> List<Spot> {
  hand.wheel_offsets().map(offset => to_spot(pose.place(0, offset)))
}

pub fn Scooter.follow(edit self, route: [Waypoint]) { @route = route.reversed() }
pub fn Scooter.has_arrived(self) -> Bool { @route.is_empty() }
pub fn Scooter.brake(self) -> Brake { @axle.wheels[0].brake }
pub fn Scooter.stride(self) -> F32 { (@pose.at - @last_pose.at).length() }

// Returns none if two wheels carry different colours, as they do after clipping a bed.
pub fn Scooter.pigment(self) -> Pigment? {
  first = @axle.wheels[0].pigment
  if @axle.wheels.all(other => other.pigment == first) { first } else { none }
}

// Where to draw the scooter, this share of the way through its last stride.
pub fn Scooter.pose_at(self, share: F32) -> Pose {
  facing = @last_pose.facing.mix(@pose.facing, share).normalize() else @pose.facing
  Pose { at: @last_pose.at.mix(@pose.at, share), facing }
}

pub fn Scooter.middle_at(self, share: F32) -> Vec2 { @pose_at(share).place(0.95, 0) }

// Drives for one tick. `dodge` leans the steering, and `hurry` multiplies the speed.
pub fn Scooter.drive(
  edit self,
  cones: Cones,
  dodge: Vec2 = Vec2.zero(),
  hurry: F32 = 1,
) -> List<Mark> {
  claim every mark in result { axle.has_left(mark, old @axle, @axle) }
  claim axle.has_rolled(old @axle, @axle) and axle.has_every_skid(result, old @axle, @axle)

  @last_pose = @pose
  @skip_blocked_waypoints(cones)
  goal = copy (@route.last() else return [])

  distance = (goal.at - @pose.at).length()
  is_sliding = distance < sliding_distance
  aim = if is_sliding { goal.at } else { goal.at - goal.approach * min(distance * 0.6, 7) }
  wanted = (aim - @pose.at).normalize_or_zero() + dodge * saturate(distance / 3 - 1)
  @turn_toward(wanted, if is_sliding { 0.5 } else { 0.19 })

  // Slowing for a sharp turn keeps a scooter from orbiting its waypoint for ever.
  alignment = saturate(@pose.facing.dot(wanted.normalize_or_zero()))
  limit = clamp(distance * 4, @hand.skid_speed, @hand.speed) * (0.3 + alignment * (hurry - 0.3))
  @speed = min(limit, @speed + 1.5)

  stride = @speed / ticks_per_second
  if is_sliding { @slide(stride, goal.brake) } else { @pose.at += @pose.facing * stride }
  if cone_over(@pose.at, cones) is some(cone) {
    @go_round(cone, goal.at)

    // Otherwise cones could shove a scooter round its waypoint faster than it can steer.
    if not is_sliding { @turn_toward(goal.at - @pose.at, pi) }
  }

  @roll(goal.brake)
}

// If a skid's start is blocked, it starts later. Otherwise it would brake all the way there.
fn Scooter.skip_blocked_waypoints(edit self, cones: Cones) {
  while @route.last() is some(next) and cone_over(next.at, cones) is not none {
    is_rolling = @route.pop()?.brake == 0
    if is_rolling and not @route.is_empty() { @route[@route.size - 1].brake = 0 }
  }
}

// Keeps to a place beside a friend or at a table, and only brakes once it's there.
pub fn Scooter.keep_to(edit self, place: Pose, brake: Brake, cones: Cones) -> List<Mark> {
  claim every mark in result { axle.has_left(mark, old @axle, @axle) }
  claim axle.has_rolled(old @axle, @axle) and axle.has_every_skid(result, old @axle, @axle)

  @last_pose = @pose

  // If a cone has the place, there's no way round to it, so the scooter hangs back.
  if cone_over(place.at, cones) is not none { return @roll(0) }

  gap = place.at - @pose.at
  is_there = gap.length() < sliding_distance
  @turn_toward(if is_there { place.facing } else { gap }, 0.5)
  @pose.at += if is_there { gap } else { gap.normalize_or_zero() }
  if cone_over(@pose.at, cones) is some(cone) { @go_round(cone, place.at) }
  @roll(if is_there { brake } else { 0 })
}

fn Scooter.turn_toward(edit self, wanted: Vec2, most: F32) {
  if wanted.length_squared() == 0 { return }
  angle = @pose.facing.cross(wanted).atan2(@pose.facing.dot(wanted))
  @pose.facing = @pose.facing.rotate(direction(clamp(angle, -most, most))).normalize_or_zero()
}

// Passes through as many waypoints as the stride reaches, but stops where the braking changes.
fn Scooter.slide(edit self, stride: F32, brake: Brake) {
  var left = stride
  while @route.last() is some(next) and next.brake == brake {
    gap = next.at - @pose.at
    if gap.length() > left {
      @pose.at += gap.normalize_or_zero() * left
      return
    }

    (@pose.at, left) = (next.at, left - gap.length())
    _ = @route.pop()
  }
}

// A stride that would hit a cone ends beside it instead, but still nearer to the goal. So a cone
// never pushes anyone back, even if it's dropped in front of them again and again.
fn Scooter.go_round(edit self, cone: Vec2, goal: Vec2) {
  onward = (goal - cone).normalize() else @pose.facing
  beyond = max((goal - cone).length(), 0.001)

  // A slow rider gains their whole stride. A fast one would have to swerve too far for that.
  to_go = max((goal - @last_pose.at).length() - min(@stride(), 0.3), 0)

  // This is where the circle round the cone crosses the one round the goal.
  cosine = (beyond.powi(2) + cone_clearance.powi(2) - to_go.powi(2)) / (2 * beyond * cone_clearance)
  side: F32 = if onward.cross(@last_pose.at - cone) < 0 { -1 } else { 1 }
  @pose.at = cone + onward.rotate(direction(side * clamp(cosine, -1, 1).acos())) * cone_clearance
}

fn Scooter.roll(edit self, brake: Brake) -> List<Mark> {
  // Even someone who has had a cone dropped on them mustn't jump.
  middle = @axle.middle.toward(to_spot(@pose.at), axle.longest_step)
  if middle != to_spot(@pose.at) { @pose.at = to_metres(middle) }
  @axle.roll(middle, wheel_places(@hand, @pose), brake)
}

fn cone_over(at: Vec2, cones: Cones) -> Vec2? {
  cones.spots.first_where(spot => (to_metres(spot) - at).length() < cone_clearance).map(to_metres)
}

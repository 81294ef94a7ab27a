// Riders treat a cone as a roundabout, and skid round it, which leaves a swirl. They have the
// manners to keep off the brakes wherever their colour would look wrong, so dinner keeps its shape.
import shading { Vec2, direction, mix }
import ../dice { Dice }
import ../rules/cones { Cones }
import ../rules/wheel { Brake }
import ../still_life/study { cell_at }
import ../village { to_metres }
import ./easel { Easel }
import ./scooter { Scooter, Waypoint }
import ./strokes

// A swirl begins no farther than this from its cone.
pub const widest: F32 = 7.5

// Nobody tidies up a swirl for this many seconds.
const admired_for: F32 = 20

// Returns none unless the scooter is heading for a cone with a colour that suits the place.
pub fn swirl(
  scooter: Scooter,
  cones: Cones,
  edit easel: Easel,
  edit dice: Dice,
) -> List<Waypoint>? {
  (pose, pigment) = (scooter.pose, try scooter.pigment())
  cone = try cones.spots.first_where(spot => {
    gap = to_metres(spot) - pose.at
    gap.length() < widest and gap.dot(pose.facing) > 0
  })

  path = spiral(to_metres(cone), pose.at, edit dice)
  firmly: Brake = if scooter.hand == :demon { 35 } else { 75 }
  lanes = strokes.lanes(scooter.hand)
  route = path.map(at => {
    inward = (to_metres(cone) - at).normalize_or_zero()
    is_welcome = lanes.all(lane => {
      cell_at(at + inward * lane) is some(cell) and easel.tolerates(pigment, cell)
    })

    Waypoint { at, brake: if is_welcome and at != path[0] { firmly } else { 0 } }
  })

  skid = route.filter(next => next.brake > 0).map(next => next.at)
  if skid.size < 12 { return none }
  easel.reserve(skid, admired_for)
  route
}

// Winds inward and clockwise, and stops short if it comes to the kerb.
fn spiral(cone: Vec2, from: Vec2, edit dice: Dice) -> List<Vec2> {
  outward = (from - cone).normalize_or_zero()
  radius = dice.between(3.2, widest)
  var path = List<Vec2>()
  for k in 0..30 {
    at = cone
      + outward.rotate(direction(0.5 + F32(k) * 0.14)) * mix(radius, radius * 0.62, F32(k) / 30)
    if cell_at(at) is none { break }
    path.push(at)
  }

  path
}

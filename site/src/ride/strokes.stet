// The paths that come naturally to each hand.
import math { tau }
import shading { Vec2, clamp, direction, sin, vec2 }
import ../dice { Dice }
import ../still_life/sides { pea_radius }
import ../still_life/study { Study, cell_at }
import ./hand { Hand, abreast }
import ./scooter { cone_clearance }

// `shortest` is the fewest points of a path that make a stroke.
pub data Path { points: List<Vec2>, shortest: Int }

pub fn path_from(start: Vec2, hand: Hand, study: Study, edit dice: Dice) -> Path {
  match hand {
    :friend => Path { points: hatch(start, edit dice), shortest: 7 }
    :demon => Path { points: with_the_grain(start, 70, 0.06, study, edit dice), shortest: 12 }
    :cruiser => Path { points: with_the_grain(start, 30, 0.2, study, edit dice), shortest: 5 }
    :surveyor => Path { points: with_the_grain(start, 30, 0.35, study, edit dice), shortest: 4 }
    :dancer => Path { points: waltz(with_the_grain(start, 30, 0.2, study, edit dice)), shortest: 8 }
    :dabber | :slowest => Path {
      points: with_the_grain(start, 5, 0.3, study, edit dice),
      shortest: 2,
    }
    :parker => circle(start, study, edit dice)
  }
}

// A scooter has to go round cones, so a stroke is judged on the way that it would really take. One
// that meets a cone head on ends there.
pub fn Path.bend_round(edit self, cones: [Vec2]) {
  berth = cone_clearance + 0.01
  for cone in cones {
    // A path gets about half a metre farther from its start with each point, at most.
    start = @points.first() else return
    if (cone - start).length() > F32(@points.size) / 2 + berth { continue }

    for k in 0..@points.size {
      gap = @points[k] - cone
      if gap.length_squared() >= berth * berth { continue }
      @points[k] = cone + (gap.normalize() else vec2(1, 0)) * berth
      if k > 0 and (@points[k] - @points[k - 1]).length() > 1 {
        @points.truncate(k)
        break
      }
    }
  }
}

// The distances to the right of a path at which to judge it, about one to each 0.4 m of tyre.
pub fn lanes(hand: Hand) -> List<F32> {
  match hand {
    :friend => hand.wheel_offsets().flat_map(offset => [offset, offset + abreast])
    :demon => [-0.95, -0.48, 0, 0.48, 0.95]
    :cruiser => [-0.36, 0, 0.36]
    :surveyor => [0]
    else => [hand.tyre_width * -0.28, hand.tyre_width * 0.28]
  }
}

// Follows the form in steps of half a metre, turning by at most `bend` radians at each.
fn with_the_grain(start: Vec2, steps: Int, bend: F32, study: Study, edit dice: Dice) -> List<Vec2> {
  slant = if dice.chance(0.3) { dice.direction() } else { direction(dice.between(-0.12, 0.12)) }
  var points = List<Vec2>(), at = start, ahead = dice.direction()
  for k in 0..steps {
    points.push(at)
    grain = study.cells[cell_at(at) else break].grain.rotate(slant)
    wanted = if grain.dot(ahead) < 0 { -grain } else { grain }
    turn = ahead.perpendicular() * clamp(ahead.cross(wanted), -bend, bend)
    ahead = (if k == 0 { wanted } else { ahead + turn }).normalize() else ahead
    at += ahead * 0.5
  }

  points
}

fn hatch(start: Vec2, edit dice: Dice) -> List<Vec2> {
  slope: F32 = if dice.chance(0.6) { -0.7 } else { 0.55 }
  step = direction(slope + dice.between(-0.05, 0.05)) * dice.pick([F32(-0.5), 0.5])
  List.filled_by(40, k => start + step * F32(k))
}

fn waltz(points: [Vec2]) -> List<Vec2> {
  List.filled_by(points.size, k => {
    right = (points[k] - points[max(k - 1, 0)]).perpendicular()
    points[k] + right * sin(F32(k) * 0.9) * 0.9
  })
}

// Goes round the nearest pea, or some part of it. If there's none, it just goes round.
fn circle(start: Vec2, study: Study, edit dice: Dice) -> Path {
  widest = pea_radius - Hand.parker.tyre_width / 2
  (middle, radius) = if study.peas.first_where(pea => (pea - start).length() < pea_radius)
      is some(pea) {
    size = dice.between(0.3, widest)
    (pea + dice.within(widest - size), size)
  } else {
    (start, dice.between(0.6, 2))
  }

  first = dice.between(0, tau)
  Path {
    points: List.filled_by(15, k => middle + direction(first + F32(k) * tau / 14) * radius),
    shortest: 15,
  }
}

test "a stroke bends past a cone that it grazes, and stops at one that it meets head on" {
  var path = Path { points: List.filled_by(60, k => vec2(F32(k) / 2, 0)), shortest: 2 }
  path.bend_round([vec2(20.2, 0), vec2(5, 1.5)])
  expect (path.points[10] - vec2(5, -0.31)).length() < 0.001 and path.points[20] == vec2(10, 0)
  expect path.points.last() is some(end) and (end - vec2(18.39, 0)).length() < 0.001
}

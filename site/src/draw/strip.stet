// How one mark looks: a strip of paint with a tyre's tread in it.
import math { tau }
import shading { Rgba, Vec2, Vec3, abs, gray, noise, saturate, sin, vec3 }
import ../colors { from_hex }
import ../ride/hand { Hand }
import ../rules/wheel { Mark }
import ./band { Band, detail }
import ../village

// The braking at each end runs from 0 to 1.
pub type Strip {
  pub readonly rider: u32,
  band: Band,
  from_brake: F32,
  to_brake: F32,
  half_width: F32,
  hex: u32,
  tread: Vec3,
}

// A point of a strip. `across` runs from -1 to 1 over the tyre, `phase` is the angle of the tread's
// wave, and the colour's alpha is the braking.
pub data Contact { at: Vec2, across: F32, phase: F32, half_width: F32, color: Rgba, tread: Vec3 }

// A tread is a wave, with x radians to a metre of track, y to half the tyre's width, and a depth of
// z. So a demon's slicks leave long ribs, and a Sunday driver's tyre leaves chevrons.
table tread_of(hand: Hand) -> Vec3 {
  :demon                => vec3(0, 9, 0.6)
  :cruiser              => vec3(17, 6, 1)
  :dabber or :dancer    => vec3(24, 0, 0.8)
  :friend or :parker    => vec3(0, 5, 0.6)
  :surveyor or :slowest => vec3(0, 0, 0)
}

pub fn Strip.new(mark: Mark, rider: u32, hand: Hand) -> Strip {
  // Where a skid begins, there's no strip before this one to join.
  band = Band(mark.before, mark.from, mark.to, was_drawn: mark.from_brake > 0)
  Strip {
    rider,
    band,
    from_brake: F32(mark.from_brake) / 100,
    to_brake: F32(mark.to_brake) / 100,
    half_width: hand.tyre_width / 2,
    hex: mark.pigment.hex,
    tread: tread_of(hand),
  }
}

// The corners stand half a pixel beyond the tyre, which leaves room for a smooth edge.
pub fn Strip.corner(self, number: Int, pixel: F32) -> Contact {
  (end, brake) = if number < 2 { (@band.from, @from_brake) } else { (@band.to, @to_brake) }
  reach = (@half_width + pixel / 2) * (if number % 2 == 0 { -1 } else { 1 })

  // A whole number of waves fits each strip, so that the pattern carries on into the next.
  waves = ((end.at - @band.from.at).length() * @tread.x / tau).round()
  Contact {
    at: end.at + end.right * reach,
    across: reach / @half_width,
    phase: waves * tau,
    half_width: @half_width,
    color: from_hex(@hex).with_alpha(brake),
    tread: @tread,
  }
}

// Makes even the faintest smear of tar stand out from a dark background.
pub fn Contact.gilded(self) -> Contact {
  Contact { ..self, color: @color.rgb().mix(from_hex(0xffe27a), 0.35).with_alpha(0.9) }
}

// On average the opacity is the braking, as the easel assumes. A light skid shows the tread most.
pub fn Contact.paint(self, pixel: F32) -> Rgba {
  texture = @imprint(pixel) * 0.55 + (noise(@at * 7) - 0.5) * detail(pixel)
  opacity = saturate(@color.a + texture * min(@color.a, 1.1 - @color.a))
  @color.rgb().with_alpha(opacity * @cover(pixel))
}

// A tyre squeezes a ridge of paint out to each side.
pub fn Contact.relief(self, pixel: F32) -> Rgba {
  height = 0.4 + min(@across.powi(4), 1) * 0.3 + @imprint(pixel) * 0.22
  gray(height).with_alpha(saturate(@color.a * 2) * @cover(pixel))
}

fn Contact.cover(self, pixel: F32) -> F32 {
  saturate((1 - abs(@across)) * @half_width / pixel + 0.5)
}

// The tread's pattern, from -1 in a groove to 1 on a ridge.
fn Contact.imprint(self, pixel: F32) -> F32 {
  sin(@phase + abs(@across) * @tread.y) * @tread.z * detail(pixel)
}

test "a strip lies where its wheel rolled, and is as wide as the tyre" {
  var tyre = wheel.Wheel(village.to_spot(shading.vec2(30, -7)))
  _ = tyre.roll(tyre.at, 0)
  mark = tyre.roll(village.to_spot(shading.vec2(30, -5)), 50) else panic("no mark")
  corners = List.filled_by(4, k => Strip(mark, 0, :cruiser).corner(k, 0))
  expect corners.map(one => (one.at.x, one.at.y))
    == [(30.5, -7), (29.5, -7), (30.5, -5), (29.5, -5)]
  expect corners[3].color == from_hex(0xd0221f).with_alpha(0.5)
}

test "on a bend, a strip begins along the edge that the last one ended on, and is as solid" {
  var tyre = wheel.Wheel(village.to_spot(shading.vec2(30, -7)))
  _ = tyre.roll(tyre.at, 0)
  first = tyre.roll(village.to_spot(shading.vec2(30, -5)), 50) else panic("no mark")
  second = tyre.roll(village.to_spot(shading.vec2(31, -4)), 90) else panic("no mark")
  for side in 0..2 {
    end = Strip(first, 0, :cruiser).corner(2 + side, 0)
    start = Strip(second, 0, :cruiser).corner(side, 0)
    expect (start.at, start.color) == (end.at, end.color)
  }
}

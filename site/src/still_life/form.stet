// The simple solids that a still life is built from, and the window light that falls on them.
import math { tau }
import shading { Rgb, Vec2, Vec3, abs, direction, mix, noise, rgb, saturate, sqrt, vec2, vec3 }
import ../colors { from_hex }

// An oval's `squareness` is 2 for an ellipse, and more for a loaf. A turned form is like something
// off a lathe: `profile` gives its radius from one end to the other, and `bend` curves its axis.
type Silhouette = oval(squareness: F32, lumps: F32) | turned(profile: List<F32>, bend: F32)

pub type Form { pub readonly middle: Vec2, half: Vec2, axis: Vec2, silhouette: Silhouette }

// A point on a form. `uv` runs from -1 to 1 along it and across it, `grain` is the way that a
// stroke should go, and `behind` is the colour that the form covers.
pub data Point { at: Vec2, uv: Vec2, normal: Vec3, grain: Vec2, behind: Rgb }

const light = vec3(-0.55, -0.6, 0.58)
const glint = vec3(-0.31, -0.34, 0.888)

pub fn oval(
  middle: Vec2,
  across: F32,
  down: F32,
  angle: F32 = 0,
  squareness: F32 = 2,
  lumps: F32 = 0,
) -> Form {
  Form {
    middle,
    half: vec2(across, down),
    axis: direction(angle),
    silhouette: :oval(squareness, lumps),
  }
}

pub fn turned(from: Vec2, to: Vec2, radius: F32, take profile: List<F32>, bend: F32 = 0) -> Form {
  half = vec2((to - from).length() / 2, radius)
  Form {
    middle: from.mix(to, 0.5),
    half,
    axis: (to - from).normalize_or_zero(),
    silhouette: :turned(profile, bend),
  }
}

// How far the form may reach from its middle, across and down.
pub fn Form.reach(self) -> Vec2 {
  half = match @silhouette {
    :oval(_, lumps) => @half * (1 + lumps)
    :turned(_, bend) => vec2(@half.x, @half.y * 1.1 + abs(bend))
  }

  @axis.abs() * half.x + @axis.perpendicular().abs() * half.y
}

// Returns none if this place is outside the form.
pub fn Form.point_at(self, at: Vec2, behind: Rgb) -> Point? {
  local = (at - @middle).rotate(vec2(@axis.x, -@axis.y)) / @half
  (uv, tilt, grain) = match @silhouette {
    :oval(squareness, lumps) => {
      outward = local.normalize() else vec2(1, 0)
      is_flat_face = squareness > 2 and local.length() < 0.7
      way = if is_flat_face { vec2(1, -0.4) } else { outward.perpendicular() * @half }
      (local, local / @rim(outward, squareness, lumps), way)
    }
    :turned(profile, bend) => {
      if abs(local.x) > 1 { return none }
      across = (local.y - @sag(local.x, bend)) / max(radius_at(profile, local.x), 0.001)
      flare = (radius_at(profile, local.x + 0.05) - radius_at(profile, local.x - 0.05)) * 10
        * @half.y / @half.x
      lean = -flare / sqrt(1 + flare * flare) * sqrt(saturate(1 - across * across))
      (
        vec2(local.x, across),
        vec2(lean, across),
        vec2(1, flare * across - 2 * local.x * bend / @half.x),
      )
    }
  }

  if tilt.length_squared() > 1 { return none }
  normal = Vec3.of(tilt.rotate(@axis), sqrt(1 - tilt.length_squared()))
  Point { at, uv, normal, grain: grain.normalize_or_zero().rotate(@axis), behind }
}

// Closely spaced points all the way around the form's edge.
pub fn Form.outline(self) -> List<Vec2> {
  count = ((@half.x + @half.y) * 7).to_int_clamped(12, 600)
  List.filled_by(count + 1, k => @middle + (@edge(F32(k) / F32(count)) * @half).rotate(@axis))
}

fn Form.edge(self, share: F32) -> Vec2 {
  match @silhouette {
    :oval(squareness, lumps) =>
      direction(share * tau) * @rim(direction(share * tau), squareness, lumps)
    :turned(profile, bend) => {
      along = abs(share * 4 - 2) - 1
      side: F32 = if share < 0.5 { 1 } else { -1 }
      vec2(along, @sag(along, bend) + side * radius_at(profile, along))
    }
  }
}

fn Form.rim(self, outward: Vec2, squareness: F32, lumps: F32) -> F32 {
  lump = if lumps == 0 { 0 } else { (noise(outward * 2.2 + @middle) * 2 - 1) * lumps }
  if squareness == 2 { return 1 + lump }
  (1 + lump) / (abs(outward.x).pow(squareness) + abs(outward.y).pow(squareness)).pow(1 / squareness)
}

fn Form.sag(self, along: F32, bend: F32) -> F32 { (1 - along * along) * bend / @half.y }

// A Catmull-Rom curve through the profile.
fn radius_at(profile: [F32], along: F32) -> F32 {
  last = profile.size - 1
  position = saturate(along / 2 + 0.5) * F32(last)
  k = position.floor().to_int_clamped(0, last - 1)
  t = position - F32(k)
  (a, b, c, d) = (profile[max(k - 1, 0)], profile[k], profile[k + 1], profile[min(k + 2, last)])
  mix(b, c, t) + t * (1 - t) * mix(2 * b - a - c, 2 * c - b - d, t) / 2
}

// How a surface of this colour looks here. Its shadows are warm, as an old master's are.
pub fn Point.lit(self, color: Rgb, gloss: F32 = 0) -> Rgb {
  exposure = saturate(@normal.dot(light) * 0.72 + 0.33)
  facing = saturate(@normal.dot(glint))
  shaded = color * rgb(0.3, 0.21, 0.16).mix(rgb(1.1, 1.07, 1.02), exposure)
  shaded.mix(rgb(1, 0.97, 0.9), saturate((facing.powi(90) * 1.2 + facing.powi(10) * 0.08) * gloss))
}

// The same point on a bumpy surface, with `frequency` bumps to the metre.
pub fn Point.bumpy(self, depth: F32, frequency: F32) -> Point {
  slope = vec2(noise(@at * frequency), noise(@at * frequency + 40)) - 0.5
  Point { ..self, normal: (@normal + Vec3.of(slope * depth, 0)).normalize_or_zero() }
}

// A mixture of two colours in blotches, with `frequency` of them to the metre.
pub fn Point.mottled(self, first: u32, second: u32, frequency: F32) -> Rgb {
  from_hex(first).mix(from_hex(second), saturate(noise(@at * frequency + 17) * 2 - 0.5))
}

test "an outline runs along the edge of its form" {
  form = each(
    oval(vec2(9, 9), 8, 3, angle: 1, squareness: 3, lumps: 0.1),
    turned(vec2(0, 0), vec2(9, 9), 3, [0.5, 1, 0.5]),
  )
  for edge in form.outline() {
    expect form.point_at(form.middle.mix(edge, 0.95), rgb(0, 0, 0)) is not none
    expect form.point_at(form.middle.mix(edge, 1.05), rgb(0, 0, 0)) is none
  }
}

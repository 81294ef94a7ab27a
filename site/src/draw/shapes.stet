// Everything that stands on the ground is put together from rounded boxes, like paper cut-outs, so
// one shader draws it all and it stays sharp at any zoom.
import gpu
import graphics { RenderPass }
import shading { Quad, Rgb, Rgba, Vec2, abs, cos, floor, fract, noise, saturate, smoothstep, vec2 }
import ../colors
import ../village { Pose }
import ./daylight

// A `lamp` and its `glow` give their own light, and the other finishes take the daylight.
pub type Finish =
  | flat
  | domed
  | glossy
  | rough
  | leafy
  | petals
  | tiled
  | gingham
  | ring
  | soft
  | lamp
  | glow

// `hex` is a colour as CSS writes it, and `corner` is the corners' radius.
pub data Shape { pose: Pose, half: Vec2, corner: F32, hex: u32, opacity: F32, finish: Finish }

// The afternoon sun casts shadows this way.
pub const shadow_direction = vec2(0.8, 0.6)

// A Pen collects shapes. Its x runs ahead of `pose`, and its y to the right.
pub data Pen { shapes: List<Shape> = [], pose: Pose = Pose { at: vec2(0, 0), facing: vec2(1, 0) } }

pub fn Pen.move_to(edit self, at: Vec2) { @pose = Pose { at, facing: vec2(1, 0) } }

pub fn Pen.box(
  edit self,
  x: F32,
  y: F32,
  length: F32,
  width: F32,
  hex: u32,
  finish: Finish = :flat,
  corner: F32 = 0.05,
  opacity: F32 = 1,
) {
  pose = Pose { ..@pose, at: @pose.place(x, y) }
  @shapes.push(Shape { pose, half: vec2(length, width) / 2, corner, hex, opacity, finish })
}

pub fn Pen.disc(
  edit self,
  x: F32,
  y: F32,
  radius: F32,
  hex: u32,
  finish: Finish = :domed,
  opacity: F32 = 1,
) {
  @box(x, y, radius * 2, radius * 2, hex, finish, radius, opacity)
}

pub fn Pen.line(edit self, from: Vec2, to: Vec2, width: F32, hex: u32, finish: Finish = :flat) {
  middle = from.mix(to, 0.5)
  facing = ((to - from).normalize() else vec2(1, 0)).rotate(@pose.facing)
  pose = Pose { at: @pose.place(middle.x, middle.y), facing }
  half = vec2((to - from).length() + width, width) / 2
  @shapes.push(Shape { pose, half, corner: width / 2, hex, opacity: 1, finish })
}

// Slips a shadow under the last shape, as if that stood this high.
pub fn Pen.raise(edit self, height: F32) {
  shape = @shapes.pop() else panic("there's no shape to raise")
  blur = 0.15 + height * 0.3
  pose = Pose { ..shape.pose, at: shape.pose.at + shadow_direction * height }
  @shapes.push(Shape {
    pose,
    half: shape.half + blur,
    corner: shape.corner + blur,
    hex: 0x0a0c14,
    opacity: 0.7,
    finish: :soft,
  })

  @shapes.push(shape)
}

// `pixel` is the size of one in metres.
pub fn draw(edit pass: RenderPass, shapes: gpu.Buffer<Shape>, sky: Rgb, pixel: F32) {
  pass.draw_quads(
    shapes,
    :premultiplied,
    shape => shape.quad(pixel),
    (fragment, shape) => shape.color_at(fragment.position_2d(), sky, pixel),
  )
}

fn Shape.quad(self, pixel: F32) -> Quad {
  Quad {
    center: @pose.at,
    across: @pose.facing * (@half.x + pixel),
    down: @pose.facing.perpendicular() * (@half.y + pixel),
  }
}

fn Shape.color_at(self, at: Vec2, sky: Rgb, pixel: F32) -> Rgba {
  depth = @depth_at(at)
  color = colors.to_light(colors.from_hex(@hex) * @shade_at(at, depth))
  if @finish == :glow {
    return (color * (saturate(depth / @corner).powi(3) * @opacity)).with_alpha(0)
  }

  cover = if @finish == :soft {
    smoothstep(0, @corner, depth)
  } else {
    saturate(depth / pixel + 0.5)
  }

  lit = if @finish == :lamp {
    color
  } else {
    (color + @glint_at(at)) * daylight.falling_on(at, sky)
  }

  lit.opaque() * (cover * @opacity)
}

fn Shape.local(self, at: Vec2) -> Vec2 {
  (at - @pose.at).rotate(vec2(@pose.facing.x, -@pose.facing.y))
}

// How far inside the shape's edge this place is.
fn Shape.depth_at(self, at: Vec2) -> F32 {
  local = @local(at)
  beyond = local.abs() - @half + @corner
  depth = @corner - beyond.max(Vec2.zero()).length() - min(max(beyond.x, beyond.y), 0)
  match @finish {
    :leafy => depth - noise(at * 1.3) * min(@corner * 0.3, 0.7) - noise(at * 4) * 0.3
    :petals =>
      depth - (1 - abs(cos(local.y.atan2(local.x) * 2.5 + @pose.at.x * 9))) * @corner * 0.35
    :ring => min(depth, 0.28 - depth)
    else => depth
  }
}

// How much lighter or darker the finish makes this place.
fn Shape.shade_at(self, at: Vec2, depth: F32) -> F32 {
  local = @local(at)
  sunward =
    -(at - @pose.at).normalize_or_zero().dot(shadow_direction) * saturate(1 - depth / @corner)
  match @finish {
    :domed | :glossy => 0.97 + sunward * 0.2
    :rough => 0.86 + noise(at * 0.7) * 0.14 + noise(at * 6) * 0.12
    :leafy => 0.74 + noise(at * 1.3) * 0.25 + noise(at * 4) * 0.25 + sunward * 0.22
    :petals => 0.62 + smoothstep(0.1, 0.4, local.length() / @corner) * 0.38 + sunward * 0.1
    :tiled =>
      0.85 + fract(local.x * 1.4) * 0.13 + noise((local * vec2(1.4, 2)).map(floor) * 7.3) * 0.12
    :gingham => 1 - (floor(fract(local.x * 1.3) * 2) + floor(fract(local.y * 1.3) * 2)) * 0.11
    else => 1
  }
}

fn Shape.glint_at(self, at: Vec2) -> F32 {
  if @finish != :glossy { return 0 }
  smoothstep(0.45, 0.1, ((at - @pose.at) / @corner + shadow_direction * 0.45).length()) * 0.4
}

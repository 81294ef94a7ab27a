// The ruts in the beds, with flattened flowers along each side. Like the paint, they're drawn
// afresh on every frame from the wheels' strides and nothing else.
import graphics { Output, RenderPass }
import shading { Camera2d, Rgb, Rgba, Vec2, abs, noise, saturate, sin }
import ../colors { from_hex }
import ../ride/afternoon { Afternoon }
import ../rules/wheel { Rut }
import ../village
import ./band { Band }
import ./batches { Batches, layering }
import ./daylight
import ./shapes

const earth = from_hex(0x24170d)

// Whatever grows within this many metres of a tyre is flattened too.
const flattened: F32 = 0.22

// One rut as the GPU has it. `middle` and `half` are the bed's, and nothing is drawn outside that.
data RutStrip { band: Band, half_width: F32, hex: u32, middle: Vec2, half: Vec2 }

// A point of a rut. `across` is in metres from its middle, `inside` is how far the point is from
// the bed's middle as a share of the way to its edges, and `right` points across the rut.
data Point { at: Vec2, across: F32, right: Vec2, half_width: F32, color: Rgb, inside: Vec2 }

pub type Ruts { strips: Batches<RutStrip> }

pub fn Ruts.new() -> Ruts { Ruts { strips: Batches() } }

pub fn Ruts.catch_up(edit self, afternoon: Afternoon) {
  @strips.catch_up(afternoon.ruts, one => {
    RutStrip(one.rut, afternoon.residents[one.rider].hand.tyre_width)
  })
}

pub fn Ruts.draw(self, edit pass: RenderPass, area: Camera2d, sky: Rgb, pixel: F32) {
  for batch in @strips.buffers {
    pass.draw_indexed(
      @strips.corners,
      1,
      layering,
      (corner, _) => {
        point = (try batch.items().get(corner / 4)).corner(corner % 4)
        (area.project(point.at), point)
      },
      (_, point, _) => Output { color: point.color_in(sky, pixel) },
    )
  }
}

fn RutStrip.new(rut: Rut, tyre_width: F32) -> RutStrip {
  RutStrip {
    // Unlike paint, a rut needs no braking, so it always joins on to the last.
    band: Band(rut.before, rut.from, rut.to, was_drawn: true),
    half_width: tyre_width / 2,
    hex: rut.bed.hex,
    middle: village.middle_of(rut.bed.bed()),
    half: village.size_of(rut.bed.bed()) / 2,
  }
}

fn RutStrip.corner(self, number: Int) -> Point {
  end = if number < 2 { @band.from } else { @band.to }
  across = (@half_width + flattened) * (if number % 2 == 0 { -1 } else { 1 })
  at = end.at + end.right * across
  Point {
    at,
    across,
    right: end.right,
    half_width: @half_width,
    color: from_hex(@hex),
    inside: (at - @middle) / @half,
  }
}

// Both the trough and its banks are made from the bed's own colour, so no number of ruts hides it.
fn Point.color_in(self, sky: Rgb, pixel: F32) -> Rgba {
  if max(abs(@inside.x), abs(@inside.y)) > 1 { return shading.transparent }
  detail = band.detail(pixel)
  petals = (noise(@at * 5) - 0.5) * (0.4 + detail * 0.6)
  sunward = @right.dot(shapes.shadow_direction) * @across / (@half_width + flattened)
  bank = @color * (0.95 + petals * 0.5 - sunward * 0.14) + 0.05
  trough = @color.mix(earth, 0.72 + petals * 0.4) * (1 + sin(@across * 26) * 0.2 * detail)

  in_trough = saturate((@half_width * 0.8 - abs(@across)) / pixel + 0.5)
  ragged_edge = @half_width + flattened * (0.6 + petals * 0.8)
  cover = saturate((ragged_edge - abs(@across)) / pixel + 0.5)
  lit = colors.to_light(bank.mix(trough, in_trough)) * daylight.falling_on(@at, sky)
  lit.with_alpha(cover * 0.9)
}

test "a rut lies where its wheel rolled, and a little to each side" {
  was = wheel.Wheel(village.to_spot(shading.vec2(30, -8)))
  var tyre = copy was
  _ = tyre.roll(village.to_spot(shading.vec2(30, -7)), 0)
  rut = tyre.rut_since(was) else panic("no rut")
  for k, (x, y) in [(F32(30.72), F32(-8)), (29.28, -8), (30.72, -7), (29.28, -7)] {
    expect (RutStrip(rut, 1).corner(k).at - shading.vec2(x, y)).length() < 0.001
  }
}

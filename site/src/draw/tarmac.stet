// The ground: lawns, the lane, and the car park inside its gilded kerb.
import shading { Camera2d, Rgb, Vec2, abs, modulo, noise, saturate, sin, smoothstep, vec2 }
import ../colors { from_hex }
import ../village { lane_width, park_middle, park_size }

const kerb_width: F32 = 1.9

// The car park, out to the edge of its kerb.
pub const framed = Camera2d {
  top_left: vec2(-kerb_width, -kerb_width),
  size: park_size + kerb_width * 2,
}

// `pixel` is the size of one in metres.
pub fn color_at(at: Vec2, pixel: F32) -> Rgb {
  beyond = (at - park_middle).abs() - park_size / 2
  outside = max(beyond.x, beyond.y)
  if outside > lane_width { return lawn(at) }

  grit = noise(at * 7) * 0.12 + noise(at * 0.12) * 0.14 + 0.87
  park = from_hex(village.tarmac_hex).mix(from_hex(0xcfc9ba), bay_lines(at, pixel) * 0.24) * grit
  park
    .mix(kerb(at, beyond), saturate(outside / pixel + 0.5))
    .mix(from_hex(0x756c62) * grit, saturate((outside - kerb_width) / pixel + 0.5))
}

fn lawn(at: Vec2) -> Rgb {
  stripe = smoothstep(-0.2, 0.2, sin((at.x + at.y) * 0.7))
  from_hex(0x5b7c3e) * (0.84 + stripe * 0.06 + noise(at * 0.15) * 0.12 + noise(at * 5) * 0.08)
}

// There are five double rows of parking bays, and nobody has ever parked in one.
fn bay_lines(at: Vec2, pixel: F32) -> F32 {
  from_spine = abs(modulo(at.y, 18) - 9)
  if from_spine > 5.5 or abs(at.x - park_middle.x) > 64.1 { return 0 }
  from_line = min(from_spine, abs(modulo(at.x + 2, 4) - 2))
  saturate((0.09 - from_line) / pixel + 0.5) * (0.5 + noise(at * 1.5) * 0.5)
}

// The kerb is moulded and mitred like a picture frame, with a row of beads.
fn kerb(at: Vec2, beyond: Vec2) -> Rgb {
  across = max(beyond.x, beyond.y) / kerb_width
  along = if beyond.x > beyond.y { at.y } else { at.x }
  beads = sin(along * 7) * smoothstep(0.16, 0.04, abs(across - 0.2))
  moulding = sin(across * 12 - 0.8) * 0.17 + beads * 0.16
  from_hex(0xc79a42) * (0.78 + moulding + noise(at * 2) * 0.16)
}

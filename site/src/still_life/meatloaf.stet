// A glazed meatloaf, with two slices cut.
import shading { Rgb, Vec2, Vec3, noise, smoothstep, vec2 }
import ../colors { from_hex }
import ../dice { Dice }
import ./form { Point, oval }
import ./sides { add_gravy }
import ./study { Study }

pub fn serve(edit study: Study, edit dice: Dice) {
  study.shade(vec2(66, 58), 24, 10)
  add_gravy(edit study, oval(vec2(57, 65.5) + dice.within(1), 25, 9.5, lumps: 0.2))

  // The loaf is a stack of thin sections, from its far end to the cut.
  for section in 0..=40 {
    middle = vec2(69, 40).mix(vec2(49, 48), F32(section) / 40)
    size = 0.8 + smoothstep(-4, 8, F32(section)) * 0.2
    study.lay(
      oval(middle, 13 * size, 11 * size, squareness: 3.2),
      :food,
      crust,
      is_outlined: section % 5 == 0,
    )
  }

  add_slice(edit study, vec2(48.5, 48.3), 11, 0)
  study.shade(vec2(48, 58), 17, 11, depth: 0.7)
  add_slice(edit study, vec2(43, 58), 8.4, dice.between(-0.3, -0.15))
  study.shade(vec2(57, 65), 15, 7.5, depth: 0.5)
  add_slice(edit study, vec2(57, 63), 6.2, dice.between(-0.1, 0.1))
  add_gravy(edit study, oval(vec2(63, 66), 8, 3.8, angle: 0.5, lumps: 0.2))
  for k in 0..8 {
    study.add_glint(
      vec2(45, 36).mix(vec2(72, 34), F32(k) / 7) + dice.within(1.2),
      dice.between(1.5, 4),
      -0.38,
    )
  }

  sides.add_parsley(edit study, edit dice, vec2(63, 31))
}

// The ketchup glaze covers the top, and drips down the side.
fn crust(point: Point) -> Rgb {
  outward = point.uv * point.uv.abs()
  surface = Point { ..point, normal: Vec3.of(outward * vec2(0.5, 0.8) - vec2(0.15, 0), 0.9) }
  if point.uv.y < noise(vec2(point.at.x * 0.5, 3)) * 1.1 - 0.75 {
    surface.bumpy(0.7, 0.45).lit(point.mottled(0xc22a18, 0x941c12, 0.25), gloss: 1)
  } else {
    surface.bumpy(0.9, 0.8).lit(point.mottled(0x86451e, 0x552810, 0.6))
  }
}

fn add_slice(edit study: Study, at: Vec2, height: F32, tilt: F32) {
  edge = oval(at + vec2(0.6, 11.6 - height) * 0.45, 12.6, height, angle: tilt, squareness: 3.2)
  study.lay(edge, :food, point => point.mottled(0x4d2510, 0x2f170b, 0.7), is_outlined: false)
  study.lay(oval(at, 12.6, height, angle: tilt, squareness: 3.2, lumps: 0.04), :food, point => {
    onion = smoothstep(0.74, 0.82, noise(point.at * 0.85 + 5))
    herb = smoothstep(0.82, 0.88, noise(point.at * 0.9 + 60))
    meat = point.mottled(0xc48e66, 0x96603f, 0.7)
      .mix(from_hex(0xe5c48c), onion)
      .mix(from_hex(0x4c5c22), herb)
    rind = from_hex(if point.uv.y < -0.55 { 0xb02316 } else { 0x40200e })
    meat.mix(rind, smoothstep(0.6, 0.52, point.normal.z)) * (1 - point.uv.x * 0.14)
  })
}

// A whole rainbow trout, in butter, with slices of lemon.
import shading { Rgb, Vec2, abs, noise, sin, smoothstep, vec2 }
import ../colors { from_hex }
import ../dice { Dice }
import ./form { Point, oval, turned }
import ./sides
import ./study { Study }

pub fn serve(edit study: Study, edit dice: Dice) {
  study.lay(
    oval(vec2(54, 63), 24, 9, lumps: 0.2),
    :sauce,
    point => point.lit(from_hex(0xe9bd52), gloss: 1),
  )
  study.shade(vec2(54, 58), 29, 8)
  add_fin(edit study, vec2(77, 40), vec2(84, 24), 3.8)
  add_fin(edit study, vec2(77, 39), vec2(94, 34.5), 3.6)
  add_fin(edit study, vec2(46, 46), vec2(60, 35.5), 4.4)
  add_fin(edit study, vec2(64, 52), vec2(76, 55), 2.8)
  study.lay(
    turned(vec2(21, 58), vec2(81, 37), 9.6, [0.12, 0.68, 0.92, 1, 0.95, 0.76, 0.5, 0.3], bend: 4),
    :food,
    skin,
  )
  add_fin(edit study, vec2(37, 60), vec2(48, 65), 2.3)
  add_face(edit study)
  for k in 0..5 {
    study.add_glint(
      vec2(37, 51.5).mix(vec2(68, 43), F32(k) / 4) + dice.within(0.8),
      dice.between(2, 4.5),
      -0.3,
    )
  }

  sides.add_lemon_slice(edit study, vec2(68, 63) + dice.within(1), -0.3)
  sides.add_lemon_slice(edit study, vec2(58, 67) + dice.within(1), 0.1)
  sides.add_parsley(edit study, edit dice, vec2(45, 69))
}

fn add_fin(edit study: Study, root: Vec2, tip: Vec2, width: F32) {
  study.lay(turned(root, tip, width, [0.5, 0.95, 1, 0.6, 0.05]), :food, point => {
    from_hex(0xe0b890).mix(from_hex(0x9a6a48), 0.5 + sin(point.uv.y * 9) * 0.5)
  })
}

// The back is olive and speckled, the flank is pink, and the belly is silver.
fn skin(point: Point) -> Rgb {
  (along, down) = (point.uv.x, point.uv.y)
  gill = along + 0.52 + down * down * 0.1
  speckle = smoothstep(0.68, 0.76, noise(point.at * 0.75)) * smoothstep(0.4, 0.1, down)
    * smoothstep(0, 0.05, gill)
  scales = from_hex(0x3f6f7c)
    .mix(from_hex(0xf6f2e4), smoothstep(-0.6, 0.5, down))
    .mix(from_hex(0xe8867e), smoothstep(0.3, 0.08, abs(down)) * 0.85)
    .mix(from_hex(0x221d14), max(speckle, smoothstep(0.022, 0.01, abs(gill))) * 0.85)
  point.lit(scales, gloss: 0.6).mix(scales, 0.35)
}

fn add_face(edit study: Study) {
  eye = vec2(28, 55.4)
  study.lay(
    turned(vec2(21, 58.3), vec2(28.5, 60), 0.55, [1, 1, 0.6]),
    :food,
    _ => from_hex(0x2b1a10),
  )
  study.lay(oval(eye, 2.2, 2.2), :food, _ => from_hex(0xf7ecc0))
  sides.add_berry(edit study, eye, 0x100c0a)
}

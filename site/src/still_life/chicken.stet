// A roast chicken, with paper frills on its drumsticks.
import shading { Rgb, Vec2, sin, vec2 }
import ../colors { from_hex }
import ../dice { Dice }
import ./form { Point, oval, turned }
import ./sides
import ./study { Study }

pub fn serve(edit study: Study, edit dice: Dice) {
  sides.add_gravy(edit study, oval(vec2(56, 65) + dice.within(1), 25, 9, lumps: 0.2))
  study.shade(vec2(59, 60), 27, 9)
  add_drumstick(edit study, vec2(54, 45), vec2(72, 27))
  study.lay(
    turned(vec2(27, 53), vec2(74, 49), 16, [0.1, 0.76, 0.98, 1, 0.9, 0.68, 0.2]),
    :food,
    skin,
  )
  study.shade(vec2(60, 57), 15, 11, depth: 0.75)
  add_drumstick(edit study, vec2(48, 61), vec2(78, 39))
  study.shade(vec2(39, 60), 10, 6, depth: 0.75)
  study.lay(turned(vec2(30, 54), vec2(46, 63), 4, [0.2, 0.95, 1, 0.7, 0.15], bend: 2), :food, skin)
  for at in [
    vec2(37, 43), vec2(42, 39.5), vec2(48, 38.5), vec2(55, 50.5), vec2(60, 47.5), vec2(34, 55),
  ] {
    study.add_glint(at + dice.within(0.6), dice.between(2, 4), -0.5)
  }

  sides.add_parsley(edit study, edit dice, vec2(35, 66))
  sides.add_parsley(edit study, edit dice, vec2(68, 64))
}

fn skin(point: Point) -> Rgb {
  point.bumpy(0.3, 0.7).lit(point.mottled(0xdf9a3e, 0xb85f24, 0.16), gloss: 0.5)
}

fn add_drumstick(edit study: Study, thigh: Vec2, ankle: Vec2) {
  study.lay(turned(thigh, ankle, 8, [0.15, 0.85, 1, 0.88, 0.52, 0.26, 0.2]), :food, skin)
  outward = (ankle - thigh).normalize_or_zero()
  study.lay(
    turned(ankle - outward, ankle + outward * 6.5, 3.8, [0.5, 0.5, 0.9, 1, 0.5]),
    :food,
    point => { from_hex(0xfbf6e9) * (0.86 + sin(point.uv.y * 9) * 0.14) },
  )
}

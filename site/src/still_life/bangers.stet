// A heap of sausages in gravy, with a grilled tomato.
import shading { Vec2, abs, sin, smoothstep, vec2 }
import ../colors { from_hex }
import ../dice { Dice }
import ./form { oval, turned }
import ./sides
import ./study { Study }

pub fn serve(edit study: Study, edit dice: Dice) {
  sides.add_gravy(edit study, oval(vec2(62, 65) + dice.within(1), 20, 8.5, lumps: 0.2))
  for start in [vec2(31, 50), vec2(36, 56.5), vec2(43, 63)] {
    add_sausage(edit study, start, start + vec2(41, dice.between(-10, -7)))
  }

  add_tomato(edit study, vec2(35, 63))
  sides.add_parsley(edit study, edit dice, vec2(48, 69))
}

fn add_sausage(edit study: Study, from: Vec2, to: Vec2) {
  shadow = turned(from + 1.6, to + 1.6, 5.6, [0.2, 0.95, 1, 1, 1, 1, 1, 0.95, 0.2], bend: -3)
  study.lay(shadow, :food, point => point.behind * 0.3, is_outlined: false)
  study.lay(
    turned(from, to, 5, [0.2, 0.88, 1, 1, 1, 1, 1, 1, 1, 1, 1, 0.88, 0.2], bend: -3.5),
    :food,
    point => {
      griddled = smoothstep(0.6, 0.85, sin(point.uv.x * 17 + point.uv.y * 1.5) * point.normal.z)
      point.lit(
        point.mottled(0xcd7a3c, 0xa84a24, 0.2).mix(from_hex(0x40200e), griddled * 0.8),
        gloss: 0.5,
      )
    },
  )
  study.add_glint(from.mix(to, 0.24) - vec2(1, 4.8), 5, -0.42)
  study.add_glint(from.mix(to, 0.56) - vec2(1, 5.8), 3.4, -0.22)
}

fn add_tomato(edit study: Study, at: Vec2) {
  study.shade(at + vec2(2, 3.5), 9, 4.6)
  study.lay(oval(at + vec2(0, 1), 6.6, 5.4), :food, point => point.lit(from_hex(0xd0221f)))
  study.lay(oval(at - vec2(0, 0.6), 6.4, 4), :food, point => {
    has_seeds =
      0.25 < point.uv.length() < 0.75 and abs(sin(point.uv.y.atan2(point.uv.x) * 2.5)) > 0.45
    from_hex(if has_seeds { 0xeba030 } else { 0xdc3524 })
  })
}

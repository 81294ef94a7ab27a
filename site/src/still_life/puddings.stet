// The puddings. Each stands on `base`, and returns the place for its cherry.
import shading { Vec2, abs, noise, sin, smoothstep, vec2 }
import ../colors { from_hex }
import ./drinks { glass }
import ./form { oval, turned }
import ./study { Study }

pub const cherry_radius: F32 = 3.2

pub fn add_sundae(edit study: Study, base: Vec2) -> Vec2 {
  study.lay(oval(base, 7, 2.2), :crockery, point => glass(point, point.behind))
  study.lay(
    turned(base, base - vec2(0, 9), 2, [1, 0.45, 0.9, 0.45, 1]),
    :crockery,
    point => glass(point, point.behind),
  )
  for (x, y, hex) in [(-5, -23, 0xf0a5a0), (5, -23, 0xc9a05c), (0, -29, 0xf9eecb)] {
    scoop = oval(base + vec2(F32(x), F32(y)), 6.6, 5.8, lumps: 0.08)
    study.lay(scoop, :food, point => point.bumpy(0.4, 0.6).lit(from_hex(u32(hex)), gloss: 0.2))
  }

  study.lay(
    turned(base - vec2(0, 8), base - vec2(0, 20), 12, [0.15, 0.6, 0.82, 0.9, 1]),
    :crockery,
    point => {
      ripple = smoothstep(-0.3, 0.3, sin(point.uv.x * 5 + point.uv.y * 2.5))
      flutes = 0.9 + sin(point.uv.y * 13) * 0.1
      glass(point, point.lit(from_hex(0xf5e2b8).mix(from_hex(0xc42634), ripple)) * flutes * 1.15)
    },
  )
  base - vec2(0, 36.5)
}

// The cherry is left without its shine, which is the slowest rider's job.
pub fn add_cherry(edit study: Study, at: Vec2) {
  study.cherry = at
  study.shade(at + vec2(1.2, 2.8), 4, 1.8, depth: 0.5)
  stalk = turned(at - vec2(0, 2), at + vec2(3.4, -8), 0.42, [1, 0.8, 1], bend: -0.9)
  study.lay(stalk, :food, _ => from_hex(0x8fa03c), is_outlined: false)
  study.lay(
    oval(at, cherry_radius, cherry_radius * 0.94),
    :food,
    point => point.lit(from_hex(0xcc1820)),
  )
}

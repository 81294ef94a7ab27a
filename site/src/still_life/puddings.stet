// The puddings. Each stands on `base`, and returns the place for its cherry.
import shading { Vec2, sin, smoothstep, vec2 }
import ../colors { from_hex }
import ./drinks { glass }
import ./form { oval, turned }
import ./setting { pewter }
import ./study { Study }

pub const cherry_radius: F32 = 3.2

pub fn add_sundae(edit study: Study, base: Vec2) -> Vec2 {
  study.lay(oval(base, 7, 2.2), :crockery, point => glass(point, point.behind))
  study.lay(
    turned(base, base - vec2(0, 9), 2, [1, 0.45, 0.9, 0.45, 1]),
    :crockery,
    point => glass(point, point.behind),
  )
  for (x, y, hex) in [(-5, -23, 0xf0a5a0), (5, -23, 0xc9a05c), (0, -29, 0xf9eecb)] {
    scoop = oval(base + vec2(F32(x), F32(y)), 6.6, 5.8, lumps: 0.08)
    study.lay(scoop, :food, point => point.bumpy(0.4, 0.6).lit(from_hex(u32(hex)), gloss: 0.2))
  }

  study.lay(
    turned(base - vec2(0, 8), base - vec2(0, 20), 12, [0.15, 0.6, 0.82, 0.9, 1]),
    :crockery,
    point => {
      ripple = smoothstep(-0.3, 0.3, sin(point.uv.x * 5 + point.uv.y * 2.5))
      flutes = 0.9 + sin(point.uv.y * 13) * 0.1
      glass(point, point.lit(from_hex(0xf5e2b8).mix(from_hex(0xc42634), ripple)) * flutes * 1.15)
    },
  )
  base - vec2(0, 36.5)
}

fn add_cake_stand(edit study: Study, base: Vec2) {
  study.lay(
    turned(base + vec2(0, 1), base - vec2(0, 11), 7, [1, 0.35, 0.2, 0.34, 0.25]),
    :crockery,
    pewter,
  )
  study.lay(
    oval(base - vec2(0, 12), 15, 4),
    :crockery,
    point => from_hex(0xf1ead6) * (0.82 - point.uv.x * 0.2),
  )
}

pub fn add_jelly(edit study: Study, base: Vec2) -> Vec2 {
  add_cake_stand(edit study, base)
  for tier, hex in [u32(0x7db52e), 0xf0c22a, 0xee7f1c] {
    (middle, radius) = (base - vec2(0, 15.4 + F32(tier) * 6.4), 11.8 - F32(tier) * 2.7)
    study.lay(oval(middle, radius, 4.6, squareness: 3), :food, point => {
      from_hex(hex) * (0.8 + sin(point.uv.x * 13) * 0.17 - point.uv.x * 0.16)
    })

    study.add_glint(middle - vec2(radius * 0.4, 0), 3.6, -1.45)
  }

  study.lay(
    oval(base - vec2(0, 33), 4.4, 2.4, lumps: 0.2),
    :food,
    point => point.lit(from_hex(0xfdf6e2)),
  )
  base - vec2(0, 37)
}

pub fn add_fairy_cake(edit study: Study, base: Vec2) -> Vec2 {
  add_cake_stand(edit study, base)
  study.lay(turned(base - vec2(0, 11), base - vec2(0, 22), 10.5, [0.7, 0.85, 1]), :food, point => {
    point.lit(
      from_hex(0xf3ecd8).mix(from_hex(0x3c62b0), smoothstep(-0.3, 0.3, sin(point.uv.y * 15)))
    )
  })

  for tier in 0..3 {
    icing = oval(
      base - vec2(0, 23.5 + F32(tier) * 4),
      12 - F32(tier) * 3.2,
      3.9,
      angle: -0.08,
      lumps: 0.06,
    )
    study.lay(icing, :food, point => point.lit(from_hex(0xf7b5ac), gloss: 0.6))
  }

  base - vec2(0, 37)
}

// The cherry is left without its shine, which is the slowest rider's job.
pub fn add_cherry(edit study: Study, at: Vec2) {
  study.shade(at + vec2(1.2, 2.8), 4, 1.8, depth: 0.5)
  stalk = turned(at - vec2(0, 2), at + vec2(3.4, -8), 0.42, [1, 0.8, 1], bend: -0.9)
  study.lay(stalk, :food, _ => from_hex(0x8fa03c), is_outlined: false)
  study.lay_cherry(
    oval(at, cherry_radius, cherry_radius * 0.94),
    point => point.lit(from_hex(0xcc1820)),
  )
}

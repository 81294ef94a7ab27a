// The tall things that stand behind the plate, each with its foot at `base`.
import shading { Rgb, Vec2, abs, smoothstep, vec2 }
import ../colors { from_hex }
import ./form { Point, oval, turned }
import ./setting { pewter }
import ./study { Study }

// Glass shows only at its edges, and where it catches the window.
pub fn glass(point: Point, contents: Rgb) -> Rgb {
  edge = smoothstep(0.62, 0.3, point.normal.z) * 0.5
  window = smoothstep(0.13, 0.05, abs(point.normal.x + 0.45)) * 0.7
  contents.mix(from_hex(0xeee9d6), max(edge, window) + 0.06)
}

pub fn add_claret(edit study: Study, base: Vec2) {
  study.lay(oval(base, 7, 2.2), :crockery, point => glass(point, point.behind))
  stem = turned(base, base - vec2(0, 17), 2.4, [1, 0.4, 0.4, 1, 0.4, 0.4, 0.9])
  study.lay(stem, :crockery, point => glass(point, from_hex(0x8a8572)))
  bowl = turned(base - vec2(0, 16), base - vec2(0, 38), 9.4, [0.15, 0.76, 0.98, 1, 0.93, 0.82])
  study.lay(bowl, :crockery, point => {
    glow = smoothstep(0.8, 0, (point.uv - vec2(-0.5, 0.35)).length())
    wine = from_hex(0x480a1c).mix(from_hex(0xc81e24), glow)
    glass(point, if point.uv.x < 0.2 { wine } else { point.behind })
  })

  study.lay(
    oval(base - vec2(0, 29.2), 8.6, 1.9),
    :food,
    point => point.mottled(0x8a1626, 0x6c1024, 0.2),
  )
  study.lay(oval(base - vec2(0, 38), 7.7, 1.9), :crockery, point => {
    from_hex(0x2a2015).mix(from_hex(0xd5cfbb), smoothstep(0.68, 0.85, point.uv.length()))
  })
}

pub fn add_coffee_pot(edit study: Study, base: Vec2) {
  handle = turned(base + vec2(7, -9), base + vec2(5, -27), 1.4, [1, 0.8, 1], bend: 8)
  study.lay(handle, :crockery, point => point.lit(from_hex(0xb06a30), gloss: 1))
  study.lay(
    turned(base + vec2(-6, -9), base + vec2(-15, -28), 2.8, [1, 0.7, 0.45, 0.4], bend: -1.6),
    :crockery,
    pewter,
  )
  body = turned(base + vec2(0, 1), base - vec2(0, 30), 10, [0.75, 0.92, 1, 0.86, 0.64, 0.54, 0.62])
  study.lay(body, :crockery, pewter)
  study.lay(
    turned(base - vec2(0, 30), base - vec2(0, 36), 6.8, [1, 0.8, 0.6, 0.15]),
    :crockery,
    pewter,
  )
  study.lay(
    oval(base - vec2(0, 37.4), 1.9, 1.9),
    :crockery,
    point => point.lit(from_hex(0xd9a848), gloss: 1),
  )
  study.add_glint(base + vec2(-4.4, -12), 6, -1.4)
}

pub fn add_stout(edit study: Study, base: Vec2) {
  pint = turned(base + vec2(0, 1), base - vec2(0, 31), 9.6, [0.68, 0.68, 0.8, 0.98, 1, 0.95])
  study.lay(pint, :crockery, point => {
    beer = from_hex(0x2c130b)
      .mix(from_hex(0xb85c1c), smoothstep(1.1, 0, (point.uv - vec2(-0.8, 0.3)).length()))
    glass(point, if point.uv.x > 0.64 { point.lit(from_hex(0xf0dba6)) } else { beer })
  })

  study.lay(
    oval(base - vec2(0, 31.5), 9.6, 3.6, lumps: 0.14),
    :food,
    point => point.bumpy(0.5, 0.7).lit(from_hex(0xfdf3d6)),
  )
}

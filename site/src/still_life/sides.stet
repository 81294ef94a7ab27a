// The vegetables and the garnishes.
import shading { Vec2, abs, direction, sin, smoothstep, vec2 }
import ../colors { from_hex }
import ../dice { Dice }
import ./form { Form, oval, turned }
import ./study { Study }

pub const pea_radius: F32 = 1.6

pub fn add_mash(edit study: Study, edit dice: Dice) {
  study.shade(vec2(100, 60), 20, 9)
  for at in [vec2(102, 52), vec2(95, 45), vec2(87, 52), vec2(101, 56), vec2(92, 55)] {
    dollop = oval(at + dice.within(1.2), 9.5, 7, angle: dice.between(-0.4, 0.4), lumps: 0.14)
    study.lay(
      dollop,
      :mash,
      point => point.bumpy(0.7, 0.35).lit(from_hex(0xfcf1cb)).mix(from_hex(0xf2d998), 0.12),
    )
  }

  study.lay(
    oval(vec2(95, 41.5), 4.8, 2.2, lumps: 0.3),
    :food,
    point => point.lit(from_hex(0xeeb42c), gloss: 1),
  )
  study.lay(oval(vec2(95, 40), 2.7, 1.8, angle: -0.3, squareness: 5), :food, point => {
    from_hex(if point.uv.y < 0.2 { 0xfbe374 } else { 0xd9a428 })
  })
}

pub fn add_peas(edit study: Study, edit dice: Dice) {
  var places = List<Vec2>()
  for _ in 0..260 {
    at = vec2(90, 66.5) + dice.within(1) * vec2(16, 6)
    if places.all(other => (other - at).length() > 2.5) { places.push(at) }
  }

  // A few always get away.
  for stray in [vec2(68, 73), vec2(103, 80.5), vec2(96, 81.5)] {
    places.push(stray + dice.within(1))
  }

  for at in places { study.shade(at + vec2(0.7, 0.9), 2.9, 2.2, depth: 0.85) }
  for at in places.sorted_by(place => place.y) { add_berry(edit study, at, 0x83b534) }
}

// Anything that's the size of a pea is painted as one is, by driving in a circle.
pub fn add_berry(edit study: Study, at: Vec2, hex: u32) {
  study.peas.push(at)
  study.lay(oval(at, pea_radius, pea_radius), :pea, point => {
    point.lit(from_hex(hex), gloss: 1).mix(from_hex(hex) * 0.6, 0.12)
  })

  study.add_glint(at - vec2(0.5, 0.6), 0.9, -0.7)
}

pub fn add_parsley(edit study: Study, edit dice: Dice, at: Vec2) {
  study.shade(at + 1, 5, 3.4, depth: 0.5)
  for _ in 0..9 {
    leaf = oval(at + dice.within(1) * vec2(3.4, 1.8), 1.5, 1.1, lumps: 0.4)
    study.lay(leaf, :food, point => point.lit(from_hex(0x5a9430)), is_outlined: false)
  }
}

pub fn add_lemon(edit study: Study, at: Vec2) {
  study.shade(at + vec2(4, 5.5), 12, 4.2)
  rind = turned(at - vec2(10, 2), at + vec2(10, 2), 6.6, [
    0.05, 0.3, 0.76, 0.96, 1, 0.96, 0.76, 0.3, 0.05,
  ])
  study.lay(rind, :food, point => point.bumpy(0.2, 1.2).lit(from_hex(0xf5cb2c), gloss: 0.7))
}

pub fn add_lemon_slice(edit study: Study, at: Vec2, tilt: F32) {
  study.shade(at + vec2(1.2, 1.4), 7.6, 5.8, depth: 0.7)
  study.lay(oval(at, 6.2, 4.7, angle: tilt), :food, point => {
    radius = point.uv.length()
    is_pith = radius > 0.72 or abs(sin(point.uv.y.atan2(point.uv.x) * 4)) * radius < 0.17
    from_hex(if radius > 0.86 { 0xf3c622 } else if is_pith { 0xfaf3d6 } else { 0xe9c646 })
  })
}

pub fn add_gravy(edit study: Study, pool: Form) {
  study.lay(pool, :sauce, point => point.bumpy(0.35, 0.3).lit(from_hex(0x96501a), gloss: 0.9))
  for k, edge in pool.outline() {
    if k % 23 == 9 {
      study.add_glint(edge.mix(pool.middle, 0.22), 2 + F32(k % 3), 0)
    }
  }
}

pub fn add_grapes(edit study: Study, edit dice: Dice, at: Vec2) {
  study.shade(at + vec2(3, 4), 14, 6.5)
  study.lay(
    oval(at - vec2(6, 4.5), 5, 3.6, angle: 0.4, lumps: 0.35),
    :food,
    point => point.lit(from_hex(0x5f8a30)),
  )
  for row in reverse 0..6 {
    count = min(6 - row, 4)
    for k in 0..count {
      offset = vec2(F32(row) * 2.7 - 5, (F32(k) - F32(count - 1) / 2) * 2.9).rotate(direction(0.45))
      add_berry(edit study, at + offset + dice.within(0.4), 0x8a1e40)
    }
  }
}

pub fn add_roll(edit study: Study, at: Vec2) {
  study.shade(at + vec2(4, 5.5), 13, 4.5)
  study.lay(oval(at, 10.5, 6.6, angle: 0.15, lumps: 0.05), :food, point => {
    slash = smoothstep(0.55, 0.8, sin(point.uv.x * 11 + point.uv.y * 3 + 1.5) * point.normal.z)
    point.lit(from_hex(0xcb853a).mix(from_hex(0xf8e9bd), slash), gloss: 0.3)
  })
}

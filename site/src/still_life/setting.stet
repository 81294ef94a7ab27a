// The dark room, the table, the cloth and the crockery.
import shading {
  Rgb, Vec2, abs, direction, exp, modulo, noise, rgb, saturate, sin, smoothstep, vec2,
}
import ../colors { from_hex }
import ./form { Point, oval, turned }
import ./study { Cell, Study }

pub type Cloth = blue_border | red_check | linen
pub type Plate = pewter | delft

const table_back: F32 = 39
const table_front: F32 = 83

// `crease` chooses where the cloth's folds fall.
pub fn laid_table(cloth: Cloth, crease: F32) -> Study {
  var study = Study.new(at => if at.y < table_back { wall(at) } else { oak(at) })
  study.shade(vec2(84, 74), 80, 36, depth: 0.5)
  study.lay(oval(vec2(72, 84), 76, 41, angle: 0.03, squareness: 5, lumps: 0.03), :cloth, point => {
    fabric(cloth, point.at, crease)
  })

  study
}

fn wall(at: Vec2) -> Cell {
  beam = exp(-((at - vec2(80, 34)) / vec2(52, 30)).length_squared())
  color = from_hex(0x130d0a).mix(from_hex(0x66562f), beam * (0.75 + noise(at * 0.09) * 0.3))
  Cell { color, grain: direction(-0.9 + noise(at * 0.04) * 0.9), subject: :backdrop }
}

fn oak(at: Vec2) -> Cell {
  color = from_hex(0x2e1a0e).mix(from_hex(0x663819), noise(at * vec2(0.04, 0.7)))
  Cell { color, grain: vec2(1, 0), subject: :backdrop }
}

fn fabric(cloth: Cloth, at: Vec2, crease: F32) -> Rgb {
  // The weave narrows toward the back of the table, and hangs straight down at the front.
  weave = vec2((at.x - 72) * 150 / (67 + min(at.y, table_front)), at.y * 1.7)
  hanging = smoothstep(-1, 1.5, at.y - table_front)
  folds = sin(weave.x * 0.3 + noise(vec2(weave.x * 0.07, crease + at.y * 0.03)) * 8)
  pool = exp(-((at - vec2(50, 78)) / vec2(135, 48)).length_squared())
  exposure = saturate(pool * (1 - hanging * 0.4) + folds * (0.06 + hanging * 0.17))
  pattern(cloth, weave + vec2(0, folds * 0.5)) * rgb(0.26, 0.18, 0.06).mix(rgb(1, 1, 1), exposure)
}

fn pattern(cloth: Cloth, weave: Vec2) -> Rgb {
  plain = from_hex(0xf8e8c0)
  match cloth {
    :linen => plain
    :red_check =>
      plain.mix(from_hex(0xb02a22), (band(weave.x, 17, 4) + band(weave.y, 17, 4)) * 0.42)
    :blue_border =>
      plain.mix(from_hex(0x3a5896), band(weave.x, 5, 1.2) * band(abs(weave.x) - 58, 200, 8) * 0.8)
  }
}

// This is 1 within `reach` of each multiple of `period`, and 0 in between.
fn band(position: F32, period: F32, reach: F32) -> F32 {
  smoothstep(0.3, -0.3, abs(modulo(position + period / 2, period) - period / 2) - reach)
}

pub fn add_plate(edit study: Study, plate: Plate) {
  study.shade(vec2(77, 65), 58, 22, depth: 0.95)
  study.lay(
    oval(vec2(71, 60.3), 49, 20),
    :crockery,
    point => pewter(point) * 0.6,
    is_outlined: false,
  )
  study.lay(oval(vec2(71, 59), 49, 20), :crockery, point => rim(plate, point))
  study.lay(oval(vec2(71, 59.4), 41, 15.8), :crockery, point => {
    glaze = from_hex(if plate == :pewter { 0x8c8a80 } else { 0xe6dfc9 })
    glaze * (0.92 + smoothstep(0.75, 1, point.uv.length()) * (point.uv.dot(vec2(0.2, 0.2)) - 0.14))
  })
}

fn rim(plate: Plate, point: Point) -> Rgb {
  (angle, radius) = (point.uv.y.atan2(point.uv.x), point.uv.length())
  color = match plate {
    :pewter => from_hex(0x4f5352).mix(from_hex(0xbfbcae), 0.5 + sin(angle * 3 + 0.9) * 0.42)
    :delft => from_hex(0xefe9d6).mix(
      from_hex(0x2d4f9a),
      smoothstep(0.042, 0.025, abs(radius - 0.89 + sin(angle * 22) * 0.025)),
    )
  }

  color.mix(from_hex(0xf5efdd), smoothstep(0.962, 0.98, radius) * 0.8) * (0.92 - point.uv.x * 0.12)
}

// Polished metal, which mirrors the window as a bright streak.
pub fn pewter(point: Point) -> Rgb {
  streak = smoothstep(0.22, 0.05, abs(point.normal.x + 0.42))
  color = from_hex(0x55585a).mix(from_hex(0xa5a294), 0.5 + sin(point.normal.x * 7 + 4.5) * 0.5)
  point.lit(color.mix(from_hex(0xf5efdd), streak * 0.8), gloss: 1)
}

// No Dutch still life is complete without a knife about to fall off the table.
pub fn add_knife(edit study: Study) {
  study.lay(
    turned(vec2(112, 77), vec2(141, 87.5), 1.6, [0, 1, 1, 1, 0.6]),
    :cloth,
    point => point.behind * 0.4,
    is_outlined: false,
  )
  study.lay(turned(vec2(107, 73.5), vec2(126, 80), 1.9, [0, 0.8, 1, 1, 0.7]), :crockery, point => {
    from_hex(0xe9e7dc).mix(from_hex(0x62696c), smoothstep(-0.6, 0.5, point.uv.y))
  })

  study.lay(
    turned(vec2(125.5, 79.8), vec2(140, 84.8), 1.7, [0.7, 0.6, 0.85, 1, 1, 0.4]),
    :crockery,
    point => { point.lit(from_hex(0x3a1c10), gloss: 1) },
  )
}

// A coarse copy of the paint that's on the car park, beside the study. The riders compare the two
// to see where a skid would do some good, so they mend each other's accidents as they go.
import shading { Rgb, Rgba, Vec2, clamp, saturate, vec2, vec3 }
import ../colors { from_hex }
import ../rules/ground { Pigment }
import ../rules/wheel { Brake, Mark }
import ../still_life/form
import ../still_life/study { Study, Subject, cell_at, cell_count, middle_of }
import ../village { to_metres }

// A colour's fourth channel says how well the tarmac is covered. Bare tarmac counts as this far
// from the study, even where it happens to be the right colour.
const covered: F32 = 0.22

const paints: List<Rgba> = Pigment.all.map(pigment => from_hex(pigment.hex).with_alpha(covered))

// `gain` is how much nearer the stroke would bring the painting to the study.
pub data Stroke { path: List<Vec2>, brake: Brake, gain: F32 }

// A cell is reserved while someone is on their way to paint it.
pub type Easel {
  pub readonly study: Study,
  pub readonly coat: List<Rgba>,
  palettes: List<u32>,
  reserved_until: List<F32>,
  pub now: F32 = 0,
}

table importance(subject: Subject) -> F32 {
  :cloth                           => 1.4
  :backdrop                        => 1
  :glint                           => 9
  :crockery                        => 2
  :food or :sauce or :mash or :pea => 4
}

// Each place starts out reserved until the time that `begins_at` gives for it.
pub fn Easel.new(take study: Study, begins_at: fn(Vec2) -> F32) -> Easel {
  bare = from_hex(village.tarmac_hex).with_alpha(0)
  palettes = study.cells.map(cell => palette_for(cell.color))
  reserved_until = List.filled_by(cell_count, cell => begins_at(middle_of(cell)))
  Easel { study, coat: List.filled(cell_count, bare), palettes, reserved_until }
}

pub fn Easel.record(edit self, mark: Mark, width: F32) {
  (from, to) = (to_metres(mark.from), to_metres(mark.to))
  (length, ahead) = ((to - from).length(), (to - from).normalize_or_zero())
  study.each_cell_near(from.mix(to, 0.5), (to - from).abs() / 2 + width / 2, cell => {
    offset = middle_of(cell) - from
    along = offset.dot(ahead) / length
    if along < 0 or along >= 1 { return }

    overlap = saturate((width / 2 - ahead.cross(offset).abs()) * study.cells_per_metre + 0.5)
    opacity = shading.mix(F32(mark.from_brake), F32(mark.to_brake), along) / 100
    @coat[cell] = @coat[cell].mix(paints[Int(mark.pigment)], overlap * opacity)
  })
}

pub fn Easel.reserve(edit self, path: [Vec2], seconds: F32) {
  for at in path {
    study.each_cell_near(at, vec2(0.25, 0.25), cell => {
      @reserved_until[cell] = max(@reserved_until[cell], @now + seconds)
    })
  }
}

fn dot(a: Rgba, b: Rgba) -> F32 { a.r * b.r + a.g * b.g + a.b * b.b + a.a * b.a }

// A wrong hue looks worse than a wrong tone, so it counts for more.
fn clash(a: Rgb, b: Rgb) -> F32 {
  gap = a - b
  vec3((gap.r + gap.g + gap.b) * 0.4, (gap.r - gap.g) * 2, (gap.g - gap.b) * 1.4).length()
}

// One bit for each pigment that's among the nearest to this colour.
fn palette_for(color: Rgb) -> u32 {
  var nearest: F32 = 9, palette: u32 = 0
  for paint in paints { nearest = min(nearest, clash(paint.rgb(), color)) }
  for k, paint in paints {
    if clash(paint.rgb(), color) < nearest * 1.3 + 0.1 { palette |= u32(1) << k }
  }

  palette
}

pub fn Easel.suits(self, pigment: Pigment, cell: Int) -> Bool {
  (@palettes[cell] >> Int(pigment)) & 1 == 1
}

// Whether a pigment is near enough to pass at a glance, even if nobody would choose it. A pea is
// too small to keep its shape under a stray skid of any colour.
pub fn Easel.tolerates(self, pigment: Pigment, cell: Int) -> Bool {
  wanted = @study.cells[cell]
  wanted.subject != :pea and clash(paints[Int(pigment)].rgb(), wanted.color) < 0.35
}

pub fn Easel.pigments_for(self, cell: Int) -> List<Pigment> {
  Pigment.all.filter(pigment => @suits(pigment, cell))
}

// Finds how far along a path it's best to skid, and how hard. `lanes` are the distances to the
// right of the path that the tyres cover. Returns none if any skid would make things worse.
pub fn Easel.judge(self, path: [Vec2], shortest: Int, lanes: [F32], pigment: Pigment) -> Stroke? {
  // With an opacity of x, the squared error falls by 2 * x * pull - x * x * change.
  var pull: F32 = 0, change: F32 = 0.0001
  var best_gain: F32 = 0, best_size = 0, best_opacity: F32 = 0
  for k in 1..path.size {
    right = (path[k] - path[k - 1]).normalize_or_zero().perpendicular()
    (more_pull, more_change) = @weigh(path[k], right, lanes, pigment) else break
    (pull, change) = (pull + more_pull, change + more_change)
    opacity = clamp(pull / change, 0.25, 0.96)
    gain = opacity * (2 * pull - opacity * change)
    if k + 1 < shortest { continue }
    if gain > best_gain {
      (best_gain, best_size, best_opacity) = (gain, k + 1, opacity)
    }

    if gain < best_gain * 0.7 { break }
  }

  if best_size == 0 { return none }
  Stroke {
    path: path[..best_size],
    brake: (best_opacity * 100).to_int_clamped(0, 100),
    gain: best_gain,
  }
}

// One step's share of the two sums in `judge`, or none if a tyre would be off the car park.
fn Easel.weigh(self, at: Vec2, right: Vec2, lanes: [F32], pigment: Pigment) -> (F32, F32)? {
  var pull: F32 = 0, change: F32 = 0
  for lane in lanes {
    cell = try cell_at(at + right * lane)
    (wanted, now) = (@study.cells[cell], @coat[cell])
    step = paints[Int(pigment)] - now
    change += dot(step, step) * importance(wanted.subject)
    help = dot(step, wanted.color.with_alpha(covered) - now) * importance(wanted.subject)
    credit: F32 = if @reserved_until[cell] > @now {
      0
    } else if @suits(pigment, cell) {
      1
    } else {
      0.3
    }

    pull += min(help, help * credit)
  }

  (pull, change)
}

test "a stroke is cut short where its colour stops belonging, and isn't offered twice" {
  var picture =
    Study.new(_ => study.Cell { color: shading.black, grain: vec2(1, 0), subject: :backdrop })
  picture.lay(form.oval(vec2(20, 20), 10.5, 10), :food, _ => from_hex(Pigment.geranium.hex))
  var easel = Easel(picture, _ => 0)
  path = List.filled_by(30, k => vec2(20 + F32(k), 20))
  stroke = easel.judge(path, 2, [0], :geranium) else panic("no stroke")
  expect stroke.path.last() == vec2(30, 20) and stroke.brake > 90
  expect easel.judge(path, 2, [0], :cornflower) is none

  easel.reserve(stroke.path, 2)
  expect easel.judge(path, 2, [0], :geranium) is none
}

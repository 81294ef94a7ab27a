// The dinner that the riders have in mind. It's never shown, and only guides their driving.
import shading { Rgb, Vec2, black, rgb, smoothstep, vec2 }
import ../rules/ground { car_park }
import ./form { Form, Point }

pub const cells_per_metre = 3
pub const columns = Int(car_park.width) * cells_per_metre
pub const rows = Int(car_park.height) * cells_per_metre
pub const cell_count = columns * rows

pub type Subject = backdrop | cloth | crockery | food | sauce | mash | pea | glint

// `layer` counts the forms that had been laid when this cell was last covered.
pub data Cell { color: Rgb, grain: Vec2, subject: Subject, layer: Int = 0 }
data Outline { points: List<Vec2>, layer: Int }

pub type Study {
  pub readonly cells: List<Cell>,
  pub peas: List<Vec2> = [],
  pub readonly cherry: Vec2 = Vec2.zero(),
  outlines: List<Outline> = [],
  layers: Int = 0,
}

// Returns none for a place that's off the car park.
pub fn cell_at(at: Vec2) -> Int? {
  column = try (at.x * cells_per_metre).floor().to_int()
  row = try (at.y * cells_per_metre).floor().to_int()
  if 0 <= column < columns and 0 <= row < rows { row * columns + column } else { none }
}

pub fn middle_of(cell: Int) -> Vec2 {
  (vec2(F32(cell % columns), F32(cell / columns)) + 0.5) / cells_per_metre
}

// Visits each cell of the box that reaches this far from its middle.
pub fn each_cell_near(middle: Vec2, reach: Vec2, visit: fn(Int)) {
  (low, high) = ((middle - reach) * cells_per_metre, (middle + reach) * cells_per_metre + 1)
  for row in low.y.to_int_clamped(0, rows)..high.y.to_int_clamped(0, rows) {
    for column in low.x.to_int_clamped(0, columns)..high.x.to_int_clamped(0, columns) {
      visit(row * columns + column)
    }
  }
}

pub fn Study.new(background: fn(Vec2) -> Cell) -> Study {
  Study { cells: List.filled_by(cell_count, cell => background(middle_of(cell))) }
}

pub fn Study.subject_at(self, at: Vec2) -> Subject {
  if cell_at(at) is some(cell) { @cells[cell].subject } else { :backdrop }
}

// Puts a form in front of everything so far.
pub fn Study.lay(
  edit self,
  form: Form,
  subject: Subject,
  color: fn(Point) -> Rgb,
  is_outlined: Bool = true,
) {
  @layers += 1
  if is_outlined {
    @outlines.push(Outline { points: form.outline(), layer: @layers })
  }

  each_cell_near(form.middle, form.reach(), cell => {
    point = form.point_at(middle_of(cell), @cells[cell].color) else return
    @cells[cell] = Cell {
      color: color(point).min(rgb(0.98, 0.96, 0.91)),
      grain: point.grain,
      subject,
      layer: @layers,
    }
  })
}

// Nothing else sets `cherry`, so it's always the middle of the cherry in the picture.
pub fn Study.lay_cherry(edit self, fruit: Form, color: fn(Point) -> Rgb) {
  claim identical(@cherry, fruit.middle)

  @lay(fruit, :food, color)
  @cherry = fruit.middle
}

// A speck of pure light, which makes whatever is under it look wet.
pub fn Study.add_glint(edit self, at: Vec2, length: F32, angle: F32) {
  speck = form.oval(at, length / 2, 0.42, angle: angle)
  @lay(speck, :glint, point => point.behind.mix(rgb(1, 0.97, 0.9), 0.85), is_outlined: false)
}

// Casts a soft oval shadow on everything so far.
pub fn Study.shade(edit self, middle: Vec2, across: F32, down: F32, depth: F32 = 0.8) {
  each_cell_near(middle, vec2(across, down), cell => {
    share = smoothstep(1, 0.65, ((middle_of(cell) - middle) / vec2(across, down)).length())
    edit color = @cells[cell].color
    color = color.mix(color * rgb(0.26, 0.19, 0.14), share * depth)
  })
}

// The stretches of outline that nothing stands in front of.
pub fn Study.contours(self) -> List<List<Vec2>> {
  @outlines.flat_map(outline => {
    stretches(
      outline.points,
      at => cell_at(at) is some(cell) and @cells[cell].layer <= outline.layer,
    )
  })
}

// The parts of a line that are wanted, in lengths that suit one skid.
pub fn stretches(line: [Vec2], is_wanted: fn(Vec2) -> Bool) -> List<List<Vec2>> {
  var runs = List<List<Vec2>>(), run = List<Vec2>()
  for at in line {
    if is_wanted(at) {
      run.push(at)
    } else if not run.is_empty() {
      runs.push(replace(edit run, []))
    }

    if run.size == 36 { runs.push(replace(edit run, [at])) }
  }

  runs.push(run)
  runs.filter(one => one.size >= 4)
}

test "a form hides both the colour and the outline of what's behind it" {
  var study = Study.new(_ => Cell { color: black, grain: vec2(1, 0), subject: :backdrop })
  study.lay(form.oval(vec2(20, 20), 10, 10), :crockery, _ => black)
  study.lay(form.oval(vec2(30, 20), 5, 5), :food, _ => black)
  subjects = [vec2(15, 20), vec2(28, 20), vec2(36, 20)].filter_map(cell_at)
    .map(cell => study.cells[cell].subject)
  expect subjects == [:crockery, :food, :backdrop]

  drawn = study.contours().flat_map(contour => contour)
  expect drawn.any(at => at.x < 10.1) and drawn.any(at => at.x > 34.9)
  expect drawn.all(at => (at - vec2(30, 20)).length() > 4.6)
}

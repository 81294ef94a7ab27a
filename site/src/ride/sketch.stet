// The chalk drawing that the sticklers make before anybody else gets going: outlines first, and
// then hatching wherever the light falls.
import shading { Vec2, vec2 }
import ../rules/ground { Pigment }
import ../rules/wheel { Brake }
import ../still_life/study { Study, cell_at }

// These show up on tarmac, as chalk and sanguine do on dark paper.
pub const chalks: [Pigment] = [:whitewash, :primrose, :sand, :rose]

// A tyre with less chalk than this might run dry halfway along a line.
pub const enough_chalk = 85

pub type Sketch { outlines: List<List<Vec2>>, hatching: List<List<Vec2>> }

pub fn Sketch.new(study: Study) -> Sketch {
  Sketch { outlines: study.contours(), hatching: hatch_the_lights(study) }
}

fn hatch_the_lights(dinner: Study) -> List<List<Vec2>> {
  var hatching = List<List<Vec2>>()
  for line in 0..150 {
    diagonal = List.filled_by(300, k => vec2(F32(line) * 1.5 - F32(k) * 0.27, F32(k) * 0.3))
    hatching.append(study.stretches(diagonal, at => {
      cell = dinner.cells[cell_at(at) else return false]
      cell.subject is :food | :mash | :crockery and cell.color.r + cell.color.g > 1.15
    }))
  }

  hatching
}

// Hands out each line just once, with the braking for it.
pub fn Sketch.take_line(edit self, from: Vec2) -> (List<Vec2>, Brake)? {
  if take_nearest(edit @outlines, from) is some(outline) { return (outline, 80) }
  (try take_nearest(edit @hatching, from), 36)
}

fn take_nearest(edit lines: List<List<Vec2>>, from: Vec2) -> List<Vec2>? {
  if lines.is_empty() { return none }
  var nearest = 0
  for k, line in lines {
    if (line[0] - from).length() < (lines[nearest][0] - from).length() { nearest = k }
  }

  lines.swap_remove(nearest)
}

test "outlines are handed out nearest first, and then the hatching" {
  (far, near, here) = (vec2(9, 9), vec2(1, 1), vec2(0, 0))
  var sketch = Sketch { outlines: [[far], [near]], hatching: [[here]] }
  lines = List.filled_by(4, _ => sketch.take_line(here)?.0 else [])
  expect lines == [[near], [far], [here], []]
}

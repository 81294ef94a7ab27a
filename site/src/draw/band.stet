// The ground that a wheel covers in one stride, which is the shape of a mark and of a rut.
import shading { Vec2, smoothstep }
import ../rules/ground { Spot }
import ../village { to_metres }

// `right` points across the band.
pub data End { at: Vec2, right: Vec2 }

pub data Band { from: End, to: End }

// `before` is where the last stride began. If that one `was_drawn`, this one starts along the same
// line that it ended on, so that they leave no seam.
pub fn Band.new(before: Spot, from: Spot, to: Spot, was_drawn: Bool) -> Band {
  (start, end) = (to_metres(from), to_metres(to))
  right = (end - start).normalize_or_zero().perpendicular()
  earlier = (start - to_metres(before)).normalize_or_zero().perpendicular()
  is_joined = was_drawn and earlier.dot(right) > 0
  Band {
    from: End { at: start, right: if is_joined { earlier } else { right } },
    to: End { at: end, right },
  }
}

// Patterns fade as they become too fine for the screen, or they'd shimmer.
pub fn detail(pixel: F32) -> F32 { smoothstep(0.26, 0.08, pixel) }

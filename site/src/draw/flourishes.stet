// Small effects that hang in the air. None of them leaves a mark.
import shading { direction, fract, sin, vec2 }
import ./shapes { Pen }

pub fn add_halo(edit pen: Pen) {
  pen.disc(0, 0, 2.85, 0x1c1612, :ring)
  pen.disc(0, 0, 2.65, 0xffe27a, :ring)
}

pub fn add_hearts(edit pen: Pen, now: F32) {
  for k in 0..7 {
    age = fract(now * 0.8 + F32(k) / 7)
    (at, size) = (direction(F32(k) * 2.7) * (1.5 + age * 4), sin(age * 3.1) * 0.6 + 0.01)
    pen.line(at, at + vec2(-0.5, -0.6) * size, size, 0xff5c8a, :lamp)
    pen.line(at, at + vec2(0.5, -0.6) * size, size, 0xff5c8a, :lamp)
  }
}

// Small effects that hang in the air. None of them leaves a mark.
import shading { direction, fract, sin, vec2 }
import ./shapes { Pen }

pub fn add_halo(edit pen: Pen) {
  pen.disc(0, 0, 2.85, 0x1c1612, :ring)
  pen.disc(0, 0, 2.65, 0xffe27a, :ring)
}

pub fn add_hearts(edit pen: Pen, now: F32) {
  for k in 0..7 {
    age = fract(now * 0.8 + F32(k) / 7)
    (at, size) = (direction(F32(k) * 2.7) * (1.5 + age * 4), sin(age * 3.1) * 0.6 + 0.01)
    pen.line(at, at + vec2(-0.5, -0.6) * size, size, 0xff5c8a, :lamp)
    pen.line(at, at + vec2(0.5, -0.6) * size, size, 0xff5c8a, :lamp)
  }
}

// Petals, clods or drips, thrown up behind a scooter that's ploughing through a bed.
pub fn add_spray(edit pen: Pen, hex: u32, now: F32) {
  for k in 0..9 {
    age = fract(now * 2.2 + F32(k) / 9)
    at = direction(3.14 + sin(F32(k) * 2.4) * 1.2) * (0.4 + age * 3.2)
    pen.disc(at.x, at.y, 0.36 - age * 0.26, hex)
    pen.raise(sin(age * 3.1) * 0.6)
  }
}

pub fn add_chatter(edit pen: Pen, now: F32) {
  pen.line(vec2(0.5, -1.3), vec2(0.25, -0.7), 0.25, 0xffffff)
  pen.box(0.7, -1.5, 1.7, 0.95, 0xffffff, corner: 0.45)
  for k in 0..3 {
    pen.disc(0.28 + F32(k) * 0.42, -1.5 + sin(now * 9 - F32(k)) * 0.09, 0.12, 0x40302a, :flat)
  }
}

// The slowest rider has a balloon tied to the basket, so that the others can find them.
pub fn add_balloon(edit pen: Pen, now: F32) {
  at = vec2(-2.6 + sin(now * 1.3) * 0.4, -1.8 + sin(now * 0.9) * 0.4)
  pen.line(vec2(0, 0), at, 0.07, 0xffffff)
  pen.disc(at.x, at.y, 1.15, 0x5cc8ff, :glossy)
  pen.raise(1.2)
}

// A four-pointed star, which swells and fades as `age` goes from 0 to 1.
pub fn add_twinkle(edit pen: Pen, age: F32) {
  if not (0 < age < 1) { return }
  size = sin(age * 3.1) + 0.01
  pen.disc(0, 0, size * 5, 0xfff0c0, :glow, opacity: 0.8)
  for ray in [direction(age), direction(age).perpendicular()] {
    pen.line(ray * size * -3.6, ray * size * 3.6, size * 0.14, 0xffffff, :lamp)
  }
}

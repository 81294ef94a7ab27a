// The diner, its sign and its terrace.
import math { pi, tau }
import shading { Vec2, abs, cos, direction, vec2 }
import ../rules/seating { table_count }
import ../village
import ./shapes { Pen }

const roof_middle = vec2(171, -13.5)
const sign_middle = vec2(171, -1.2)

// Each letter is five rows of four bulbs.
table bulbs(letter: u8) -> Str {
  'C'  => ".### #... #... #... .###"
  'D'  => "###. #..# #..# #..# ###."
  'E'  => "#### #... ###. #... ####"
  'I'  => "###. .#.. .#.. .#.. ###."
  'L'  => "#... #... #... #... ####"
  'N'  => "#..# ##.# #.## #..# #..#"
  'O'  => ".##. #..# #..# #..# .##."
  'P'  => "###. #..# ###. #... #..."
  'R'  => "###. #..# ###. #.#. #..#"
  'S'  => ".### #... .##. ...# ###."
  else => ""
}

pub fn add_terrace(edit pen: Pen) {
  pen.move_to(vec2(170.8, 50))
  pen.box(0, 0, 42, 106, 0x8f7b66, :rough, corner: 1.5)
  pen.box(0, 0, 40.4, 104.4, 0x8c7158, :tiled, corner: 1)
  for number in 0..table_count {
    pen.move_to(village.table_place(number))
    pen.disc(0, 0, 1.95, 0xc5382f)
    pen.raise(0.4)
    pen.disc(0, 0, 1.75, 0xe05a4c, :gingham)
  }

  for shrub in 0..12 {
    pen.move_to(vec2(152 + F32(shrub) * 3.4, 105))
    pen.disc(0, 0, 2.5, 0x476e31, :leafy)
    pen.raise(0.5)
  }
}

pub fn add_candle(edit pen: Pen, table: Int, now: F32) {
  pen.move_to(village.table_place(table))
  flicker = shading.noise(vec2(now * 5, F32(table) * 3))
  pen.disc(0, 0, 2.5, 0xffb060, :glow, opacity: 0.2 + flicker * 0.1)
  pen.disc(0, 0, 0.2 + flicker * 0.08, 0xfff6c8, :lamp)
}

pub fn add_roof(edit pen: Pen) {
  pen.move_to(roof_middle)
  for stripe in -12..=12 {
    pen.box(
      F32(stripe) * 1.4,
      9,
      1.4,
      4,
      if stripe % 2 == 0 { 0xc5382f } else { 0xf7f0df },
      corner: 0.7,
    )
  }

  pen.box(0, 0, 39, 17, 0xd5d9dc, :domed, corner: 4.5)
  pen.raise(1)
  pen.box(0, 0, 37, 15, 0xff8a9b, :lamp, corner: 3.6)
  pen.box(0, 0, 36.4, 14.4, 0x1f6f6e, :domed, corner: 3.3)
  pen.disc(-12, 0, 4.6, 0xd5d9dc)
  pen.disc(-12, 0, 4, 0xf7f0df, :lamp)
  for hour in 0..12 {
    outward = direction(F32(hour) * tau / 12)
    pen.line(vec2(-12, 0) + outward * 3.2, vec2(-12, 0) + outward * 3.6, 0.22, 0x30282a)
  }

  pen.move_to(roof_middle + vec2(5, 0))
  add_word(edit pen, "DINER", vec2(0.92, 1.1), 0xffe9b0)
}

// The clock on the roof shows this many minutes past four.
pub fn add_clock_hands(edit pen: Pen, minutes: F32) {
  pen.move_to(roof_middle + vec2(-12, 0))
  pen.line(Vec2.zero(), direction((4 + minutes / 60) / 12 * tau - pi / 2) * 2, 0.5, 0x30282a)
  pen.line(Vec2.zero(), direction(minutes / 60 * tau - pi / 2) * 3.1, 0.34, 0xc5382f)
}

// The sign turns over as `flip` goes from 0 to 1.
pub fn add_sign(edit pen: Pen, flip: F32) {
  height = abs(cos(flip * pi))
  pen.move_to(sign_middle)
  pen.box(0, 0, 23, 0.6 + 6.4 * height, 0xf7f0df, corner: 0.3)
  pen.raise(0.8)
  pen.box(0, 0, 22.2, 6.2 * height, if flip < 0.5 { 0x8c1f24 } else { 0x1d7a45 })
  add_word(
    edit pen,
    if flip < 0.5 { "CLOSED" } else { "OPEN" },
    vec2(0.68, 0.85 * height),
    0xfff6d8,
  )
}

// `pitch` is the distance between bulbs, across and down.
fn add_word(edit pen: Pen, word: Str, pitch: Vec2, hex: u32) {
  for position, letter in word.bytes {
    for k, bulb in bulbs(letter).bytes {
      if bulb != '#' { continue }
      at = vec2(F32(position * 5 + k % 5 + 1) - F32(word.size) * 2.5, F32(k / 5 - 2)) * pitch
      pen.disc(at.x, at.y, pitch.y * 1.8 + 0.1, hex, :glow, opacity: 0.2)
      pen.box(at.x, at.y, pitch.x, pitch.y, hex, :lamp, corner: pitch.y * 0.4 + 0.01)
    }
  }
}

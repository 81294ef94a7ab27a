// Reads the pictures that Save picture makes, as far as the tests need to.
import gzip
import math { tau }
import shading { Vec2, direction }
import test_tabs { TestColor }

// `pixels` has three bytes for each.
pub type Png { pub readonly width: Int, pub readonly height: Int, pixels: List<u8> }

pub fn Png.new(file: [u8]) -> Png {
  expect file[1..4] == "PNG".bytes and file[24..26] == [8, 2]
  (width, height) = (number_at(file, 16), number_at(file, 20))
  var packed = List<u8>(), at = 8
  while at < file.size {
    size = number_at(file, at)
    if file[at + 4..at + 8] == "IDAT".bytes { packed.extend(file[at + 8..at + 8 + size]) }
    at += size + 12
  }

  stride = width * 3
  rows = gzip.decompress(packed, max_output: (stride + 1) * height, format: :zlib)
  var pixels = List<u8>()
  for row in rows.chunks(stride + 1) {
    for k, byte in row[1..] {
      here = pixels.size
      left = if k >= 3 { Int(pixels[here - 3]) } else { 0 }
      up = if here >= stride { Int(pixels[here - stride]) } else { 0 }
      corner = if k >= 3 and here >= stride { Int(pixels[here - stride - 3]) } else { 0 }
      pixels.push(u8.wrap(Int(byte) + guess(row[0], left, up, corner)))
    }
  }

  Png { width, height, pixels }
}

fn number_at(file: [u8], at: Int) -> Int { file.be32(at) else panic("the file is cut short") }

fn guess(filter: u8, left: Int, up: Int, corner: Int) -> Int {
  match filter {
    0 => 0
    1 => left
    2 => up
    3 => (left + up) / 2
    else => [left, up, corner].min_by(one => (left + up - corner - one).abs()) else 0
  }
}

// The picture is 147.8 metres wide, and 1.9 of those are the frame on each side.
pub fn Png.color_at(self, at: Vec2) -> TestColor {
  pixel = (at + 1.9) * F32(@width) / 147.8
  k = (pixel.y.to_int_clamped() * @width + pixel.x.to_int_clamped()) * 3
  TestColor { r: @pixels[k], g: @pixels[k + 1], b: @pixels[k + 2] }
}

// Of 72 places on a circle, how many have a colour that passes.
pub fn Png.count_round(self, middle: Vec2, radius: F32, passes: fn(TestColor) -> Bool) -> Int {
  List
    .filled_by(72, k => middle + direction(F32(k) * tau / 72) * radius)
    .count(at => passes(@color_at(at)))
}

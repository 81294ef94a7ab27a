// Colours are mixed and compared as CSS writes them, which is nearer to how paint behaves than
// amounts of light are. They only become light on their way to the screen.
import shading { Rgb, rgb }

pub fn from_hex(hex: u32) -> Rgb {
  rgb(F32((hex >> 16) & 255), F32((hex >> 8) & 255), F32(hex & 255)) / 255
}

pub fn to_light(color: Rgb) -> Rgb {
  color.map(channel => ((max(channel, 0) + 0.055) / 1.055).pow(2.4))
}

expect from_hex(0xff0033) == rgb(1, 0, 0.2)

// The afternoon turns golden and then blue, while floodlights keep the picture as it is, and
// candles light the tables.
import shading { Rgb, Vec2, rgb, smoothstep }
import ../village { park_middle, park_size }

const candlelight = rgb(1.05, 0.82, 0.55)
pub const floodlight = rgb(1.06, 1, 0.9)

pub fn sky(seconds: F32) -> Rgb {
  rgb(1, 0.97, 0.9)
    .mix(rgb(0.86, 0.66, 0.46), smoothstep(20, 150, seconds))
    .mix(rgb(0.24, 0.24, 0.4), smoothstep(150, 235, seconds))
}

pub fn falling_on(at: Vec2, sky: Rgb) -> Rgb {
  outside = ((at - park_middle).abs() - park_size / 2).max(Vec2.zero()).length()
  floodlight.mix(sky, smoothstep(1, 10, outside)).max(candlelight * near_a_table(at))
}

fn near_a_table(at: Vec2) -> F32 {
  smoothstep(7.5, 1.5, (at - village.nearest_table(at)).length())
}

expect falling_on(park_middle, sky(900)) == falling_on(park_middle, sky(0))

// The paint on the ground. Every frame draws it afresh from the wheels' marks and nothing else, so
// it stays sharp at any zoom.
import gpu
import graphics { Frame, Output, RenderPass, Texture }
import shading { Camera2d, Rgb, Vec2, smoothstep }
import ../ride/afternoon { Afternoon }
import ../rules/seating { RiderId }
import ./batches { Batches, layering }
import ./strip { Strip }

const veil = shading.rgba(0.04, 0.04, 0.05, 0.78)

pub type Tracks { strips: Batches<Strip> }

pub type Percent = Int where 0 <= it <= 100

// Only the earliest `percent` of the tracks are shown. With a `spotlight`, that rider's are drawn
// again, over a veil that dims all the others.
pub data Choice { percent: Percent, spotlight: RiderId? }

// One frame's pictures of the paint's colour and of its thickness.
pub type Paint { colors: Texture, relief: Texture }

pub fn Tracks.new() -> Tracks { Tracks { strips: Batches() } }

pub fn Tracks.catch_up(edit self, afternoon: Afternoon) {
  @strips.catch_up(afternoon.tracks, track => {
    Strip(track.mark, u32(track.rider), afternoon.residents[track.rider].hand)
  })
}

pub fn Tracks.render(self, edit frame: Frame, area: Camera2d, choice: Choice) -> Paint {
  shown = @strips.buffers[..(@strips.buffers.size * choice.percent).ceil_div(100)]
  pixel = area.size.y / F32(frame.height)
  layers = frame.render_to_textures(
    frame.width,
    frame.height,
    [:rgba16_float, :r8],
    (edit pass) => {
      for batch in shown { @draw(edit pass, batch, area, pixel, none) }
      rider = choice.spotlight else return
      pass.fill_with_alpha(:alpha, _ => veil)
      for batch in shown { @draw(edit pass, batch, area, pixel, u32(rider)) }
    },
  )

  Paint { colors: layers[0], relief: layers[1] }
}

fn Tracks.draw(
  self,
  edit pass: RenderPass,
  batch: gpu.Buffer<Strip>,
  area: Camera2d,
  pixel: F32,
  only: u32?,
) {
  pass.draw_indexed(
    @strips.corners,
    1,
    layering,
    (corner, _) => {
      one = try batch.items().get(corner / 4)
      if only is some(rider) and rider != one.rider { return none }
      contact = one.corner(corner % 4, pixel)
      (area.project(contact.at), if only is none { contact } else { contact.gilded() })
    },
    (_, contact, _) => Output { color: contact.paint(pixel), second: contact.relief(pixel) },
  )
}

// The ground's colour with the paint over it. `sunward` is a small step across the picture toward
// the light, which the ridges of wet paint catch.
pub fn Paint.over(self, ground: Rgb, uv: Vec2, sunward: Vec2) -> Rgb {
  paint = @colors.sample(uv)
  slope = @relief.sample(uv - sunward).r - @relief.sample(uv + sunward).r
  glisten = smoothstep(0.1, 0.4, slope) * (0.04 + paint.r * 0.16)
  ground * (1 - paint.a) + paint.rgb() * (1 + slope * 0.35) + glisten
}

// Draws each frame, from the ground up.
import browser
import gpu
import graphics { Frame }
import shading { Camera2d, black, direction, sin }
import ../colors
import ../ride/afternoon { Afternoon }
import ./daylight
import ./diner
import ./figures
import ./gardens
import ./homes
import ./shapes { Pen, Shape }
import ./tarmac
import ./tracks { Tracks }

// What's kept on the GPU from one frame to the next.
pub type Scene { scenery: gpu.Buffer<Shape>, roofs: gpu.Buffer<Shape>, tracks: Tracks }

pub fn Scene.new() -> Scene {
  var low = Pen {}, high = Pen {}
  gardens.add_beds(edit low)
  diner.add_terrace(edit low)
  homes.add_roofs(edit high)
  homes.add_trees(edit high)
  diner.add_roof(edit high)
  Scene { scenery: gpu.Buffer.of(low.shapes), roofs: gpu.Buffer.of(high.shapes), tracks: Tracks() }
}

pub fn Scene.draw(
  edit self,
  canvas: HTMLCanvasElement,
  area: Camera2d,
  afternoon: Afternoon,
  share: F32,
  choice: tracks.Choice,
) {
  @tracks.catch_up(afternoon)
  sun = direction(3.8 + sin(afternoon.seconds() * 0.35) * 0.7)
  sky = daylight.sky(afternoon.seconds())
  var frame = Frame.new(canvas)
  paint = @tracks.render(edit frame, area, choice)
  pixel = area.size.y / F32(frame.height)
  frame.render_to_screen(black, (edit pass) => {
    pass.camera = area
    pass.fill(fragment => {
      at = fragment.position_2d()
      sunward = sun * max(pixel * 0.6, 0.035) / area.size
      colors.to_light(paint.over(tarmac.color_at(at, pixel), fragment.uv, sunward))
        * daylight.falling_on(at, sky)
    })

    shapes.draw(edit pass, @scenery, sky, pixel)
    shapes.draw(edit pass, gpu.Buffer.of(figures.on_the_ground(afternoon, share)), sky, pixel)
    shapes.draw(edit pass, @roofs, sky, pixel)
    shapes.draw(edit pass, gpu.Buffer.of(figures.overhead(afternoon, share)), sky, pixel)
  })
}

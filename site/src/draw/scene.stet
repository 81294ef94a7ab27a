// Draws each frame, from the ground up.
import browser
import gpu
import graphics { Frame, RenderPass }
import shading { Camera2d, Rgb, Vec2, black, direction, sin }
import ../colors
import ../ride/afternoon { Afternoon }
import ./daylight
import ./diner
import ./figures
import ./gardens
import ./homes
import ./ruts { Ruts }
import ./shapes { Pen, Shape }
import ./tarmac
import ./tracks { Paint, Percent, Tracks }

const picture_width = 2400

// The sun sways to either side of this angle.
const usual_sun: F32 = 3.8

// What's kept on the GPU from one frame to the next.
pub type Scene { scenery: gpu.Buffer<Shape>, roofs: gpu.Buffer<Shape>, tracks: Tracks, ruts: Ruts }

pub fn Scene.new() -> Scene {
  var low = Pen {}, high = Pen {}
  gardens.add_beds(edit low)
  diner.add_terrace(edit low)
  homes.add_roofs(edit high)
  homes.add_trees(edit high)
  diner.add_roof(edit high)
  Scene {
    scenery: gpu.Buffer.of(low.shapes),
    roofs: gpu.Buffer.of(high.shapes),
    tracks: Tracks(),
    ruts: Ruts(),
  }
}

pub fn Scene.draw(
  edit self,
  canvas: HTMLCanvasElement,
  area: Camera2d,
  afternoon: Afternoon,
  share: F32,
  choice: tracks.Choice,
) {
  @tracks.catch_up(afternoon)
  @ruts.catch_up(afternoon)
  sun = direction(usual_sun + sin(afternoon.seconds() * 0.35) * 0.7)
  sky = daylight.sky(afternoon.seconds())
  var frame = Frame.new(canvas)
  paint = @tracks.render(edit frame, area, choice)
  pixel = area.size.y / F32(frame.height)
  frame.render_to_screen(black, (edit pass) => {
    draw_the_ground(edit pass, area, pixel, paint, sun, sky)
    shapes.draw(edit pass, @scenery, sky, pixel)
    @ruts.draw(edit pass, area, sky, pixel)
    shapes.draw(edit pass, gpu.Buffer.of(figures.on_the_ground(afternoon, share)), sky, pixel)
    shapes.draw(edit pass, @roofs, sky, pixel)
    shapes.draw(edit pass, gpu.Buffer.of(figures.overhead(afternoon, share)), sky, pixel)
  })
}

// Gives a new canvas with just the painting and its frame, in a light that doesn't change.
pub fn Scene.picture(edit self, afternoon: Afternoon, percent: Percent) -> HTMLCanvasElement {
  @tracks.catch_up(afternoon)
  (canvas, area) = (document.create_element("canvas"), tarmac.framed)
  pixel = area.size.x / picture_width
  canvas.width = picture_width
  canvas.height = (area.size.y / pixel).round().to_int_clamped()
  var frame = Frame.new(canvas)
  paint = @tracks.render(edit frame, area, tracks.Choice { percent, spotlight: none })
  frame.render_to_screen(black, (edit pass) => {
    draw_the_ground(edit pass, area, pixel, paint, direction(usual_sun), daylight.floodlight)
  })

  canvas
}

fn draw_the_ground(
  edit pass: RenderPass,
  area: Camera2d,
  pixel: F32,
  paint: Paint,
  sun: Vec2,
  sky: Rgb,
) {
  pass.camera = area
  pass.fill(fragment => {
    at = fragment.position_2d()
    sunward = sun * max(pixel * 0.6, 0.035) / area.size
    colors.to_light(paint.over(tarmac.color_at(at, pixel), fragment.uv, sunward))
      * daylight.falling_on(at, sky)
  })
}

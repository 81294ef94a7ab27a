// Draws each frame, from the ground up.
import browser
import gpu
import graphics { Frame }
import shading { Camera2d, black, white }
import ../colors
import ../ride/afternoon { Afternoon }
import ./diner
import ./figures
import ./gardens
import ./homes
import ./shapes { Pen, Shape }
import ./tarmac

// What's kept on the GPU from one frame to the next.
pub type Scene { scenery: gpu.Buffer<Shape>, roofs: gpu.Buffer<Shape> }

pub fn Scene.new() -> Scene {
  var low = Pen {}, high = Pen {}
  gardens.add_beds(edit low)
  diner.add_terrace(edit low)
  homes.add_roofs(edit high)
  homes.add_trees(edit high)
  diner.add_roof(edit high)
  Scene { scenery: gpu.Buffer.of(low.shapes), roofs: gpu.Buffer.of(high.shapes) }
}

pub fn Scene.draw(
  self,
  canvas: HTMLCanvasElement,
  area: Camera2d,
  afternoon: Afternoon,
  share: F32,
) {
  frame = Frame.new(canvas)
  pixel = area.size.y / F32(frame.height)
  frame.render_to_screen(black, (edit pass) => {
    pass.camera = area
    pass.fill(fragment => colors.to_light(tarmac.color_at(fragment.position_2d(), pixel)))
    shapes.draw(edit pass, @scenery, white, pixel)
    shapes.draw(edit pass, gpu.Buffer.of(figures.on_the_ground(afternoon, share)), white, pixel)
    shapes.draw(edit pass, @roofs, white, pixel)
    shapes.draw(edit pass, gpu.Buffer.of(figures.overhead(afternoon)), white, pixel)
  })
}

// Draws each frame, from the ground up.
import browser
import gpu
import graphics { Frame }
import shading { Camera2d, black, white }
import ../colors
import ./gardens
import ./shapes { Pen, Shape }
import ./tarmac

// What's kept on the GPU from one frame to the next.
pub type Scene { scenery: gpu.Buffer<Shape> }

pub fn Scene.new() -> Scene {
  var pen = Pen {}
  gardens.add_beds(edit pen)
  Scene { scenery: gpu.Buffer.of(pen.shapes) }
}

pub fn Scene.draw(self, canvas: HTMLCanvasElement, area: Camera2d) {
  frame = Frame.new(canvas)
  pixel = area.size.y / F32(frame.height)
  frame.render_to_screen(black, (edit pass) => {
    pass.camera = area
    pass.fill(fragment => colors.to_light(tarmac.color_at(fragment.position_2d(), pixel)))
    shapes.draw(edit pass, @scenery, white, pixel)
  })
}

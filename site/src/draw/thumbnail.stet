// A small picture of a painting, for the scrapbook. It's the riders' coarse copy of the paint,
// which is made from the same marks, and needs no waiting for the GPU.
import browser
import codec
import ../ride/easel { Easel }
import ../still_life/study { columns, rows }

pub fn jpeg(easel: Easel) -> List<u8> {
  var pixels = List<u8>()
  for paint in easel.coat {
    for channel in [paint.r, paint.g, paint.b, 1] {
      pixels.push(u8((channel * 255).round().to_int_clamped(0, 255)))
    }
  }

  canvas = document.create_element("canvas")
  canvas.width = columns
  canvas.height = rows
  pen = canvas.get_context("2d") else panic("a new canvas has a 2D context")
  pen.put_image_data(ImageData(Uint8ClampedArray(pixels), columns), 0, 0)
  address = canvas.to_data_url("image/jpeg", 0.8).as_text() else panic("a data URL is text")
  codec.from_base64(address.cut(',').1 else "") else panic("a data URL is in base64")
}

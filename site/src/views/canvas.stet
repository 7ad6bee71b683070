// Puts pixels on a canvas.
import browser

pub fn show_pixels(canvas: HTMLCanvasElement, pixels: [u32], width: Int) {
  pen = canvas.get_context("2d") else return
  height = pixels.size / width
  if canvas.width != width or canvas.height != height {
    canvas.width = width
    canvas.height = height
  }

  pen.put_image_data(ImageData(Uint8ClampedArray(Uint32Array(pixels).buffer), width), 0, 0)
}

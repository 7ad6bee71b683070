// Puts pixels on a canvas.
import browser

pub fn show_pixels(canvas: HTMLCanvasElement, pixels: [u32], width: Int) {
  pen = canvas.get_context("2d") else return
  resize(canvas, width, pixels.size / width)
  pen.put_image_data(image_of(pixels, width), 0, 0)
}

// Shrinks the picture to half its width and height, which smooths it.
pub fn show_halved(canvas: HTMLCanvasElement, pixels: [u32], width: Int) {
  height = pixels.size / width
  whole = OffscreenCanvas(width, height)
  (whole.get_context("2d") else return).put_image_data(image_of(pixels, width), 0, 0)

  pen = canvas.get_context("2d") else return
  resize(canvas, width / 2, height / 2)
  pen.clear_rect(0, 0, width / 2, height / 2)
  pen.draw_image(whole, 0, 0, width / 2, height / 2)
}

fn image_of(pixels: [u32], width: Int) -> ImageData {
  ImageData(Uint8ClampedArray(Uint32Array(pixels).buffer), width)
}

// Setting a canvas's size makes it start over, even if the size is the same.
fn resize(canvas: HTMLCanvasElement, width: Int, height: Int) {
  if canvas.width == width and canvas.height == height { return }
  canvas.width = width
  canvas.height = height
}

// Puts pixels on a canvas.
import browser

pub fn show_pixels(canvas: HTMLCanvasElement, pixels: [u32], width: Int) {
  pen = canvas.get_context("2d") else return
  resize(canvas, width, pixels.size / width)
  pen.put_image_data(image_of(pixels, width), 0, 0)
}

// Shrinks the picture to half its width and height, which smooths it.
pub fn show_halved(canvas: HTMLCanvasElement, pixels: [u32], width: Int) {
  pen = canvas.get_context("2d") else return
  picture = halved(pixels, width)
  resize(canvas, picture.width, picture.height)
  pen.clear_rect(0, 0, picture.width, picture.height)
  pen.draw_image(picture, 0, 0)
}

// This halves the picture too.
pub fn png_of(pixels: [u32], width: Int) -> Blob {
  await halved(pixels, width).convert_to_blob(type: "image/png")
}

fn halved(pixels: [u32], width: Int) -> OffscreenCanvas {
  height = pixels.size / width
  (whole, half) = (OffscreenCanvas(width, height), OffscreenCanvas(width / 2, height / 2))
  pen_of(whole).put_image_data(image_of(pixels, width), 0, 0)
  pen_of(half).draw_image(whole, 0, 0, half.width, half.height)
  half
}

fn pen_of(canvas: OffscreenCanvas) -> OffscreenCanvasRenderingContext2D {
  canvas.get_context("2d") else panic("a new canvas has a 2D context")
}

fn image_of(pixels: [u32], width: Int) -> ImageData {
  ImageData(Uint8ClampedArray(Uint32Array(pixels).buffer), width)
}

// Setting a canvas's size makes it start over, even if the size is the same.
fn resize(canvas: HTMLCanvasElement, width: Int, height: Int) {
  if canvas.width == width and canvas.height == height { return }
  canvas.width = width
  canvas.height = height
}

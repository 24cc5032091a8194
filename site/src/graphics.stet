// When the browser resets its graphics, it wipes each canvas and gives it back blank. They come
// back one at a time, in any order, and one may have been painted from another. So whatever keeps a
// picture has to paint it again each time that `restorations` changes.
import browser

pub var restorations = 0

// The event doesn't bubble, so this catches it on its way down to any canvas in the page.
task watch_page {
  document.on_contextrestored(_ => @restorations += 1, capture: true)
  await until false
}

// A canvas outside the page, for a picture that's kept from one frame to the next.
pub fn kept_canvas(width: Int, height: Int) -> OffscreenCanvas {
  canvas = OffscreenCanvas(width, height)
  canvas.on_contextrestored(_ => @restorations += 1)
  canvas
}

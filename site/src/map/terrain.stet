// The land, at the bottom of the map.
import browser
import ../drawing/relief
import ../state/editor

task paint_relief {
  restart on editor.ground

  await next_draw()
  canvas = document.element("canvas#relief")
  pen = canvas.get_context("2d") else return
  pixels = Uint8ClampedArray(relief.pixels(editor.ground))
  pen.put_image_data(ImageData(pixels, relief.width, relief.height), 0, 0)
}

// It's small, and the browser smooths it as it stretches it.
pub view Relief() {
  <canvas id="relief" width={relief.width} height={relief.height} aria-hidden="true"></canvas>
}

pub view Contours() {
  live water = relief.water(editor.ground)
  live lines = relief.contour_lines(editor.ground)

  <path class="water" d={@water}/>
  for line in @lines {
    <path class="contour" class.major={line.is_major()} d={line.path}/>
  }
}

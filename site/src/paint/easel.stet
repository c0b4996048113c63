// The page's main canvas at one size, with the pictures that are painted ahead of time for it.
import browser
import ../rules/light { Piece }
import ../stage { Stage }
import ./pebble { Pebble, frost_pattern }
import ./drawing { Pen, pen_of, spare_canvas }
import ./room { paint_room }
import ./sunlight { pool_canvas }

// A size in CSS pixels, and how many of the screen's own pixels are across each of those.
pub data Extent { width: F64, height: F64, pixel_ratio: F64 }

pub fn extent_of(canvas: HTMLCanvasElement) -> Extent {
  box = canvas.get_bounding_client_rect()
  Extent {
    width: max(box.width, 1.0),
    height: max(box.height, 1.0),
    pixel_ratio: min(window.device_pixel_ratio, 2.0),
  }
}

pub type Easel {
  pub readonly extent: Extent,
  pub readonly pebbles: List<Pebble>,
  pub readonly pool: HTMLCanvasElement,
  pen: Pen,
  room: HTMLCanvasElement,
}

pub fn Easel.new(canvas: HTMLCanvasElement, pieces: [Piece]) -> Easel {
  extent = extent_of(canvas)
  canvas.width = (extent.width * extent.pixel_ratio).ceil()
  canvas.height = (extent.height * extent.pixel_ratio).ceil()
  pen = pen_of(canvas)
  room = spare_canvas(canvas.width, canvas.height)
  sharpness = Stage(extent.width, extent.height).scale * extent.pixel_ratio
  frost = frost_pattern(pen)
  pebbles = pieces.map(piece => Pebble(piece.glass, sharpness, frost))
  easel = Easel { extent, pebbles, pool: pool_canvas(), pen, room }
  paint_room(easel.aimed(pen_of(easel.room)))
  easel
}

pub fn Easel.stage(self) -> Stage { Stage(@extent.width, @extent.height) }

// Those that hold a picture from one frame to the next, and aren't on the page.
pub fn Easel.spare_canvases(self) -> List<HTMLCanvasElement> {
  @pebbles.flat_map(pebble => pebble.canvases()) + [@room]
}

// Wipes the canvas back to the empty room, and returns a pen that draws in the room's units.
pub fn Easel.begin_frame(self) -> Pen {
  @pen.reset_transform()
  @pen.draw_image(@room, 0, 0)
  @aimed(@pen)
}

fn Easel.aimed(self, pen: Pen) -> Pen {
  scale = @stage().scale * @extent.pixel_ratio
  origin = @stage().origin * @extent.pixel_ratio
  pen.set_transform(scale, 0, 0, scale, origin.x, origin.y)
  pen
}

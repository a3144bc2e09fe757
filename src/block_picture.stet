// Draws a block with its seams and the letters of its patches.
import extra/tui { Frame }
import ./block { Block, Patch, patch_name }
import ./fabric { Color, rgb }
import ./geometry { Edge, Point, Polygon }
import ./pattern { Pattern }
import ./picture { Picture, nearest }

const seam_color = rgb(0x26221f)
const inset_color = rgb(0xff2d87)

// A picture that's drawn on in grid squares. `scale` is the number of pixels to one of those.
pub type BlockPicture { pub picture: Picture, scale: F64 }

// Returns the largest picture of the block that fits the frame, with no letters yet.
pub fn draw(drafted: Block, frame: Frame, color_of: fn(Size, Patch) -> Color) -> BlockPicture {
  room = max(min(frame.columns, 2 * frame.rows) - 1, 0)

  // With a whole number of pixels to a grid square, equal patches look equal.
  side = if room >= 2 * drafted.grid { room - room % drafted.grid } else { room }
  var drawing = BlockPicture {
    picture: Picture.new(side + 1, side + 1),
    scale: F64(side) / F64(drafted.grid),
  }

  for index, patch in drafted.patches { drawing.fill(patch.outline, color_of(index, patch)) }
  for patch in drafted.patches { drawing.stitch_around(patch.outline, seam_color) }
  drawing
}

fn BlockPicture.in_pixels(self, position: (F64, F64)) -> (F64, F64) {
  (position.0 * @scale, position.1 * @scale)
}

fn BlockPicture.locate(self, point: Point) -> (Int, Int) {
  (nearest(F64(point.x) * @scale), nearest(F64(point.y) * @scale))
}

pub fn BlockPicture.fill(edit self, outline: Polygon, color: Color) {
  corners = outline.corners.map(corner => @locate(corner))
  (low, high) = outline.bounding_box()
  ((left, top), (right, bottom)) = (@locate(low), @locate(high))
  for y in top..=bottom {
    for x in left..=right {
      if is_enclosed(corners, x, y) { @picture.dye(x, y, color) }
    }
  }
}

fn is_enclosed(corners: [(Int, Int)], x: Int, y: Int) -> Bool {
  for i, (from_x, from_y) in corners {
    (to_x, to_y) = corners[(i + 1) % corners.size]
    if (to_x - from_x) * (y - from_y) < (to_y - from_y) * (x - from_x) { return false }
  }

  true
}

pub fn BlockPicture.stitch(edit self, edge: Edge, color: Color) {
  @picture.stitch(@locate(edge.from), @locate(edge.to), color)
}

pub fn BlockPicture.stitch_around(edit self, outline: Polygon, color: Color) {
  for edge in outline.edges() { @stitch(edge, color) }
}

pub fn BlockPicture.add_letters(edit self, drafted: Block) {
  for index, patch in drafted.patches {
    @picture.label(@in_pixels(patch.outline.center()), patch_name(index))
  }
}

pub fn BlockPicture.flag(edit self, position: (F64, F64), text: Str, color: Color) {
  @picture.flag(@in_pixels(position), text, color)
}

// Colors the seams, and flags each inside corner.
pub fn BlockPicture.mark_insets(edit self, worked_out: Pattern) {
  for seam in worked_out.inset_seams { @stitch(seam, inset_color) }
  for corner in worked_out.inset_corners { @flag((F64(corner.x), F64(corner.y)), "!", inset_color) }
}

pub fn BlockPicture.show(self, edit frame: Frame) { @picture.show(edit frame) }

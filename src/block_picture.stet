// Draws a block with its seams and the letters of its patches.
import extra/tui { Frame }
import ./block { Block, Patch, patch_name }
import ./fabric { Color, rgb }
import ./pattern { Pattern }
import ./picture { Picture }

const seam_color = rgb(0x26221f)
const inset_color = rgb(0xff2d87)

// Returns the largest picture of the block that fits the frame, with no letters yet.
pub fn draw(drafted: Block, frame: Frame, color_of: fn(Size, Patch) -> Color) -> Picture {
  room = max(min(frame.columns, 2 * frame.rows) - 1, 0)

  // With a whole number of pixels to a grid square, equal patches look equal.
  side = if room >= 2 * drafted.grid { room - room % drafted.grid } else { room }
  var drawing = Picture.new(side + 1, side + 1, F64(side) / F64(drafted.grid))
  for index, patch in drafted.patches { drawing.fill(patch.outline, color_of(index, patch)) }
  for patch in drafted.patches { drawing.stitch_around(patch.outline, seam_color) }
  drawing
}

pub fn add_letters(edit drawing: Picture, drafted: Block) {
  for index, patch in drafted.patches { drawing.label(patch.outline.center(), patch_name(index)) }
}

// Colors the seams, and flags each inside corner.
pub fn mark_insets(edit drawing: Picture, worked_out: Pattern) {
  for seam in worked_out.inset_seams { drawing.stitch(seam, inset_color) }
  for corner in worked_out.inset_corners {
    drawing.flag((F64(corner.x), F64(corner.y)), "!", inset_color)
  }
}

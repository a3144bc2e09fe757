// The whole pattern as plain text, to take to the cutting table.
import extra/tui { Frame }
import ./block { patch_name }
import ./block_picture
import ./cutting
import ./design { Design }
import ./fabric
import ./finishing { Part }
import ./inches
import ./pattern { Pattern }
import ./setting
import ./stamp { Stamp }
import ./steps { Summary }

const diagram_size = (73, 37)

pub fn text(planned: Design) -> Text {
  worked_out = Pattern.of(planned)
  block_steps = worked_out.steps
    .filter(step => step.stage is :block)
    .map(step => Summary { step_count: 1, text: step.text })
  top_steps = steps.summaries_for_top(planned, worked_out.top_work)
  sections = [
    block_section(planned, worked_out),
    top_section(planned),
    cutting_section(planned, worked_out),
    ["SEWING THE BLOCK", "Make {planned.top.blocks_to_make()}. [3] is what step 3 made."]
      + mirror_note(planned)
      + numbered(block_steps, first: 1),
    ["SEWING THE TOP"] + numbered(top_steps, first: block_steps.size + 1),
  ]
  sections.map(lines => lines.join("\n")).join("\n\n")
}

fn block_section(planned: Design, worked_out: Pattern) -> List<Text> {
  var frame = Frame.new(diagram_size)
  var drawing = block_picture.draw(planned.block, frame, (_, _) => fabric.rgb(0xffffff))
  drawing.add_letters(planned.block)
  drawing.mark_insets(worked_out)
  drawing.show(edit frame)

  var lines: List<Text> = [
    "THE BLOCK",
    "{inches.text(planned.block_size)} square. {worked_out.verdict()}.",
  ]
  for line in frame.text().lines() {
    if not line.is_blank() { lines.push(line) }
  }

  lines.push(
    "Corners are (across, down), on a grid of {planned.block.grid} × {planned.block.grid} squares."
  )
  for index, patch in planned.block.patches {
    corners = patch.outline.corners.map(corner => "({corner.x}, {corner.y})").join(" ")
    lines.push("  {patch_name(index).pad_end(3)} {planned.fabric_name(patch.fabric)}: {corners}")
  }

  lines
}

fn top_section(planned: Design) -> List<Text> {
  var lines: List<Text> = [
    "THE TOP",
    "{planned.finished_size()}. Arrows point to each block's top. ′ is a mirrored block, and · is plain.",
  ]
  for row in planned.top.cells.chunks(planned.top.columns) {
    lines.push("  {row.map(cell => symbol(cell)).join(" ").trim_end()}")
  }

  lines + map_key(planned)
}

// Names just the parts that the top has pieces of.
fn map_key(planned: Design) -> List<Text> {
  var lines = List<Text>()
  if planned.top.plain_count() > 0 {
    lines.push("Plain squares: {planned.fabric_name(planned.top.plain_fabric)}")
  }

  (pieces, chosen) = (setting.pieces(planned), planned.finishing)
  for part in Part.all {
    piece = pieces.first_where(laid => laid.place.part() == part) else continue
    size = if chosen.width(part) is some(width) {
      "{inches.text(width)} wide"
    } else {
      "{inches.text(piece.width)} square"
    }

    lines.push("{part.title}: {size}, {planned.fabric_name(piece.fabric(chosen))}")
  }

  lines
}

fn symbol(cell: Stamp?) -> Text {
  used = cell else return "· "
  "{["↑", "→", "↓", "←"][used.turns]}{if used.is_mirrored { "′" } else { " " }}"
}

fn cutting_section(planned: Design, worked_out: Pattern) -> List<Text> {
  proved require cutting.is_list_for(worked_out.cutting_list, planned)

  var lines: List<Text> = ["CUTTING LIST"]
  lines.append(cutting.legend(planned.finishing, worked_out.cutting_list))
  lines.append(worked_out.cautions(planned))
  for entry in worked_out.cutting_list {
    lines.push("\n{planned.fabric_name(entry.fabric)}: {entry.amount()}")
    for (heading, directions) in entry.in_words() {
      lines.push("  {heading}")
      for direction in directions { lines.push("    {direction}") }
    }
  }

  if worked_out.backing is some(back) {
    lines.push("\n{back.heading()}")
    for direction in back.directions() { lines.push("  {direction}") }
  }

  lines
}

fn mirror_note(planned: Design) -> List<Text> {
  if planned.top.block_count(is_mirrored: true) == 0 { return [] }
  ["For a mirrored block, lay out the mirror image of the diagram, and follow the same steps."]
}

fn numbered(summaries: [Summary], first: Size) -> List<Text> {
  var lines = List<Text>(), next = first
  for summary in summaries {
    last = next + summary.step_count - 1
    lines.push("  {if last == next { "{next}" } else { "{next}-{last}" }}. {summary.text}")
    next = last + 1
  }

  if lines.is_empty() { ["  There's nothing to sew."] } else { lines }
}

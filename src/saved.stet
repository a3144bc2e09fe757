// A design as it's kept in a file.
import json { Json }
import system
import ./block { Block, FabricId, Grid, Patch }
import ./design { BlockSize, Design, Fabrics }
import ./fabric { Color, Fabric, UsableWidth, usual_width }
import ./finishing { Finishing }
import ./geometry { Coordinate, Point, Polygon }
import ./stamp { Stamp }
import ./top { Span, Top }

data SavedDesign {
  block_eighths: BlockSize,
  grid: Grid,
  fabrics: List<SavedFabric>,
  patches: List<SavedPatch>,
  plain_fabric: FabricId,
  // A null is a plain square.
  rows: List<List<Stamp?>>,
  // Older files don't have this.
  finishing: Finishing = Finishing {},
}

// Older files don't have the width.
data SavedFabric { name: Text, color: Text, usable_eighths: UsableWidth = usual_width }

data SavedPatch { fabric: FabricId, corners: List<(Coordinate, Coordinate)> }

SavedDesign is Json { is_saved = true }

pub data Invalid { reason: LogLine }

pub fn encode(kept: Design) -> Text {
  written = SavedDesign {
    block_eighths: kept.block_size,
    grid: kept.block.grid,
    fabrics: kept.fabrics.map(cloth => SavedFabric {
      name: cloth.name,
      color: cloth.color.code(),
      usable_eighths: cloth.usable,
    }),
    patches: kept.block.patches.map(patch => SavedPatch {
      fabric: patch.fabric,
      corners: patch.outline.corners.map(corner => (corner.x, corner.y)),
    }),
    plain_fabric: kept.top.plain_fabric,
    rows: kept.top.cells.chunks(kept.top.columns).map(row => copy row),
    finishing: kept.finishing,
  }

  "{escape_for_terminal(json.encode(written))}\n"
}

// A design that can't be saved is printed, and JSON lets some control characters through.
fn escape_for_terminal(compact_json: Str) -> Text {
  var escaped = ""
  for letter in compact_json.chars {
    if letter.is_unsafe_to_print() {
      for unit in "{letter}".to_utf16() { escaped.add("\\u{Int(unit).hex(4)}") }
    } else {
      escaped.push_char(letter)
    }
  }

  escaped
}

pub fn decode(bytes: [u8]) -> Design {
  written = json.decode_saved<SavedDesign>(bytes) catch e { fail Invalid { reason: "{e}" } }
  patches = written.patches.map(patch => decode_patch(patch))
  Design {
    block: Block.of(written.grid, patches) catch flaw {
      fail Invalid { reason: system.unquoted_line(flaw.message) }
    },
    block_size: written.block_eighths,
    fabrics: Fabrics.of(written.fabrics.map(cloth => decode_fabric(cloth)))
      else fail Invalid { reason: "it needs {block.fabric_count} fabrics" },
    top: decode_top(written.rows, written.plain_fabric),
    finishing: written.finishing,
  }
}

fn decode_patch(written: SavedPatch) -> Patch {
  found = Polygon.around(written.corners.map(((x, y)) => Point { x, y }))
  if found is some(outline) and outline.corners.size == written.corners.size {
    return Patch { outline, fabric: written.fabric }
  }

  fail Invalid { reason: "a patch isn't a rectangle or a triangle" }
}

fn decode_fabric(written: SavedFabric) -> Fabric {
  color = Color.from_code(written.color)
    else fail Invalid { reason: "{written.color} isn't a color" }
  Fabric { name: written.name, color, usable: written.usable_eighths }
}

fn decode_top(cells: [List<Stamp?>], plain_fabric: FabricId) -> Top {
  wrong_size = Invalid { reason: "each side of a top has from 1 to {top.max_span} blocks" }

  rows = Span.of(cells.size) else fail wrong_size
  columns = Span.of(cells[0].size) else fail wrong_size
  if cells.any(row => row.size != columns) {
    fail Invalid { reason: "the top's rows differ in length" }
  }

  Top.filled(columns, rows, plain_fabric, (column, row) => cells[row][column])
}

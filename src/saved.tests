import ./printout
import ./random_blocks { Moves, drafted_by }
import ./reading
import ./samples { Sample }

test "a design reads back as it was" (
  start: Sample,
  moves: Moves,
  block_size: BlockSize,
  cloth: Fabric,
  cells: [Stamp?; 6],
  plain_fabric: FabricId,
  chosen: Finishing,
) {
  var kept = Design {
    ..Design.starter(),
    block: drafted_by(start, moves),
    block_size,
    top: Top.filled(2, 3, plain_fabric, (column, row) => cells[2 * row + column]),
    finishing: chosen,
  }

  kept.fabrics[3] = cloth
  expect decode(encode(kept)) == kept
}

// Returns why a small design is refused once `from` is changed to `to` in its file.
fn complaint(from: Str, to: Str) -> Text {
  small = Design {
    ..Design.starter(),
    block: Block.plain(2, 0),
    top: Top.laid_out(:empty, 2, 2, 0),
  }

  expect encode(small).contains(from)
  _ = decode(encode(small).replace(from, to)) catch e { return "{e.reason}" }
  "nothing"
}

test "a damaged design is refused, with the reason" {
  expect complaint(`"grid":2`, `"grid":3`) == "the patches leave a gap"
  expect complaint(`"grid":2`, `"grid":1`) == "a patch reaches outside the block"
  expect complaint(`"grid":2`, `"grid":0`).contains("grid")
  expect complaint(`"patches":[`, `"patches":[{"fabric":0,"corners":[[0,0],[1,0],[0,1]]},`)
    == "two patches overlap"
  expect complaint("[2,2],", each("[1,1],", "[2,1],", "[2,2],[1,1],"))
    == "a patch isn't a rectangle or a triangle"
  expect complaint(`"fabric":0`, `"fabric":8`).contains("fabric")
  expect complaint(`{"name":"Cream","color":"#f3e9d2","usable_eighths":320},`, "")
    == "it needs 8 fabrics"
  expect complaint("#f3e9d2", "beige") == `"beige" isn't a color`
  expect complaint("[[null,null],", "[[null],") == "the top's rows differ in length"
  expect complaint("[[null,null],[null,null]]", each("[]", "[[]]")).contains("from 1 to 60 blocks")
  expect complaint(`"grid":2`, `"grid":2,"border":4`).contains("a newer one may have saved it")
  for width in [2, 17, 98] {
    expect complaint(`"width":16`, "\"width\":{width}").contains("width")
  }

  for usable in [0, 17 * 8, 34 * 8 + 4, 61 * 8] {
    expect complaint(":320", ":{usable}").contains("usable_eighths")
  }
}

// It's from before there was finishing, or a width for each fabric.
fn older_design() -> Design {
  fabrics = List.filled(8, `{"name":"Cream","color":"#f3e9d2"}`).join(",")
  decode(
    `{"block_eighths":96,"grid":1,"fabrics":[`
      + fabrics
      + `],"patches":[{"fabric":0,"corners":[[0,0],[1,0],[1,1],[0,1]]}],`
      + `"plain_fabric":0,"rows":[[null,{"turns":1,"is_mirrored":false}]]}`
  )
}

test "a design from before there were widths opens with every fabric at 40\"" {
  expect older_design().fabrics.all(cloth => cloth.usable == 40 * 8)
}

test "a design from before there were widths has the cutting list that it had then" {
  opened = decode(encode(Design.starter()).replace(`,"usable_eighths":320`, ""))
  expect reading.between(printout.text(opened), "CUTTING LIST\n", "\n\nSEWING") == """
    Sizes include ¼" seam allowances. Yardage is for the top alone, from fabric with 40" usable.
    Cut with the right side up. A′ is the mirror image of patch A.

    Cream (fabric 1): 2⅝ yd
      288 half-square triangles for A, C, F, G, I, J
        Cut 144 at 4⅞" × 4⅞", from 18 strips 4⅞" wide.
        Cut each in half diagonally.

    Indigo (fabric 2): 3⅛ yd
      48 half-square triangles for E
        Cut 24 at 12⅞" × 12⅞", from 8 strips 12⅞" wide.
        Cut each in half diagonally.

    Turkey red (fabric 3): ⅞ yd
      96 half-square triangles for D, H
        Cut 48 at 4⅞" × 4⅞", from 6 strips 4⅞" wide.
        Cut each in half diagonally.

    Cheddar (fabric 4): ½ yd
      48 half-square triangles for B
        Cut 24 at 4⅞" × 4⅞", from 3 strips 4⅞" wide.
        Cut each in half diagonally.
    """
}

test "a design from before there was finishing opens with every part off, at 2\" in fabric 2" {
  opened = older_design().finishing
  part = each(finishing.Part.all)
  expect not opened.is_on(part)
  expect opened.fabric(part) == if part is :backing { none } else { 1 }
  expect opened.width(part)
    == if part is :sashing | :inner_border | :outer_border { 16 } else { none }
}

test "no character that's unsafe to print gets into the JSON or the printout, and none is lost" {
  var kept = Design.starter()
  for code in 0..=0x10ffff {
    if Char.of(u32(code)) is some(letter) and letter.is_unsafe_to_print() {
      kept.fabrics[0].name.push_char(letter)
    }
  }

  written = each(encode(kept), printout.text(kept))
  expect written.char_list().all(letter => letter == '\n' or not letter.is_unsafe_to_print())
  expect decode(encode(kept)) == kept
}

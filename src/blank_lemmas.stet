// The lemmas that blank.stet's claims need.
part of blank

proof fn one_side_is_short(across: Int, down: Int, divisor: Int, grid: Int) {
  claim if divisor > 0 and across * down <= grid * grid * grid * grid * divisor {
    across <= grid * grid or down <= grid * grid * divisor
  }
}

proof fn a_shape_fits_where_its_blank_does(cut: Blank, finished: Shape, scale: Scale, width: Int) {
  require finished.has_longest_first(), cut.has_room_for(finished, scale)
  require if finished is :triangle(longest, _, _) { longest >= 0 }
  claim if cut.short <= width { fits_across(finished, scale, width) }

  if cut.short <= width and finished is :triangle(a, b, c) {
    allowance.a_half_has_room_across(scale, cut.long, cut.short, b, c)
    allowance.a_half_has_room_across(scale, cut.short, cut.long, b, c)
    allowance.a_quarter_has_room_across(scale, cut.short, a)
    a_triangle_is_narrowest_on_its_longest_side(a, b, c, scale, cut.short)
  }
}

// Where there's room for any side or any height, there's room for the height on the longest side.
proof fn a_triangle_is_narrowest_on_its_longest_side(
  a: Int,
  b: Int,
  c: Int,
  scale: Scale,
  width: Int,
) {
  require a >= max(b, c), a >= 0
  claim every side in [a, b, c] {
    if scale.has_room_across(width, side, 1)
        or scale.has_room_across(width, heron(a, b, c), 4 * side) {
      scale.has_room_across(width, heron(a, b, c), 4 * a)
    }
  }

  room = ((width - 4) * scale.grid) * ((width - 4) * scale.grid)
  unit = scale.block_size * scale.block_size
  least = min(b, c)

  // The height on the longest side is no more than either of the other sides.
  no_height_is_more_than_a_side(a, c, b)
  allowance.scaling_keeps_order(unit, heron(a, b, c), 4 * a * least)
  allowance.scaling_keeps_order(4 * a, least * unit, room)
  allowance.scaling_keeps_order(room, 4 * b, 4 * a)
}

proof fn no_height_is_more_than_a_side(base: Int, side: Int, other: Int) {
  claim heron(base, side, other) <= 4 * base * side

  along = base + side - other
  prove heron(base, side, other) == 4 * base * side - along * along
  allowance.squares_keep_order(0, along.abs())
}

// The design on the table, and what the quilter can do to it. This module doesn't know which key
// does what, or anything about the screen.
import ./block { Block, FabricId, Grid }
import ./design { BlockSize, Design }
import ./direction { Direction }
import ./drafting { Choice, Edit }
import ./fabric { Fabric }
import ./finishing { Part, Width }
import ./history { Change, History, Loss }
import ./inches
import ./pattern { Pattern }
import ./samples { Sample }
import ./stamp { Stamp }
import ./top { Layout, Span, Top }

// A row of keys that each went to the next bed. `hers` is the top that she had before the first,
// and `last_key` is the number of the latest.
type BedRow { hers: Top, last_key: Int }

pub type App {
  pub readonly design: Frozen<Design>,
  pub readonly pattern: Frozen<Pattern>,
  history: History = History.new(),
  // Her keys are numbered as they come, and this is the one that's being handled.
  key_number: Int = 0,
  // The row that led to this design, if one did.
  bed_row: BedRow? = none,
  pub readonly selected_patch: Size = 0,
  // A column and a row of the top.
  pub readonly selected_square: (Size, Size) = (0, 0),
  pub readonly stamp_in_hand: Stamp = Stamp {},
  // Says why the last key did nothing, or what it cost her.
  pub readonly notice: Text = "",
}
  // The screens show this pattern, and no change, undo or redo leaves it behind the design.
  claim @pattern.value.is_for(@design.value)
  claim if @bed_row is some(row) { @design.top.is_resized_from(row.hers) }
  // Unless she stamps over it, no new change takes a block out of her own layout without a word.
  claim every pub method except [stamp_square, undo, redo] {
    if (old @design.top).is_her_own() and not @design.top.has_blocks_of(old @design.top) {
      not @notice.is_empty()
    }
  }
  // There's never a step that does nothing, to undo or to redo.
  claim every pub method {
    if (old self).has_no_empty_step() { @has_no_empty_step() }
  }

spec fn App.has_no_empty_step(self) -> Bool { @history.has_no_empty_step(@design.value) }

pub fn App.new(take opened: Design) -> App {
  claim result.has_no_empty_step()

  App { pattern: Frozen.of(Pattern.of(opened)), design: Frozen.of(opened) }
}

// Makes a step that she can undo, unless the design is as it was.
fn App.change(edit self, take changed: Design, loss: Loss? = none) {
  claim @design.value == changed

  if changed == @design.value { return }
  made = Change { before: @design, after: Frozen.of(changed), loss }
  @history.add(made)
  @put_on_table(made.after, loss)
}

fn App.change_block(edit self, take changed: Block) {
  @change(Design { ..@design.value, block: changed })
}

fn App.change_top(edit self, take changed: Top, loss: Loss? = none) {
  claim @design.top == changed
  claim if loss is not none and changed != old @design.top { not @notice.is_empty() }

  @change(Design { ..@design.value, top: changed }, loss)
}

fn App.put_on_table(
  edit self,
  take next: Frozen<Design>,
  loss: Loss? = none,
  take bed_row: BedRow? = none,
) {
  proved require if bed_row is some(row) { next.top.is_resized_from(row.hers) }

  @pattern = Frozen.of(@pattern.value.after_change(@design.value, next.value))
  @design = next
  @bed_row = bed_row
  if loss is some(lost) { @notice = lost.message }
  if @selected_patch >= @design.block.patches.size { @selected_patch = 0 }
  @select_square(@selected_square.0, @selected_square.1)
}

pub fn App.undo(edit self) {
  claim if (old self).has_no_empty_step() {
    if (old @history.done).is_empty() {
      @notice == "There's nothing to undo."
    } else {
      @design.value != old @design.value
    }
  }

  undone = @history.undo() else return @refuse("There's nothing to undo.")
  @put_on_table(undone.before)
}

pub fn App.redo(edit self) {
  claim if (old self).has_no_empty_step() {
    if (old @history.undone).is_empty() {
      @notice == "There's nothing to redo."
    } else {
      @design.value != old @design.value
    }
  }

  redone = @history.redo() else return @refuse("There's nothing to redo.")
  @put_on_table(redone.after, redone.loss)
}

pub fn App.refuse(edit self, reason: Str) { @notice = reason }

// This comes before every key, even one that does nothing.
pub fn App.begin_key(edit self) {
  @key_number += 1
  @notice.clear()
}

pub fn App.select_neighbor(edit self, toward: Direction) {
  if direction.neighbor(@design.block, @selected_patch, toward) is some(next) {
    @selected_patch = next
  }
}

// Goes through the patches by letter, which reaches even a sliver that the arrows miss.
pub fn App.select_by_letter(edit self, step: Int) {
  @selected_patch = (@selected_patch + step).floor_mod(@design.block.patches.size)
}

pub fn App.paint(edit self, id: FabricId) {
  @change_block(@design.block.painted(@selected_patch, id))
}

// Returns the ways to cut the selected patch, and says why if there are none.
pub fn App.offer_cuts(edit self) -> List<Choice> {
  choices = drafting.cuts(@design.block, @selected_patch)
  if choices.is_empty() { @refuse("This patch is too small to cut on this grid.") }
  choices
}

pub fn App.offer_joins(edit self) -> List<Choice> {
  choices = drafting.joins(@design.block, @selected_patch)
  if choices.is_empty() {
    @refuse("No neighbor makes a rectangle or a triangle with this patch.")
  }

  choices
}

pub fn App.apply(edit self, chosen: Edit) {
  edited = @design.block.replaced(chosen.removed, chosen.added) catch flaw {
    panic("after an edit that was offered, {flaw.message}")
  }

  @change_block(edited)
  @selected_patch =
    edited.patches.find_where(patch => chosen.added.has(patch)) else panic("an edit adds a patch")
}

pub fn App.start_from(edit self, sample: Sample) {
  @change_block(sample.drafted())
  @selected_patch = 0
}

// Takes the finished block's size to the next whole half inch above or below.
pub fn App.resize_block(edit self, step: Int) {
  // It gets nearer to each half inch that lies that way, and passes none. So she can reach any size
  // that she's offered.
  claim every size: BlockSize {
    if size % 4 == 0 and step > 0 and old @design.block_size < size {
      old @design.block_size < @design.block_size <= size
    }
  }

  claim every size: BlockSize {
    if size % 4 == 0 and step < 0 and size < old @design.block_size {
      size <= @design.block_size < old @design.block_size
    }
  }

  half_inch = inches.per_inch / 2
  halves = if step > 0 {
    @design.block_size / half_inch + 1
  } else {
    (@design.block_size - 1) / half_inch
  }

  block_size =
    BlockSize.of(halves * half_inch) else return @refuse("A block is from 2\" to 36\" square.")
  @change(Design { ..@design.value, block_size })
}

// Moves to the next finer or coarser grid that has a point for every corner of every patch.
pub fn App.change_grid(edit self, step: Int) {
  var candidate = @design.block.grid + step
  while Grid.of(candidate) is some(grid) {
    if @design.block.on_grid(grid) is some(moved) { return @change_block(moved) }
    candidate += step
  }

  @refuse(
    "No {if step > 0 { "finer" } else { "coarser" }} grid, from 1 to {block.max_grid}, fits these patches."
  )
}

// The cursor stops at the edges of the top.
fn App.select_square(edit self, column: Int, row: Int) {
  @selected_square = (column.clamp(0, @design.top.columns - 1), row.clamp(0, @design.top.rows - 1))
}

pub fn App.move_on_top(edit self, toward: Direction) {
  @select_square(@selected_square.0 + toward.x, @selected_square.1 + toward.y)
}

// Turning and mirroring act on the block under the cursor, or on the stamp in hand if there's none.
pub fn App.stamp_to_alter(self) -> Stamp {
  @design.top.at(@selected_square.0, @selected_square.1) else @stamp_in_hand
}

// None makes the square plain. A stamp stays in hand, to be used again.
pub fn App.stamp_square(edit self, cell: Stamp?) {
  if cell is some(used) { @stamp_in_hand = used }
  var stamped = @design.top
  stamped.put(@selected_square.0, @selected_square.1, cell)
  @change_top(stamped)
}

pub fn App.choose_plain_fabric(edit self, id: FabricId) {
  var recolored = @design.top
  recolored.plain_fabric = id
  @change_top(recolored)
}

pub fn App.next_layout(edit self) {
  current = @design.top
  later = if current.layout() is some(layout) {
    Layout.all[Int(layout) + 1..]
  } else {
    Layout.all[..]
  }

  // On a small top, two layouts can be the same, and `layout()` only knows the earlier one.
  next =
    later.first_where(layout => current.with_layout(layout).layout() == layout) else Layout.all[0]
  @change_top(current.with_layout(next), if current.is_her_own() { :replaced } else { none })
}

// Each bed in a row resizes the top that she had before the first, so a small bed on the way costs
// her nothing. Any other key ends the row.
pub fn App.next_bed(edit self) {
  (columns, rows) = @design.value.blocks_for_next_bed()
  hers = if @bed_row is some(row) and row.last_key == @key_number - 1 {
    row.hers
  } else {
    @design.top
  }

  (resized, loss) = resize_top(hers, columns, rows)
  made = Change {
    before: @design,
    after: Frozen.of(Design { ..@design.value, top: resized }),
    loss,
  }

  // Undo skips a bed on the way that dropped blocks, so that one undo always brings them back.
  if hers.drops_blocks_at(@design.top.columns, @design.top.rows) {
    @history.extend_last(made)
  } else {
    @history.add(made)
  }

  @put_on_table(made.after, loss, BedRow { hers, last_key: @key_number })
}

pub fn App.grow_top(edit self, more_columns: Int, more_rows: Int) {
  (some(columns), some(rows)) = (
    Span.of(@design.top.columns + more_columns),
    Span.of(@design.top.rows + more_rows),
  ) else return @refuse("Each side of a top has from 1 to {top.max_span} blocks.")
  (resized, loss) = resize_top(@design.top, columns, rows)
  @change_top(resized, loss)
}

// Returns the top at that size, and what that costs her.
fn resize_top(from: Top, columns: Span, rows: Span) -> (Top, Loss?) {
  claim result.0.is_resized_from(from)
  claim if from.is_her_own() and result.1 is none { result.0.has_blocks_of(from) }

  (from.resized(columns, rows), if from.drops_blocks_at(columns, rows) { :dropped } else { none })
}

pub fn App.toggle_part(edit self, part: Part) {
  var changed = @design.value
  changed.finishing.toggle(part)
  @change(changed)
}

pub fn App.choose_part_fabric(edit self, part: Part, id: FabricId) {
  var changed = @design.value
  edit chosen = changed.finishing.fabric(part) else return @refuse("Backing is bought separately.")
  chosen = id
  @change(changed)
}

// Makes sashing or a border a quarter of an inch wider or narrower.
pub fn App.resize_part(edit self, part: Part, step: Int) {
  var changed = @design.value
  edit width = changed.finishing.width(part)
    else return @refuse("Only sashing and borders have a width to set.")
  width = Width.of(width + step * inches.per_inch / 4)
    else return @refuse(`Sashing and borders are from ½" to 12" wide.`)
  @change(changed)
}

pub fn App.set_fabric(edit self, id: FabricId, take cloth: Fabric) {
  var changed = @design.value
  changed.fabrics[id] = cloth
  @change(changed)
}

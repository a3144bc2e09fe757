// The design on the table, its history, and what the quilter can do to it. This module knows
// nothing about keys or the screen.
import ./block { Block, FabricId, Grid }
import ./design { BlockSize, Design }
import ./direction { Direction }
import ./drafting { Choice, Edit }
import ./inches
import ./samples { Sample }

pub type App {
  pub readonly design: Frozen<Design>,
  past: List<Frozen<Design>> = [],
  future: List<Frozen<Design>> = [],
  pub readonly selected_patch: Size = 0,
  // Says why the last key did nothing.
  pub notice: Text = "",
}

pub fn App.new(take opened: Design) -> App { App { design: Frozen.of(opened) } }

// Every change to the design comes through here, so every change can be undone.
fn App.change(edit self, take changed: Design) {
  if changed == @design.value { return }
  @past.push(@design)
  @future.clear()
  @put_on_table(Frozen.of(changed))
}

fn App.change_block(edit self, take changed: Block) {
  @change(Design { ..@design.value, block: changed })
}

fn App.put_on_table(edit self, take next: Frozen<Design>) {
  @design = next
  if @selected_patch >= @design.block.patches.size { @selected_patch = 0 }
}

pub fn App.undo(edit self) {
  earlier = @past.pop() else return @refuse("There's nothing to undo.")
  @future.push(@design)
  @put_on_table(earlier)
}

pub fn App.redo(edit self) {
  later = @future.pop() else return @refuse("There's nothing to redo.")
  @past.push(@design)
  @put_on_table(later)
}

fn App.refuse(edit self, reason: Str) { @notice = reason }

pub fn App.select_neighbor(edit self, toward: Direction) {
  if direction.neighbor(@design.block, @selected_patch, toward) is some(next) {
    @selected_patch = next
  }
}

// Goes through the patches by letter, which reaches even a sliver that the arrows miss.
pub fn App.select_by_letter(edit self, step: Int) {
  @selected_patch = (@selected_patch + step).floor_mod(@design.block.patches.size)
}

pub fn App.paint(edit self, id: FabricId) {
  @change_block(@design.block.painted(@selected_patch, id))
}

// Returns the ways to cut the selected patch, and says why if there are none.
pub fn App.offer_cuts(edit self) -> List<Choice> {
  choices = drafting.cuts(@design.block, @selected_patch)
  if choices.is_empty() { @refuse("This patch is too small to cut on this grid.") }
  choices
}

pub fn App.offer_joins(edit self) -> List<Choice> {
  choices = drafting.joins(@design.block, @selected_patch)
  if choices.is_empty() {
    @refuse("No neighbor makes a rectangle or a triangle with this patch.")
  }

  choices
}

pub fn App.apply(edit self, chosen: Edit) {
  edited = @design.block.replaced(chosen.removed, chosen.added) catch flaw {
    panic("after an edit that was offered, {flaw.message}")
  }

  @change_block(edited)
  @selected_patch =
    edited.patches.find_where(patch => chosen.added.has(patch)) else panic("an edit adds a patch")
}

pub fn App.start_from(edit self, sample: Sample) {
  @change_block(sample.drafted())
  @selected_patch = 0
}

// Makes the finished block half an inch larger or smaller.
pub fn App.resize_block(edit self, step: Int) {
  block_size = BlockSize.of(@design.block_size + step * inches.per_inch / 2)
    else return @refuse("A block is from 2\" to 36\" square.")
  @change(Design { ..@design.value, block_size })
}

// Moves to the next finer or coarser grid that has a point for every corner of every patch.
pub fn App.change_grid(edit self, step: Int) {
  var candidate = @design.block.grid + step
  while Grid.of(candidate) is some(grid) {
    if @design.block.on_grid(grid) is some(moved) { return @change_block(moved) }
    candidate += step
  }

  @refuse(
    "No {if step > 0 { "finer" } else { "coarser" }} grid, from 1 to {block.max_grid}, fits these patches."
  )
}

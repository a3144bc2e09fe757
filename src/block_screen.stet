// The screen on which a block is drafted.
import extra/term_ui as ui
import extra/tui { Frame, Style }
import ./app { App }
import ./block { Block, patch_name }
import ./block_picture { BlockPicture }
import ./drafting { Choice, Edit }
import ./inches
import ./samples { Sample }
import ./widgets { heading_style, highlight, hints, warning_style }

pub type BlockScreen { menu: Menu? = none, browsed_sample: Size? = none }

// The cuts or joins on offer. The one that's highlighted is shown on the block until it's made.
type Menu { title: Text, choices: List<Choice>, choice: Size = 0, place: Size = 0 }

pub fn BlockScreen.new() -> BlockScreen { BlockScreen {} }

// While it's busy, nothing else may change the design.
pub fn BlockScreen.is_busy(self) -> Bool { @menu is not none or @browsed_sample is not none }

pub fn BlockScreen.show(edit self, edit state: App) {
  if @browsed_sample is some(position) { return @browse_samples(edit state, position) }
  if edit @menu is some(menu) {
    widgets.picture_with_sidebar(
      (edit frame) => draw_preview(edit frame, state, menu.chosen()),
      () => menu.sidebar(),
    )
    if menu.handle_keys(edit state) { @menu = none }
    return
  }

  widgets.picture_with_sidebar((edit frame) => draw(edit frame, state), () => sidebar(state))
  @handle_keys(edit state)
}

fn draw_plain(drafted: Block, frame: Frame, state: App) -> BlockPicture {
  block_picture.draw(drafted, frame, (_, patch) => state.design.value.color(patch.fabric))
}

fn draw_preview(edit frame: Frame, state: App, pending: Edit) {
  drafted = state.design.block
  var drawing = draw_plain(drafted, frame, state)
  for patch in pending.added {
    drawing.fill(patch.outline, state.design.value.color(patch.fabric))
  }

  for patch in pending.added { drawing.stitch_around(patch.outline, highlight) }
  drawing.add_letters(drafted)
  drawing.show(edit frame)
}

fn draw(edit frame: Frame, state: App) {
  drafted = state.design.block
  var drawing = draw_plain(drafted, frame, state)
  selected = drafted.patches[state.selected_patch].outline
  drawing.stitch_around(selected, highlight)
  drawing.mark_insets(state.pattern.value)
  drawing.add_letters(drafted)
  drawing.flag(selected.center(), patch_name(state.selected_patch), highlight)
  drawing.show(edit frame)
}

fn sidebar(state: App) {
  drafted = state.design.block
  patch = drafted.patches[state.selected_patch]
  patch_count = drafted.patches.size.with_noun("patch", "patches")
  ui.label("{inches.text(state.design.block_size)} block, {patch_count}", style: heading_style)
  ui.label("on a grid of {drafted.grid} × {drafted.grid} squares")
  widgets.verdict(state.pattern.value)
  if state.pattern.misfit is some(misfit) { ui.text(misfit.warning(), style: warning_style) }
  ui.label("")
  ui.label(
    "Patch {patch_name(state.selected_patch)}: {state.design.fabrics[patch.fabric].name}",
    style: heading_style,
  )
  ui.label("")
  widgets.palette(state.design.value)
  ui.spacer()
  hints([("←↑↓→", "or"), ("[ ]", "choose a patch")])
  hints([("1-8", "color"), ("c", "cut"), ("j", "join")])
  hints([("+ -", "size"), ("g G", "finer, coarser grid")])
  hints([("n", "new block")])
}

fn BlockScreen.handle_keys(edit self, edit state: App) {
  if widgets.pressed_arrow() is some(toward) { state.select_neighbor(toward) }
  if ui.is_pressed(:char('[')) { state.select_by_letter(-1) }
  if ui.is_pressed(:char(']')) { state.select_by_letter(1) }
  if widgets.pressed_fabric() is some(id) { state.paint(id) }
  if ui.is_pressed(:char('c')) { @menu = Menu.of("Cut", state.offer_cuts()) }
  if ui.is_pressed(:char('j')) { @menu = Menu.of("Join", state.offer_joins()) }
  if ui.is_pressed(:char('+')) or ui.is_pressed(:char('=')) { state.resize_block(1) }
  if ui.is_pressed(:char('-')) { state.resize_block(-1) }
  if ui.is_pressed(:char('g')) { state.change_grid(1) }
  if ui.is_pressed(:char('G')) { state.change_grid(-1) }
  if ui.is_pressed(:char('n')) { @browsed_sample = 0 }
}

fn BlockScreen.browse_samples(edit self, edit state: App, position: Size) {
  browsed = Sample.all[position]
  widgets.picture_with_sidebar(
    (edit frame) => draw_plain(browsed.drafted(), frame, state).show(edit frame),
    () => {
      ui.label("New block", style: heading_style)
      for sample in Sample.all {
        ui.label(" {sample.title}", style: Style { reverse: sample == browsed })
      }

      ui.spacer()
      hints([("↑↓", "choose"), ("Enter", "use"), ("Esc", "cancel")])
    },
  )

  if widgets.pressed_arrow() is some(toward) {
    @browsed_sample = (position + toward.y).floor_mod(Sample.all.size)
  }

  if ui.is_pressed(:escape) { @browsed_sample = none }
  if ui.is_pressed(:enter) {
    state.start_from(browsed)
    @browsed_sample = none
  }
}

fn Menu.of(title: Str, take choices: List<Choice>) -> Menu? {
  if choices.is_empty() { return none }
  var menu = Menu { title, choices }
  menu.choose(0)
  menu
}

// A cut that can slide starts in the middle, where it's most often wanted.
fn Menu.choose(edit self, choice: Size) {
  @choice = choice
  @place = (@choices[choice].edits.size - 1) / 2
}

fn Menu.chosen(self) -> Edit { @choices[@choice].edits[@place] }

fn Menu.sidebar(self) {
  ui.label(@title, style: heading_style)
  for index, choice in @choices {
    is_chosen = index == @choice
    place = if is_chosen and choice.edits.size > 1 {
      " {@place + 1}/{choice.edits.size}"
    } else {
      ""
    }

    ui.label(" {choice.title}{place}", style: Style { reverse: is_chosen })
  }

  ui.spacer()
  hints([("↑↓", "choose"), ("←→", "slide")])
  hints([("Enter", @title.lower_ascii()), ("Esc", "cancel")])
}

// Returns true when the menu is done with.
fn Menu.handle_keys(edit self, edit state: App) -> Bool {
  if widgets.pressed_arrow() is some(toward) {
    if toward.y != 0 { @choose((@choice + toward.y).floor_mod(@choices.size)) }
    @place = (@place + toward.x).floor_mod(@choices[@choice].edits.size)
  }

  if ui.is_pressed(:enter) {
    state.apply(@chosen())
    return true
  }

  ui.is_pressed(:escape)
}

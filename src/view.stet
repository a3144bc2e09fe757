// The frame around the screens, and the keys that work on all of them.
import extra/term_ui as ui
import extra/tui { Run, Style }
import ./app { App }
import ./block_screen { BlockScreen }
import ./cutting_screen
import ./design { Design }
import ./fabric_screen { FabricScreen }
import ./finishing_screen { FinishingScreen }
import ./sewing_screen { SewingScreen }
import ./top_screen { TopScreen }
import ./widgets

table Screen | title: Str {
  block      | "Block"
  top        | "Quilt top"
  finishing  | "Finishing"
  cutting    | "Cutting list"
  sewing     | "Sewing order"
  fabrics    | "Fabrics"
}

pub type View {
  pub app: App,
  // This is shown for as long as the design can't be saved.
  pub save_problem: Text = "",
  screen: Screen = :block,
  block: BlockScreen = BlockScreen.new(),
  top: TopScreen = TopScreen.new(),
  finishing: FinishingScreen = FinishingScreen.new(),
  sewing: SewingScreen = SewingScreen.new(),
  fabrics: FabricScreen = FabricScreen.new(),
}

pub fn View.new(take opened: Design) -> View { View { app: App.new(opened) } }

// This runs again after every key or timer, so change the state only inside a handler.
pub fn View.show(edit self) {
  // Tab is taken here, since it would otherwise move the focus.
  ui.intercept_keys(event => {
    @app.begin_key()
    :key(:tab, mods) = event else return false
    if not @is_busy() {
      @turn_page(if mods == :shift { -1 } else { 1 })
    }

    true
  })

  @screen_titles()
  match @screen {
    :block => @block.show(edit @app)
    :top => @top.show(edit @app)
    :finishing => @finishing.show(edit @app)
    :cutting => cutting_screen.show(@app)
    :sewing => @sewing.show(@app)
    :fabrics => @fabrics.show(edit @app)
  }

  if not @save_problem.is_empty() { ui.label(@save_problem, style: widgets.warning_style) }
  @status_line()
  if @is_busy() { return }

  if ui.is_pressed(:char('u')) { @app.undo() }
  if ui.is_pressed(:char('U')) { @app.redo() }
  if ui.is_pressed(:char('q')) { ui.quit() }
}

fn View.is_busy(self) -> Bool { @block.is_busy() or @fabrics.is_busy() }

fn View.turn_page(edit self, step: Int) {
  @screen = Screen.all[(Int(@screen) + step).floor_mod(Screen.all.size)]
}

fn View.screen_titles(self) {
  runs = Screen.all.map(screen => Run {
    text: " {screen.title} ",
    style: Style { bold: screen == @screen, reverse: screen == @screen },
  })

  ui.styled_text(runs, wraps: false)
}

fn View.status_line(self) {
  if not @app.notice.is_empty() { return ui.label(@app.notice, style: widgets.warning_style) }
  if @is_busy() { return ui.label("") }
  widgets.hints([("Tab", "next screen"), ("u", "undo"), ("U", "redo"), ("q", "quit")])
}

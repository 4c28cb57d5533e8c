// What each key does.
import extra/term_ui as ui
import extra/tui { Key, Run }
import ./app { App }
import ./drawing { selected_style }
import ./folder { Folder }
import ./pages { Page }
import ./panel_list
import ./parts { Dial }
import ./window { Window }

pub const main_keys = [
  ("f", "seam"),
  ("c", "corner"),
  ("e", "edge"),
  ("b", "batten"),
  ("w", "cloth"),
  ("l", "list"),
  ("s", "save"),
  ("q", "quit"),
  ("?", "help"),
]

// The two keys that turn a dial down and up.
pub table Pair | label: Str | down: Key  | up: Key {
  left_right   | "← →"      | :left      | :right
  down_up      | "↓ ↑"      | :down      | :up
  brackets     | "[ ]"      | :char('[') | :char(']')
  comma_period | ", ."      | :char(',') | :char('.')
}

pub fn pair_for(dial: Dial) -> Pair {
  match dial {
    :swing | :corner_x(_) | :deepest(_) | :batten_length(_) | :cloth_width => :left_right
    :slide | :corner_y(_) | :depth(_) | :batten_height(_) | :overlap => :down_up
    :tilt(_) => :brackets
    :hem(_) | :pocket_width(_) | :least_width => :comma_period
  }
}

pub fn handle(edit window: Window, folder: Folder) {
  selection_keys(edit window.app)
  editing_keys(edit window.app)
  window_keys(edit window, folder)
}

fn selection_keys(edit app: App) {
  if ui.is_pressed(:tab) { app.select_next(1, _ => true) }
  if ui.is_pressed(:tab, mods: :shift) { app.select_next(-1, _ => true) }
  if ui.is_pressed(:char('f')) { app.select_next(1, part => part is :seams) }
  if ui.is_pressed(:char('c')) { app.select_next(1, part => part is :corner(_)) }
  if ui.is_pressed(:char('e')) { app.select_next(1, part => part is :edge(_)) }
  if ui.is_pressed(:char('b')) { app.select_next(1, part => part is :batten(_)) }
  if ui.is_pressed(:char('w')) { app.select_next(1, part => part is :cloth) }
}

fn editing_keys(edit app: App) {
  for dial in app.selected.dials() {
    pair = pair_for(dial)
    if ui.is_pressed(pair.down) { app.turn(dial, -1) }
    if ui.is_pressed(pair.up) { app.turn(dial, 1) }
  }

  if ui.is_pressed(:char('a')) { app.add_batten() }
  if ui.is_pressed(:char('d')) { app.delete_batten() }
  if ui.is_pressed(:char('t')) { app.toggle_throat() }
  if ui.is_pressed(:char('p')) { app.lay_seams_parallel() }
  if ui.is_pressed(:char('x')) { app.lay_seams_square() }
  if ui.is_pressed(:char('u')) { app.undo() }
  if ui.is_pressed(:char('r')) { app.redo() }
  if ui.is_pressed(:char('1')) { app.step = :fine }
  if ui.is_pressed(:char('2')) { app.step = :medium }
  if ui.is_pressed(:char('3')) { app.step = :coarse }
}

fn window_keys(edit window: Window, folder: Folder) {
  if ui.is_pressed(:char('?')) { window.page = Page.of("Keys", pages.help) }
  if ui.is_pressed(:char('l')) {
    window.page = Page.of("Panel list", panel_list.text(window.app.plan.value))
  }

  if ui.is_pressed(:char('s')) { window.save(folder) }
  if ui.is_pressed(:char('q')) { window.quit_or_ask(folder) }
}

// Draws a line of keys, each with its meaning.
pub fn show_hints(hints: [(Str, Str)]) {
  ui.styled_text(hints.flat_map(((key, meaning)) => {
    runs: List<Run> = [Run { text: key, style: selected_style }, Run { text: " {meaning}  " }]
    runs
  }))
}

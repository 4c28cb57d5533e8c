// What the screen shows, and what each key does.
import io
import extra/term_ui as ui
import extra/tui { Key, Run, Style }
import ./app { App, Notice }
import ./drawing { selected_style, warning_style }
import ./ledger { Ledger, Held, Replaced, design_file, list_file, list_path }
import ./folder { Folder }
import ./parts { Dial, Step }
import ./pages { Page }
import ./panel_list
import ./plan { Plan }
import ./units

pub const sidebar_width = 38
const draft_interval = 1s

// More than this would crowd out the panels. The picture and the list still show them all.
const max_warnings_shown = 4

const muted = Style { dim: true }

const main_keys = [
  ("f", "seam"),
  ("c", "corner"),
  ("e", "edge"),
  ("b", "batten"),
  ("w", "cloth"),
  ("l", "list"),
  ("s", "save"),
  ("q", "quit"),
  ("?", "help"),
]

data DialKeys { label: Text, down: Key, up: Key }

// In the order of `Part.dials`.
const dial_keys: List<DialKeys> = [
  DialKeys { label: "← →", down: :left, up: :right },
  DialKeys { label: "↓ ↑", down: :down, up: :up },
  DialKeys { label: "[ ]", down: :char('['), up: :char(']') },
]

// These narrow and widen a pocket, a hem or the least width, wherever its dial comes.
const width_keys = DialKeys { label: ", .", down: :char(','), up: :char('.') }

fn keys_of(dial: Dial, index: Size) -> DialKeys {
  if dial is :pocket_width(_) | :hem(_) | :least_width { width_keys } else { dial_keys[index] }
}

pub fn show(edit state: App, edit ledger: Ledger, folder: Folder) {
  ui.intercept_keys(_ => {
    state.notice = none
    state.is_just_opened = false
    false
  })

  title_bar(state, ledger, folder)
  ui.row(gap: 1, () => {
    ui.canvas((edit frame) => drawing.draw(edit frame, state.plan.value, state.selected))
    ui.column(width: :fixed(sidebar_width), () => {
      selected_part(state)
      warnings(state.plan.value)
      panel_table(state.plan.value)
    })
  })

  status_lines(state, ledger)
  selection_keys(edit state)
  editing_keys(edit state)
  reading_pages(edit state)
  saving(edit state, edit ledger, folder)
}

fn reading_pages(edit state: App) {
  if ui.is_pressed(:char('?')) { state.page = Page.of("Keys", pages.help) }
  if ui.is_pressed(:char('l')) {
    state.page = Page.of("Panel list", panel_list.text(state.plan.value))
  }

  if state.page is some(page) and page.show() { state.page = none }
}

fn saving(edit state: App, edit ledger: Ledger, folder: Folder) {
  if ui.is_pressed(:char('s')) { save(edit state, edit ledger, folder, then_quits: false) }
  if ui.is_pressed(:char('q')) {
    ledger.look(folder)
    if ledger.status(state.plan.design) is :changed {
      state.question = :save_changes
    } else {
      ui.quit()
    }
  }

  match copy state.question {
    some(:save_changes) => quit_dialog(edit state, edit ledger, folder)
    some(:replace(found, then_quits)) => if agrees_to_replace(edit state) {
      save(edit state, edit ledger, folder, then_quits, agreed: found)
    }
    none => {}
  }

  if ui.every("draft", draft_interval) { keep_draft(edit state, edit ledger, folder) }
}

fn keep_draft(edit state: App, edit ledger: Ledger, folder: Folder) {
  set_aside = ledger.keep_draft(folder, state.plan.design) catch e {
    state.notice = Notice { text: "Not saved as a draft: {e}", is_trouble: true }
    return
  }

  if set_aside is some(name) {
    text = "Another draft was put in this folder. It's now {name}."
    state.notice = Notice { text, is_trouble: true }
  }
}

fn save(
  edit state: App,
  edit ledger: Ledger,
  folder: Folder,
  then_quits: Bool,
  agreed: Held? = none,
) {
  state.question = none
  ledger.save(folder, state.plan.value, agreed) catch e {
    match e {
      Replaced(replaced) => {
        state.question = :replace(replaced.found, then_quits)
        if agreed is not none {
          state.notice = Notice { text: "Not saved: it has been changed again.", is_trouble: true }
        }
      }
      io.Error(error) => state.notice = Notice { text: "Not saved: {error}", is_trouble: true }
    }

    return
  }

  text = match list_path(folder) {
    some(path) => "Saved. The panel list is in {path.display()}"
    none => "Saved. This sail's folder has moved, and the panel list is in it."
  }

  state.notice = Notice { text }
  if then_quits { ui.quit() }
}

fn quit_dialog(edit state: App, edit ledger: Ledger, folder: Folder) {
  ui.dialog("quit", "Save your changes?", () => {
    key_hints([("s", "save and quit"), ("n", "don't save"), ("Esc", "go back")])
    if ui.is_pressed(:char('n')) { ui.quit() }
    if ui.is_pressed(:escape) { state.question = none }
    if ui.is_pressed(:char('s')) or ui.is_pressed(:char('y')) {
      save(edit state, edit ledger, folder, then_quits: true)
    }
  })
}

// `s` isn't a yes here, or pressing it twice would answer the question unread.
fn agrees_to_replace(edit state: App) -> Bool {
  var agrees = false
  ui.dialog("replace", "Replace the saved design?", () => {
    ui.text("{design_file} was changed outside this window.")
    key_hints([("y", "yes, replace it"), ("Esc", "go back")])
    if ui.is_pressed(:escape) or ui.is_pressed(:char('n')) { state.question = none }
    agrees = ui.is_pressed(:char('y'))
  })

  agrees
}

fn selection_keys(edit state: App) {
  if ui.is_pressed(:tab) { state.select_next(1, _ => true) }
  if ui.is_pressed(:tab, mods: :shift) { state.select_next(-1, _ => true) }
  if ui.is_pressed(:char('f')) { state.select_next(1, part => part is :seams) }
  if ui.is_pressed(:char('c')) { state.select_next(1, part => part is :corner(_)) }
  if ui.is_pressed(:char('e')) { state.select_next(1, part => part is :edge(_)) }
  if ui.is_pressed(:char('b')) { state.select_next(1, part => part is :batten(_)) }
  if ui.is_pressed(:char('w')) { state.select_next(1, part => part is :cloth) }
}

fn editing_keys(edit state: App) {
  for index, dial in state.selected.dials() {
    keys = keys_of(dial, index)
    if ui.is_pressed(keys.down) { state.turn(dial, -1) }
    if ui.is_pressed(keys.up) { state.turn(dial, 1) }
  }

  if ui.is_pressed(:char('a')) { state.add_batten() }
  if ui.is_pressed(:char('d')) { state.delete_batten() }
  if ui.is_pressed(:char('t')) { state.toggle_throat() }
  if ui.is_pressed(:char('p')) { state.lay_seams_parallel() }
  if ui.is_pressed(:char('x')) { state.lay_seams_square() }
  if ui.is_pressed(:char('u')) { state.undo() }
  if ui.is_pressed(:char('r')) { state.redo() }
  if ui.is_pressed(:char('1')) { state.step = :fine }
  if ui.is_pressed(:char('2')) { state.step = :medium }
  if ui.is_pressed(:char('3')) { state.step = :coarse }
}

fn title_bar(state: App, ledger: Ledger, folder: Folder) {
  made = state.plan
  area = units.square_meters(made.design.sail.area())
  count = made.panels.size.with_noun("panel", "panels")
  status = if ledger.status(made.design) is :saved { "saved" } else { "unsaved" }
  ui.row(gap: 1, padding: (1, 0), style: Style { reverse: true }, () => {
    ui.label("Sail Panel Loft: {folder.path.display()}", width: :fill)
    ui.label("({status})")
    ui.label("{area}, {count}, {units.meters(made.cloth_length())} of cloth")
  })
}

fn selected_part(state: App) {
  drawn = state.plan.design
  ui.panel(state.selected.title(drawn), padding: (1, 0), border_style: selected_style, () => {
    for index, dial in state.selected.dials() {
      (name, value) = dial.reading(drawn)
      reading(keys_of(dial, index).label, name, value)
    }

    if state.selected is :seams | :edge(_) {
      edge = state.reference_edge()
      angle = units.degrees(drawn.angle_to_cloth(edge))
      reading("p x", "cloth", "{angle} to the {drawn.sail.edge_name(edge)}")
    }

    reading("123", "steps", state.step.name)
  })
}

fn reading(keys: Str, name: Str, value: Str) {
  runs: List<Run> = [
    Run { text: keys.pad_end(5), style: selected_style },
    Run { text: name.pad_end(8), style: muted },
    Run { text: value },
  ]

  ui.styled_text(runs, wraps: false)
}

fn warnings(made: Plan) {
  lines = made.pocket_warnings()
  if lines.is_empty() {
    ui.label("  No pocket crosses a seam.", style: Style { color: :green })
  }

  warning_lines("X", lines, max_warnings_shown, count => "and so do {count} more")

  (for_hem, narrow) = (made.hem_warnings(), made.width_warnings())
  warning_lines("!", for_hem, room_beside(narrow), count => "and so are {count} more")
  warning_lines("!", narrow, room_beside(for_hem), count => "and {count} more are too narrow")
}

// The two kinds of warning about panels share their lines, and neither can crowd the other out.
fn room_beside(others: [Text]) -> Int {
  max(max_warnings_shown - others.size, max_warnings_shown / 2)
}

// `rest` words the count of those that don't fit.
fn warning_lines(sign: Str, lines: [Text], room: Int, rest: fn(Int) -> Text) {
  shown = if lines.size > room { room - 1 } else { lines.size }
  for line in lines[..shown] { ui.text("{sign} {line}", style: warning_style) }
  if shown < lines.size {
    ui.label("{sign} {rest(lines.size - shown)}", style: warning_style)
  }
}

// The top panel comes first, as it usually does in the picture.
fn panel_table(made: Plan) {
  ui.panel("Panels, in mm", height: :fill, padding: (1, 0), () => {
    ui.label(table_row("no.", "length", "width", "upper seam"), style: muted)
    ui.scroll_list("panels", made.panels.size, takes_focus: false, row => {
      index = made.panels.size - 1 - row
      panel = made.panels[index]
      seam_length = if panel.upper is some(seam) { "{seam.length()}" } else { "" }
      line = table_row("{index + 1}", "{panel.length()}", "{panel.width()}", seam_length)
      if made.pockets.any(pocket => pocket.crossings.has(index)) {
        ui.label("{line} X", style: warning_style)
      } else {
        ui.label(line)
      }
    })
  })
}

fn table_row(number: Str, length: Str, width: Str, seam: Str) -> Text {
  "{number.pad_start(3)} {length.pad_start(7)} {width.pad_start(6)} {seam.pad_start(11)}"
}

fn status_lines(state: App, ledger: Ledger) {
  if state.notice is some(notice) {
    ui.text(notice.text, style: if notice.is_trouble { warning_style } else { Style {} })
  }

  if state.is_just_opened and ledger.lacks_list {
    ui.text("{list_file} isn't this sail's list. Press s to save a new one.", style: warning_style)
  } else if state.notice is none {
    key_hints(main_keys)
  }
}

fn key_hints(hints: [(Str, Str)]) {
  ui.styled_text(hints.flat_map(((key, meaning)) => {
    runs: List<Run> = [Run { text: key, style: selected_style }, Run { text: " {meaning}  " }]
    runs
  }))
}

// What the screen shows.
import extra/term_ui as ui
import extra/tui { Run, Style }
import ./app { App }
import ./drawing { selected_style, warning_style }
import ./folder { Folder }
import ./keys
import ./ledger { list_file }
import ./plan { Plan }
import ./units
import ./window { Window }

pub const sidebar_width = 38
const draft_interval = 1s

// More than this would crowd out the panels. The picture and the list still show them all.
const max_warnings_shown = 4

const muted = Style { dim: true }

pub fn show(edit window: Window, folder: Folder) {
  ui.intercept_keys(_ => {
    window.clear_messages()
    false
  })

  title_bar(window, folder)
  ui.row(gap: 1, () => {
    made = window.app.plan.value
    ui.canvas((edit frame) => drawing.draw(edit frame, made, window.app.selected))
    ui.column(width: :fixed(sidebar_width), () => {
      selected_part(window.app)
      warnings(made)
      panel_table(made)
    })
  })

  status_lines(window)
  keys.handle(edit window, folder)

  if window.page is some(page) and page.show() { window.page = none }
  if window.question is some(question) and question.show() is some(answer) {
    window.answer(folder, answer)
  }

  if ui.every("draft", draft_interval) { window.keep_draft(folder) }
}

fn title_bar(window: Window, folder: Folder) {
  made = window.app.plan
  area = units.square_meters(made.design.sail.area())
  count = made.panels.size.with_noun("panel", "panels")
  status = if window.status() is :saved { "saved" } else { "unsaved" }
  ui.row(gap: 1, padding: (1, 0), style: Style { reverse: true }, () => {
    ui.label("Sail Panel Loft: {folder.path.display()}", width: :fill)
    ui.label("({status})")
    ui.label("{area}, {count}, {units.meters(made.cloth_length())} of cloth")
  })
}

fn selected_part(app: App) {
  drawn = app.plan.design
  ui.panel(app.selected.title(drawn), padding: (1, 0), border_style: selected_style, () => {
    for dial in app.selected.dials() {
      (name, value) = dial.reading(drawn)
      reading(keys.pair_for(dial).label, name, value)
    }

    if app.selected is :seams | :edge(_) {
      edge = app.reference_edge()
      angle = units.degrees(drawn.angle_to_cloth(edge))
      reading("p x", "cloth", "{angle} to the {drawn.sail.edge_name(edge)}")
    }

    reading("123", "steps", app.step.name)
  })
}

fn reading(label: Str, name: Str, value: Str) {
  runs: List<Run> = [
    Run { text: label.pad_end(5), style: selected_style },
    Run { text: name.pad_end(8), style: muted },
    Run { text: value },
  ]

  ui.styled_text(runs, wraps: false)
}

fn warnings(made: Plan) {
  lines = made.pocket_warnings()
  if lines.is_empty() {
    ui.label("  No pocket crosses a seam.", style: Style { color: :green })
  }

  warning_lines("X", lines, max_warnings_shown, count => "and so do {count} more")

  (for_hem, narrow) = (made.hem_warnings(), made.width_warnings())
  warning_lines("!", for_hem, room_beside(narrow), count => "and so are {count} more")
  warning_lines("!", narrow, room_beside(for_hem), count => "and {count} more are too narrow")
}

// The two kinds of warning about panels share their lines, and neither can crowd the other out.
fn room_beside(others: [Text]) -> Int {
  max(max_warnings_shown - others.size, max_warnings_shown / 2)
}

// `rest` words the count of those that don't fit.
fn warning_lines(sign: Str, lines: [Text], room: Int, rest: fn(Int) -> Text) {
  shown = if lines.size > room { room - 1 } else { lines.size }
  for line in lines[..shown] { ui.text("{sign} {line}", style: warning_style) }
  if shown < lines.size {
    ui.label("{sign} {rest(lines.size - shown)}", style: warning_style)
  }
}

// The top panel comes first, as it usually does in the picture.
fn panel_table(made: Plan) {
  ui.panel("Panels, in mm", height: :fill, padding: (1, 0), () => {
    ui.label(table_row("no.", "length", "width", "upper seam"), style: muted)
    ui.scroll_list("panels", made.panels.size, takes_focus: false, row => {
      index = made.panels.size - 1 - row
      panel = made.panels[index]
      seam_length = if panel.upper is some(seam) { "{seam.length()}" } else { "" }
      line = table_row("{index + 1}", "{panel.length()}", "{panel.width()}", seam_length)
      if made.pockets.any(pocket => pocket.crossings.has(index)) {
        ui.label("{line} X", style: warning_style)
      } else {
        ui.label(line)
      }
    })
  })
}

fn table_row(number: Str, length: Str, width: Str, seam: Str) -> Text {
  "{number.pad_start(3)} {length.pad_start(7)} {width.pad_start(6)} {seam.pad_start(11)}"
}

fn status_lines(window: Window) {
  if window.app.notice is some(notice) {
    ui.text(notice.text, style: if notice.is_trouble { warning_style } else { Style {} })
  }

  if window.warns_of_list() {
    ui.text("{list_file} isn't this sail's list. Press s to save a new one.", style: warning_style)
  } else if window.app.notice is none {
    keys.show_hints(keys.main_keys)
  }
}

// The questions that open over the editor when a drawing could be lost.
import extra/term_ui as ui
import ./keys
import ./ledger { Held, design_file }

// `replace` is for a save that found another design in its way.
pub type Question = save_changes | replace(found: Held, then_quits: Bool)

pub type Answer = yes | no | go_back

// Returns the answer if she has just given one.
pub fn Question.show(self) -> Answer? {
  var answer: Answer? = none
  match self {
    :save_changes => ui.dialog("quit", "Save your changes?", () => {
      keys.show_hints([("s", "save and quit"), ("n", "don't save"), ("Esc", "go back")])
      answer = if ui.is_pressed(:char('s')) { :yes } else { pressed_answer() }
    })

    // `s` isn't a yes here, or pressing it twice would answer the question unread.
    :replace(_, _) => ui.dialog("replace", "Replace the saved design?", () => {
      ui.text("{design_file} was changed outside this window.")
      keys.show_hints([("y", "yes, replace it"), ("Esc", "go back")])
      answer = pressed_answer()
    })
  }

  answer
}

fn pressed_answer() -> Answer? {
  if ui.is_pressed(:char('y')) { return :yes }
  if ui.is_pressed(:char('n')) { return :no }
  if ui.is_pressed(:escape) { :go_back } else { none }
}

// One open sail: the editor, and the saving, drafts and quitting that go on around it.
import io
import extra/term_ui as ui
import ./app { App, Notice }
import ./folder { Folder }
import ./ledger { Held, Ledger, Replaced, Status }
import ./pages { Page }
import ./questions { Answer, Question }

pub type Window {
  pub app: App,
  pub page: Page? = none,
  pub readonly question: Question? = none,
  ledger: Ledger,
  is_just_opened: Bool = true,  // until the first key
}

pub fn Window.open(folder: Folder) -> Window {
  (opened, contents) = Ledger.open(folder)
  var window = Window { app: App.new(contents.plan), ledger: opened }
  if contents.draft is some(draft) { window.app.recover(draft.design) }
  window
}

pub fn Window.status(self) -> Status { @ledger.status(@app.plan.design) }

// This isn't a Notice, since a later one mustn't replace it.
pub fn Window.warns_of_list(self) -> Bool { @is_just_opened and @ledger.lacks_list }

pub fn Window.clear_messages(edit self) {
  @app.notice = none
  @is_just_opened = false
}

pub fn Window.save(edit self, folder: Folder, then_quits: Bool = false, agreed: Held? = none) {
  @question = none
  @ledger.save(folder, @app.plan.value, agreed) catch e {
    match e {
      Replaced(replaced) => {
        @question = :replace(replaced.found, then_quits)
        if agreed is not none { @warn("Not saved: it has been changed again.") }
      }
      io.Error(error) => @warn("Not saved: {error}")
    }

    return
  }

  text = match ledger.list_path(folder) {
    some(path) => "Saved. The panel list is in {path.display()}"
    none => "Saved. This sail's folder has moved, and the panel list is in it."
  }

  @app.notice = Notice { text }
  if then_quits { ui.quit() }
}

pub fn Window.quit_or_ask(edit self, folder: Folder) {
  @ledger.look(folder)
  if @status() is :changed { @question = :save_changes } else { ui.quit() }
}

pub fn Window.answer(edit self, folder: Folder, answer: Answer) {
  asked = copy @question else panic("only a question is answered")
  match (asked, answer) {
    (:save_changes, :yes) => @save(folder, then_quits: true)
    (:save_changes, :no) => ui.quit()
    (:replace(found, then_quits), :yes) => @save(folder, then_quits, agreed: found)
    (:replace(_, _), :no) | (_, :go_back) => @question = none
  }
}

pub fn Window.keep_draft(edit self, folder: Folder) {
  set_aside = @ledger.keep_draft(folder, @app.plan.design) catch e {
    return @warn("Not saved as a draft: {e}")
  }

  if set_aside is some(name) {
    @warn("Another draft was put in this folder. It's now {name}.")
  }
}

// A quit comes after a save or a choice not to save. Any other ending keeps the work as a draft.
pub fn Window.close(edit self, folder: Folder, ending: ui.Ending) {
  if ending is :quit {
    @ledger.discard_draft(folder)
  } else {
    _ = @ledger.keep_draft(folder, @app.plan.design)
  }
}

fn Window.warn(edit self, text: Str) { @app.notice = Notice { text, is_trouble: true } }

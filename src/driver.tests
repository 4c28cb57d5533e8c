// Runs the view with no terminal, types into it, and reads its screen back. It opens a folder, so a
// file that uses it needs a FakeDisk.
import io
import extra/term_ui as ui
import ./app { App }
import ./design { Design }
import ./folder { Folder }
import ./plan { Plan }
import ./view
import ./window { Window }

pub const up = "\x1b[A"
pub const down = "\x1b[B"
pub const right = "\x1b[C"
pub const left = "\x1b[D"
pub const end_key = "\x1b[F"
pub const page_down = "\x1b[6~"
pub const shift_tab = "\x1b[Z"

// The keys that select an edge, counting from the foot.
pub fn select_edge(edge: Size) -> Text { "e".repeat(edge + 1) }

// Selects each edge in turn, and widens its hem from 0.
pub fn hem_keys(hems: [Size]) -> Text {
  hems
    .map(hem => "e3{".".repeat(hem / 100)}2{".".repeat(hem / 10 % 10)}1{".".repeat(hem % 10)}")
    .join("")
}

pub data Driver { window: Window, folder: Folder, session: ui.Session, screen: Text = "" }

pub fn Driver.open(path: Path, size: (Int, Int) = (80, 24)) -> Driver {
  io.make_folders(path)
  folder = Folder.open(path)
  Driver { window: Window.open(folder), folder, session: ui.Session.new(size) }
}

pub fn Driver.render(edit self) {
  @screen = @session
    .render((edit provider) => with ui.View = edit provider { view.show(edit @window, @folder) })
    .text()
}

pub fn Driver.press(edit self, keys: Str) {
  @session.send_keys(keys, uses_alt: false)
  @render()
}

pub fn Driver.wait(edit self) {
  @session.advance(1s)
  @render()
}

// Returns the editor and the text on the screen after these keys are typed.
pub fn typed_into(take drawn: Design, keys: Str, rows: Int = 24) -> (App, Text) {
  var driver = Driver.open(".", (80, rows))
  driver.window.app = App.new(Plan.of(drawn))
  driver.press(keys)
  (driver.window.app, driver.screen)
}

pub fn plan_after(take drawn: Design, keys: Str) -> Plan { typed_into(drawn, keys).0.plan.value }

pub fn screen_of(made: Plan, rows: Int = 24) -> Text { typed_into(made.design, "", rows).1 }

// These three begin with the starter.
pub fn after(keys: Str) -> (App, Text) { typed_into(Design.starter(), keys) }

pub fn screen_after(keys: Str) -> Text { after(keys).1 }

pub fn design_after(keys: Str) -> Design { after(keys).0.plan.design }

// The lines to the right of the picture, without their borders and padding.
pub fn sidebar_of(screen: Str) -> List<Text> {
  screen.lines().map(line => {
    chars = line.pad_end(80).char_list()[80 - view.sidebar_width..].filter(char => char != '│')
    chars.map(char => "{char}").join("").words().list().join(" ")
  })
}

pub fn pocket_warnings_on(screen: Str) -> List<Text> {
  sidebar_of(screen).filter(line => line.starts_with("X "))
}

pub fn panel_warnings_on(screen: Str) -> List<Text> {
  sidebar_of(screen).filter(line => line.starts_with("!"))
}

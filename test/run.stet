// Types into the built program, PROGRAM, on a terminal of its own, and checks what it saves.
import exec
import io
import net
import settings
import tasks
import extra/tui

const right = "\x1b[C"

// Plays the program's output on `screen`, which is a terminal emulator, until that shows `text`.
fn wait_for(terminal: net.Conn, edit screen: tui.Pane, text: Str) {
  while not screen.frame(0).text().contains(text) {
    output = tasks.limit_waits(60s, () => terminal.next()) catch _ { none }
    _ = screen.push(output else panic("it didn't show {text}, but {screen.frame(0).text()}"))
  }
}

// Opens the sail in jib/, swings its seams to `angle` with one key, and returns the list it saves.
fn swing_and_save(key: Str, angle: Str) -> Text {
  program = settings.program("PROGRAM") else panic("PROGRAM isn't set")
  options = exec.Start {
    input: :terminal,
    output: :terminal,
    rows: 24,
    columns: 80,
    input_permit: exec.any_input(),
  }

  :started(child) = exec.start("{program} jib", options) else panic("it didn't start")
  terminal = Exec.stream(child, :input) else panic("it has no terminal")
  var screen = tui.Pane.new(80, 24, 0)
  wait_for(terminal, edit screen, "First seam")
  terminal.add(key.bytes)
  wait_for(terminal, edit screen, angle)
  terminal.add("s".bytes)
  wait_for(terminal, edit screen, "Saved.")
  terminal.add("q".bytes)

  // Read to the end, since it can't end while the terminal's buffer is full.
  while tasks.limit_waits(10s, () => terminal.next()) is not none {}
  if not exec.wait_for_end(child) is :exited(0) { panic("it didn't end cleanly") }
  io.read_text("jib/panels.txt")
}

// It fills the floor and bows far past it, in the narrowest cloth with the widest overlap.
fn largest_design(hem: Int, least_width: Int = 0) -> Text {
  corners = [(-1, -1), (1, -1), (1, 1), (-1, 1)].map(((x, y)) => {
    `{"bow":{"depth":100000,"deepest_at":30},`
      + "\"hem\":{hem},\"x\":{x * 100_000},\"y\":{y * 100_000}}"
  })

  battens = List.filled_by(40, i => `{"length":100000,"height":` + "{100 + 20 * i}}")
  `{"cloth":{"width":50,"overlap":25,"least_width":`
    + "{least_width}"
    + `},"first_seam":{"angle":850},"sail":{"corners":[`
    + "{corners.join(",")}]},\"battens\":[{battens.join(",")}]}"
}

fn main() {
  if not swing_and_save(right, "31.6°").contains("laid at 31.6°") {
    panic("the list isn't the sail's")
  }

  // 400 m takes a strip for each 25 mm, except that the last 25 mm is an overlap.
  io.save("jib/design.json", largest_design(0))
  if swing_and_save(right, "90.0°").count("\nPANEL ") != 15_999 { panic("panels are missing") }

  // The leech is upright, so it takes as many with the cloth laid along that.
  laid = swing_and_save("p", "-90.0°")
  if laid.count("\nPANEL ") != 15_999 { panic("p didn't cut the fewest panels") }

  // The widest hems add 1 m on each side, and overlap at all four corners.
  io.save("jib/design.json", largest_design(1000))
  hemmed = swing_and_save("p", "-90.0°")
  if hemmed.count("\nPANEL ") != 16_079 or hemmed.count("is only for a hem") != 80 {
    panic("the hems don't have their panels")
  }

  // No panel of this cloth can have the largest least width.
  io.save("jib/design.json", largest_design(1000, least_width: 1000))
  if swing_and_save("p", "-90.0°").count("is only 50 wide") != 16_079 {
    panic("a narrow panel has no warning")
  }
}

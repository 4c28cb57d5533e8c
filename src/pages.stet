// Pages to read, which open over the editor.
import extra/term_ui as ui

pub const help = """
  SELECT    f  first seam     c  next corner     e  next edge
            w  cloth          b  next batten     Tab, Shift-Tab  all parts

  ADJUST    Arrows change the selected part, as its box shows.
            [ ]  tilt a batten          , .  narrow or widen its pocket
            , .  narrow or widen an edge's hem, the cloth beyond its fold
            , .  set the cloth's least width. A narrower end panel's seam is
                 moved in, or dropped if its neighbor would get too narrow.
                 A narrow panel that can't be helped stays, with a warning.
            1  fine steps     2  medium steps    3  coarse steps

  SEAMS     p  parallel to the leech, or to the selected edge, and slid
               so that a full width of cloth starts at that edge, or its hem
            x  square to it, which is a crosscut. It keeps the slide.
            Cloth stretches least along seams. A red X marks a pocket on one.

  SAIL      a  add a batten   d  delete the selected batten
            t  add or remove the throat, a fourth corner   u  undo   r  redo
            A hem is cut on the magenta line, and folds on the dashed one.

  PANELS    l  read the panel list      PgUp, PgDn  scroll the table
            s  save the sail and its list        q  quit
  """

pub data Page { title: Text, lines: Frozen<List<Text>> }

pub fn Page.of(title: Str, text: Str) -> Page {
  Page { title, lines: Frozen.of(text.lines().map(line => copy line)) }
}

// Returns true when the reader closes it.
pub fn Page.show(self) -> Bool {
  var is_closed = false
  ui.dialog(
    "page",
    "{@title} (arrows scroll, Esc closes)",
    width: :fixed(80),
    height: :fill,
    () => {
      ui.scroll_list("lines", @lines.size, index => ui.text(@lines[index]))
      is_closed = ui.is_pressed(:escape) or ui.is_pressed(:char('q'))
    },
  )

  is_closed
}

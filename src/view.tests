import system { FakeDisk }
import ./battens { Batten }
import ./cloth { Cloth, LeastWidth }
import ./design { Design, FirstSeam }
import ./driver {
  Driver, after, design_after, down, end_key, left, page_down, panel_warnings_on, plan_after,
  pocket_warnings_on, right, screen_after, screen_of, shift_tab, sidebar_of, typed_into, up,
}
import ./model { model_hem, model_is_lower_edge, model_seams_crossed, model_pocket_warnings }
import ./sail { Distance }
import ./samples {
  bare_design, each_plan, level_design, oblong, plain_design, starter_as_laid, triangle,
  with_least_width,
}
import ./sewing { ListedPanel, read_panels }
import ./geometry
import ./axes

with Fs, Disk, FileInfo, FileControl = FakeDisk.new()

test "swinging the seams onto a batten warns of it, and swinging them back doesn't" {
  swung = screen_after(left.repeat(5))
  expect swung.contains("1.6°") and swung.contains("X Batten 3 crosses seam")

  // It's marked in the warnings, the picture and the table.
  expect swung.count("X") == 3

  back = screen_after(left.repeat(5) + right.repeat(5))
  expect back.contains("No pocket crosses a seam.") and back.count("X") == 0
}

test "a letter goes through the parts of one kind, and Tab through all of them" {
  expect screen_after("cc").contains("Corner: clew")
  expect screen_after("eeee").contains("Edge: foot")
  expect after("bb\t").0.selected == :batten(2)
  expect after(shift_tab).0.selected == :cloth
  expect after("wf").0.selected == :seams
}

test "the arrows move a corner by the chosen step" {
  clew = design_after("cc{right}2{right}1{right}{down}").sail.corners[1]
  expect (clew.x, clew.y) == (2811, 399)
}

test "an edge can be bowed from a round to a hollow" {
  expect screen_after("ee" + down.repeat(6)).contains("200 mm hollow")
}

test "a batten has keys for its tilt and its pocket" {
  batten = design_after("b]]..,{up}").battens[0]
  expect (batten.tilt, batten.pocket_width, batten.height) == (100, 55, 270)
}

test "narrower cloth makes more panels" {
  expect screen_after("").contains("7 panels")
  expect screen_after("w" + left.repeat(4)).contains("13 panels")
}

test "an edit that would spoil the sail is refused, with a reason that lasts until the next key" {
  hollowed = "ee" + down.repeat(30)
  expect screen_after(hollowed).contains("Not changed: the edges cross.")
  expect not screen_after(hollowed + "c").contains("Not changed")
  expect design_after(hollowed) == design_after(hollowed + down)
}

test "no keys break a screen of any size" (choices: List<u8>, columns: u8, rows: u8) {
  var loft = Driver.open("jib", (Int(columns), Int(rows) / 4))
  loft.render()
  for choice in choices.first_items(60) {
    events = loft.session.active_events()
    loft.session.send_event(events[choice % events.size])
    loft.render()
    expect parts.parts_of(loft.app.plan.design).has(loft.app.selected)
  }
}

test "a new batten goes in the widest gap, and is selected" {
  (app, _) = after("bbda")
  expect app.plan.design.battens.map(batten => batten.height) == [220, 510, 800]
  expect app.selected == :batten(1)
}

test "it's like the top batten, and takes the lower of two equal gaps" {
  keys = "bbb{left}].a"
  (added, screen) = after(keys)
  expect added.selected == :batten(1) and screen.contains("Batten 2") and screen.contains("36.5%")
  expect added.plan.design.battens[1]
    == Batten { height: 365, length: 700, tilt: 50, pocket_width: 55 }

  deleted = screen_after(keys + "d")
  expect deleted.contains("Batten 1") and deleted.contains("22.0%")

  (restored, _) = after(keys + "du")
  expect restored.selected == :batten(1) and restored.plan.design == added.plan.design
}

test "every batten can be deleted, and one added again" {
  expect design_after("bdddd").battens.is_empty()
  expect design_after("bdddba").battens.map(batten => batten.height) == [500]
  expect screen_after("d").contains("no batten is selected")
}

test "a throat makes a sail of four corners, and can be taken away again" {
  expect screen_after("t").contains("Corner: throat")
  expect screen_after("teee").contains("Edge: head")
  expect design_after("teeeet") == Design.starter()
}

test "the seams can be laid along an edge, or square to it" {
  expect screen_after("").contains("90.0° to the leech")
  expect screen_after("p").contains(" 0.0° to the leech")
  expect design_after("p").first_seam.angle == -634
  expect design_after("px")
    == Design { ..Design.starter(), first_seam: FirstSeam { angle: 266, offset: 295 } }
  expect design_after("ep").first_seam.angle == 84
  expect screen_after("ep{right}").contains(" 0.0° to the foot")
}

fn widths(made: Plan) -> List<Int> { made.panels.map(panel => panel.width()) }

test "p on a straight foot leaves no sliver along it" {
  made = plan_after(bare_design(triangle((2700, 150), (0, 5800))), "ep")
  expect widths(made) == [910, 910, 910, 910, 910, 910, 422]
  expect made.design.first_seam == FirstSeam { angle: 32, offset: -1 }
  expect units.meters(made.cloth_length()) == "10.16 m"
}

test "nor does p on a round luff" {
  made = plan_after(starter_as_laid(), "eeep")
  expect widths(made) == [910, 910, 910, 75] and made.panels[3].length() == 311
  expect made.design.first_seam == FirstSeam { angle: -900, offset: -60 }
  expect units.meters(made.cloth_length()) == "13.93 m"
}

test "p on the starter's foot is one edit, and a second p changes nothing" {
  made = plan_after(Design.starter(), "ep")
  expect widths(made) == [910, 910, 910, 910, 910, 910, 467] and made.pocket_warnings().is_empty()
  expect made.design.first_seam == FirstSeam { angle: 84, offset: -99 }
  expect units.meters(made.cloth_length()) == "12.51 m"
  expect design_after("epp") == made.design
  expect design_after("eppu").first_seam == FirstSeam { angle: 266, offset: 0 }
}

test "with no edge selected, p starts at the leech and leaves the rest to the far side" {
  made = plan_after(Design.starter(), "p")
  expect widths(made) == [310, 910, 910, 910]
  expect made.design.first_seam == FirstSeam { angle: -634, offset: 295 }
  expect units.meters(made.cloth_length()) == "14.94 m"

  // The top batten only just does. Its tip is 4 mm past the seam's line.
  expect made.pocket_warnings() == [1, 2, 3].map(number => "Batten {number} crosses seam 3/4")
}

test "of two slides that are as near to 0, p takes the positive one" {
  var drawn = bare_design(triangle())
  drawn.sail.corners[0].bow.depth = 450
  drawn.cloth.overlap = 10
  made = plan_after(drawn, "ep")
  expect widths(made) == [910, 910, 910, 910, 850]
  expect made.design.first_seam == FirstSeam { angle: 0, offset: 450 }
}

test "p makes one panel of a sail that fits in one width" {
  var drawn = bare_design(triangle((1000, 0), (0, 800)))
  drawn.first_seam.offset = 300
  made = plan_after(drawn, "ep")
  expect made.panels.map(panel => (panel.length(), panel.width())) == [(1000, 800)]
  expect made.design.first_seam == FirstSeam { angle: 0, offset: 0 }

  // The leech is the upper side, and there too a slide of 0 makes no seam.
  from_leech = plan_after(drawn, "p")
  expect widths(from_leech) == [625] and from_leech.design.first_seam.offset == 0
}

test "the slide before p makes no difference, and one u brings it back" (
  seed: u32,
  offset: Distance,
  choice: u8,
) {
  drawn = each_plan(seed).design
  slid = Design { ..drawn, first_seam: FirstSeam { ..drawn.first_seam, offset } }
  keys = select_edge(choice % drawn.sail.corners.size) + "p"
  expect plan_after(slid, keys).design == plan_after(drawn, keys).design
  expect plan_after(slid, keys + "pu").design == slid
}

// The keys that select an edge, counting from the foot.
fn select_edge(edge: Size) -> Text { "e".repeat(edge + 1) }

test "p starts a full width at any edge, and cuts no more panels than it must" (
  seed: u32,
  roll: Cloth?,
) {
  set_time_limit(120s)
  var drawn = each_plan(seed).design
  drawn.cloth = roll else drawn.cloth
  Cloth { width, overlap, least_width: _ } = drawn.cloth
  for edge in 0..drawn.sail.corners.size {
    made = plan_after(drawn, select_edge(edge) + "p")
    expect made.design.angle_to_cloth(edge) == 0
    expect Design { ..made.design, first_seam: drawn.first_seam } == drawn

    // The least width has no say in the slide, though it may then narrow the full width.
    laid = plan_after(with_least_width(drawn, 0), select_edge(edge) + "p")
    expect laid.design.first_seam == made.design.first_seam and laid.panels.size == made.panels.size

    outside = List.filled_by(drawn.sail.corners.size, i => model_hem(made.design, i)).join([])
    levels = geometry.Span.around(outside.map(place => axes.nearest(place.y)))
    (first, last) = (laid.panels[0].strip, laid.panels[laid.panels.size - 1].strip)
    expect (first.low - levels.low).abs() <= 1 and (last.high - levels.high).abs() <= 1

    across = last.high - first.low
    outermost = if model_is_lower_edge(made.design, edge) { first } else { last }
    expect outermost.length() == min(width, across)

    // With one panel fewer, even full widths wouldn't reach across the sail.
    fewer = made.panels.size - 1
    expect fewer == 0 or fewer * width - (fewer - 1) * overlap < across
  }
}

test "x swings the seams and keeps their slide" {
  made =
    plan_after(Design { ..Design.starter(), first_seam: FirstSeam { angle: 0, offset: 300 } }, "x")
  expect made.design.first_seam == FirstSeam { angle: 266, offset: 300 }
  expect made.panels.size == 8 and units.meters(made.cloth_length()) == "14.17 m"
}

test "only p and the slide's own arrows change the slide" (offset: Distance) {
  var drawn = Design.starter()
  drawn.first_seam.offset = offset
  var edits: List<Text> = ["x", "ex", "eeex", left, right, "a", "bd", "t", "b]", "b.", "e."]
  for part in ["c", "cc", "e", "ee", "b", "w"] { edits += [part + right, part + up] }

  for keys in edits {
    expect plan_after(drawn, keys).design.first_seam.offset == offset
  }
}

// Selects each edge in turn, and widens its hem from 0.
fn hem_keys(hems: [Size]) -> Text {
  hems
    .map(hem => "e3{".".repeat(hem / 100)}2{".".repeat(hem / 10 % 10)}1{".".repeat(hem % 10)}")
    .join("")
}

fn hems_of(drawn: Design) -> List<Int> { drawn.sail.corners.map(corner => Int(corner.hem)) }

fn lengths(made: Plan) -> List<Int> { made.panels.map(panel => panel.length()) }

test "an edge has keys for its hem, which its box shows, and which can be undone" {
  expect hems_of(design_after("ee..2..,1...,[]")) == [0, 212, 0]
  expect sidebar_of(screen_after("ee2..")).has(", . hem 20 mm")
  expect design_after("e.u") == Design.starter() and design_after("e.ur") == design_after("e.")
  expect design_after(".c.") == Design.starter()
}

test "a hem can't go below 0 or above 1000" {
  (keys, hem) = each(("e1,", 0), ("e2.3,", 10), ("e..........1.", 1000))
  (app, screen) = typed_into(level_design(triangle()), keys)
  expect screen.contains("Not changed: it can't go that far.")
  expect hems_of(app.plan.design) == [hem, 0, 0]
}

test "a hem that's too wide for its hollow is refused, and so is deepening the hollow" {
  var drawn = level_design(oblong(1000, 1000))
  drawn.sail.corners[0].bow.depth = -500
  (keys, depth) = each(("e...", -500), ("e..{down}{down}", -600))
  (app, screen) = typed_into(drawn, keys)
  expect screen.contains("Not changed: a hollow is too tight for its hem.")
  expect hems_of(app.plan.design) == [200, 0, 0, 0]
  expect app.plan.design.sail.corners[0].bow.depth == depth
}

fn marks_of(panel: ListedPanel, name: Str) -> List<(Int, Int)> {
  panel.lines
    .filter(line => line.name == name)
    .flat_map(line => line.marks.map(mark => (axes.nearest(mark.x), axes.nearest(mark.y))))
}

test "the panels and seams include the hems, and the heading has the finished sail" {
  made = plan_after(level_design(triangle(), 100), hem_keys([40, 25, 60]))
  expect widths(made) == [155, 910, 910, 910, 910, 335]
  expect lengths(made) == [3080, 3016, 2345, 1674, 1002, 331]

  list = panel_list.text(made)
  expect list.contains("""
    Sail: foot 3000, leech 5000, luff 4000, area 6.00 m²
    Hems: foot 40, leech 25, luff 60
    Cloth: 910 wide, 15 overlap, laid at 0.0°
    Cut: 6 panels from 11.45 m of cloth
    """)

  expect list.count("seam 1/2: 3016 long") == 2

  listed = read_panels(list)
  expect marks_of(listed[0], "foot") == [(60, 0), (3060, 0)]
  expect marks_of(listed[0], "foot fold") == [(60, 40), (3060, 40)]
  expect marks_of(listed[0], "clew") == [(3060, 0), (3080, 55)]
  expect marks_of(listed[0], "tack") == [(0, 40), (60, 0)]
  expect marks_of(listed[5], "head") == [(80, 335), (0, 320)]
}

test "a sleeve on the luff has the only fold, and stays as a throat comes and goes" {
  made = plan_after(level_design(triangle()), hem_keys([0, 0, 250]))
  expect widths(made) == [910, 910, 910, 910, 420]
  expect lengths(made) == [3250, 2579, 1908, 1236, 565]
  expect units.meters(made.cloth_length()) == "9.54 m"
  for panel in read_panels(panel_list.text(made)) {
    expect panel.lines.filter(line => not line.is_cut()).map(line => line.name) == ["luff fold"]
    expect marks_of(panel, "luff fold") == [(250, panel.width), (250, 0)]
  }

  expect hems_of(plan_after(made.design, "t").design) == [0, 0, 0, 250]
  expect panel_list.text(plan_after(made.design, "tt")) == panel_list.text(made)
}

test "p starts at the cut line, and a wider hem keeps the slide and warns of its panel" {
  drawn = plan_after(level_design(triangle(), 100), hem_keys([40, 25, 60])).design
  laid = plan_after(drawn, "ep")
  expect laid.design.first_seam.offset == -40 and widths(laid) == [910, 910, 910, 910, 475]

  // The exact lengths add up to 8852.5, which is 8.85 m to the nearest, but cloth is rounded up.
  expect lengths(laid) == [3080, 2450, 1779, 1108, 436]
  expect units.meters(laid.cloth_length()) == "8.86 m" and laid.hem_warnings().is_empty()

  wider = plan_after(drawn, "ep2.")
  expect wider.design.first_seam.offset == -40 and widths(wider) == [25, 910, 910, 910, 910, 475]

  // Likewise, these come to 11890.2.
  expect lengths(wider) == [3038] + lengths(laid)
  expect units.meters(wider.cloth_length()) == "11.90 m"
  expect panel_list.text(wider).contains("\n! Panel 1 is only for a hem\n")
  expect sidebar_of(screen_of(wider)).has("! Panel 1 is only for a hem")

  again = plan_after(drawn, "ep2.p")
  expect again.design.first_seam.offset == -50 and widths(again) == [910, 910, 910, 910, 485]
  expect not screen_of(again).contains("only for a hem")
  expect plan_after(drawn, "ep2.puu").design == laid.design
}

test "the starter's hems fit its seven panels, until the foot's is 60" {
  made = plan_after(Design.starter(), hem_keys([40, 25, 60]))
  expect widths(made) == [906, 910, 910, 910, 910, 910, 740]
  expect made.pocket_warnings().is_empty() and made.hem_warnings().is_empty()
  expect screen_of(made).contains("9.85 m², 7 panels, 14.51 m of cloth")

  wider = plan_after(starter_as_laid(), hem_keys([60, 25, 60]))
  expect wider.panels.size == 8 and widths(wider)[0] == 30
  expect wider.hem_warnings() == ["Panel 1 is only for a hem"]
}

test "a pocket is marked at a seam that a hem added" {
  keys = "p" + hem_keys([0, 25])
  made = plan_after(starter_as_laid(), keys)
  expect made.design.first_seam.offset == 295 and widths(made) == [310, 910, 910, 910, 40]
  expect made.hem_warnings() == ["Panel 5 is only for a hem"]
  expect made.pocket_warnings() == [
    "Batten 1 crosses seam 3/4",
    "Batten 2 crosses seams 3/4 to 4/5",
    "Batten 3 crosses seam 3/4",
  ]

  again = plan_after(Design.starter(), keys + "p")
  expect again.design.first_seam.offset == 320 and widths(again) == [335, 910, 910, 910]
}

test "the screen counts the panels for a hem that it has no room to name" {
  drawn = Design { ..level_design(triangle()), cloth: Cloth { width: 200, overlap: 0 } }
  screen = screen_of(plan_after(drawn, hem_keys([1000])))
  expect panel_warnings_on(screen)
    == [1, 2, 3].map(number => "! Panel {number} is only for a hem") + ["! and so are 2 more"]
}

fn held_to(take drawn: Design, least_width: LeastWidth) -> Plan {
  Plan.of(with_least_width(drawn, least_width))
}

test "the cloth has keys for its least width, which its box shows, and which can be undone" {
  (keys, least_width) = each(("w..2..,1...,[]", 212), ("w..u", 100), ("w..ur", 200))
  (app, screen) = typed_into(level_design(triangle()), keys)
  expect app.plan.design == with_least_width(level_design(triangle()), least_width)
  expect sidebar_of(screen).has(", . least {least_width} mm panel width")
}

test "the least width can't go below 0 or above 1000" {
  (keys, least_width) = each(("w1,", 0), ("w2.3,", 10), ("w..........1.", 1000))
  (app, screen) = typed_into(level_design(triangle()), keys)
  expect screen.contains("Not changed: it can't go that far.")
  expect app.plan.design.cloth.least_width == least_width
}

test "a narrow first panel has its seam moved in, and the slide stays" {
  made = plan_after(level_design(triangle(), 10), "w.")
  expect widths(made) == [100, 835, 910, 910, 910, 410] and made.design.first_seam.offset == 10

  list = panel_list.text(made)
  expect list.count("seam 1/2: 2936 long") == 2 and not list.contains("!")
  expect widths(plan_after(level_design(triangle(), 10), "w.u")) == [25, 910, 910, 910, 910, 410]
}

test "so does a narrow last panel, but not one that's just wide enough" {
  made = held_to(level_design(triangle(), 380), 100)
  expect widths(made) == [395, 910, 910, 910, 850, 100]
  expect panel_list.text(made).count("seam 5/6: 75 long") == 2
  expect widths(held_to(level_design(triangle(), 321), 100)) == [336, 910, 910, 910, 909, 100]

  untouched = held_to(level_design(triangle(), 320), 100)
  expect widths(untouched) == [335, 910, 910, 910, 910, 100]
  expect panel_list.text(untouched) == panel_list.text(Plan.of(level_design(triangle(), 320)))
}

test "a pocket is marked at a seam that's moved onto it" {
  drawn = Design {
    ..level_design(oblong(2000, 3000), 10),
    battens: [Batten { height: 100, length: 800 }],
  }

  (below, on, above) = (held_to(drawn, 200), held_to(drawn, 300), held_to(drawn, 400))
  expect widths(below) == [200, 735, 910, 910, 305] and below.pocket_warnings().is_empty()
  expect widths(on) == [300, 635, 910, 910, 305]
    and on.pocket_warnings() == ["Batten 1 crosses seam 1/2"]
  expect widths(above) == [400, 535, 910, 815, 400] and above.pocket_warnings().is_empty()
}

test "a seam is dropped if moving it would leave the neighbor too narrow" {
  drawn = level_design(oblong(1000, 500), 100)
  expect widths(held_to(drawn, 0)) == [115, 400] and widths(held_to(drawn, 257)) == [257, 258]

  joined = held_to(drawn, each(258, 500))
  list = panel_list.text(joined)
  expect widths(joined) == [500] and list.contains("1 panel from 1.00 m") and not list.contains("!")
}

test "panel 1 is widened before the last, and p picks the slide that it always did" {
  drawn = level_design(oblong(1000, 940), 15)
  expect widths(held_to(drawn, 0)) == [30, 910, 30]
  expect widths(held_to(drawn, 400)) == [400, 555]
  expect widths(held_to(drawn, 100)) == [100, 770, 100]

  laid = plan_after(drawn, "w.ep")
  expect laid.design.first_seam.offset == 0 and widths(laid) == [855, 100]
}

test "a panel that's only for a hem still is once it's widened" {
  made = plan_after(level_design(triangle(), -40), "w." + hem_keys([50, 25, 60]))
  expect widths(made) == [100, 835, 910, 910, 910, 475] and lengths(made)[0] == 3080

  list = panel_list.text(made)
  expect list.count("seam 1/2: 3065 long") == 2
  expect list.count("!") == 1 and list.contains("\n! Panel 1 is only for a hem\n")
  expect list.count("foot fold") == 1
  expect marks_of(read_panels(list)[0], "foot fold") == [(60, 50), (3060, 50)]
}

test "the starter's least width widens its sliver, and is saved with it" {
  expect sidebar_of(screen_after("w")).has(", . least 100 mm panel width")

  (app, _) = after(left.repeat(5) + "s")
  expect widths(app.plan.value) == [100, 828, 910, 910, 910, 910, 910, 428]

  (ledger, found) = Ledger.open(Folder.open("."))
  expect ledger.has_saved(app.plan.design) and found.plan.panels == app.plan.panels
  expect panel_warnings_on(screen_of(found.plan)).is_empty()
}

test "a narrow panel that can't be helped has a warning on the screen and in the list" {
  (made, warning) = each(
    (held_to(level_design(oblong(1000, 500), 100), 501), "! Panel 1 is only 500 wide"),
    (held_to(level_design(triangle(), 10), 500), "! Panel 1 is only 25 wide"),
  )

  expect panel_warnings_on(screen_of(made)) == [warning]
  expect panel_list.text(made).contains("No pocket crosses a seam.\n{warning}\n\n")
}

test "the screen counts the narrow panels that it has no room to name" {
  expect panel_warnings_on(screen_of(held_to(level_design(triangle(), 10), 1000))) == [
    "! Panel 1 is only 25 wide",
    "! Panel 2 is only 910 wide",
    "! Panel 3 is only 910 wide",
    "! and 3 more are too narrow",
  ]
}

fn hollow_footed(clew_height: Distance, hollow: Int, slide: Distance) -> Design {
  var drawn = level_design(triangle(clew: (3000, clew_height)), slide)
  drawn.sail.corners[0].bow.depth = -hollow
  drawn
}

// The warnings about panels, which have to be the same on the screen and in the list.
fn panel_warnings_of(made: Plan) -> List<Text> {
  shown = panel_warnings_on(screen_of(made))
  expect panel_list.text(made).lines().filter(line => line.starts_with("!")).join("\n")
    == shown.join("\n")
  shown
}

test "a narrow piece of a parted panel has a warning, even if it's all in an overlap" {
  (clew_height, width, cloth) = each((80, 20, "11.37 m"), (95, 5, "11.39 m"))
  made = held_to(hollow_footed(clew_height, 200, 10), 100)
  expect widths(made) == [100, 835, 910, 910, 910, 410]
  expect units.meters(made.cloth_length()) == cloth
  expect panel_warnings_of(made) == ["! Panel 1 has a piece only {width} wide"]
}

test "a piece has no warning once it's just wide enough" {
  expect panel_warnings_of(held_to(hollow_footed(0, 200, 10), 100)).is_empty()

  under = held_to(hollow_footed(80, 200, 164), 100)
  expect widths(under)[0] == 179
  expect panel_warnings_of(under) == ["! Panel 1 has a piece only 99 wide"]
  expect panel_warnings_of(held_to(under.design, 0)).is_empty()

  enough = held_to(hollow_footed(80, 200, 165), 100)
  expect panel_warnings_of(enough).is_empty()
  expect panel_list.text(enough) == panel_list.text(held_to(enough.design, 0))
}

test "a middle panel can have a narrow piece too" {
  drawn = hollow_footed(950, 400, 85)
  expect widths(held_to(drawn, 100)) == [100, 910, 910, 910, 910, 335]
  expect panel_warnings_of(held_to(drawn, 100)) == ["! Panel 2 has a piece only 45 wide"]
  expect widths(held_to(drawn, 45)) == widths(held_to(drawn, 100))
  expect panel_warnings_of(held_to(drawn, 45)).is_empty()
}

test "pieces share the lines for narrow panels, and a panel that's narrow has only that warning" {
  expect panel_warnings_of(held_to(hollow_footed(80, 200, 85), 900))
    == ["! Panel 1 is only 100 wide", "! Panel 6 is only 335 wide"]

  made = held_to(hollow_footed(950, 400, 85), 900)
  expect panel_warnings_of(made) == [
    "! Panel 1 is only 100 wide",
    "! Panel 2 has a piece only 45 wide",
    "! Panel 6 is only 335 wide",
  ]
}

test "no kind of warning crowds another off the screen" {
  var drawn = level_design(triangle())
  drawn.cloth = Cloth { width: 50, overlap: 0, least_width: 100 }
  drawn.sail.corners[0].hem = 1000
  drawn.battens = List.filled(4, Batten { height: 500, length: 800 })
  screen = typed_into(drawn, "b").1
  expect pocket_warnings_on(screen).size == 4
    and screen.count("60/61") == 4
    and screen.contains("steps")
  expect panel_warnings_on(screen) == [
    "! Panel 1 is only for a hem",
    "! and so are 19 more",
    "! Panel 1 is only 50 wide",
    "! and 99 more are too narrow",
  ]
}

test "edits are undone and redone in order, and a new edit ends the redoing" {
  edits = "{left}bdt"
  expect design_after(edits + "u") == design_after("{left}bd")
  expect design_after(edits + "uuu") == Design.starter()
  expect design_after(edits + "uuurrr") == design_after(edits)
  expect screen_after(edits + "uar").contains("nothing to redo")
}

test "a key that changes nothing leaves nothing to undo" {
  expect screen_after("xdu").contains("nothing to undo")
}

test "Esc goes back from quitting" {
  expect screen_after("aq").contains("Save your changes?")
  expect not screen_after("aq\x1bc").contains("Save your changes?")
}

test "the help fits on the screen, and no key edits the sail behind it" {
  expect pages.help.lines().all(line => screen_after("?").contains(line))
  expect design_after("?a{right}t") == Design.starter()
  expect screen_after("?q") == screen_after("")
}

test "the list can be read before it's saved" {
  expect screen_after("l").contains("PANEL 1: 2765 long, 866 wide")
  expect screen_after("l{end_key}").contains("PANEL 7")
}

fn table_on(screen: Str) -> List<Text> {
  table = screen.cut_text("upper seam").1 else panic("expected the table")
  sidebar_of(table).filter(line => line.get(0)?.is_digit() else false)
}

// This sail's last batten is clear of its seams, and the others are on the first one.
fn plan_with_crossings(count: Size) -> Plan {
  var slats = List.filled(count, Batten { height: 500, length: 600 })
  slats.push(Batten { height: 200, length: 300 })
  Plan.of(Design { ..plain_design(), battens: slats })
}

test "four warnings are shown in full, and a fifth makes it three and a count" {
  named = [1, 2, 3, 4].map(number => "X Batten {number} crosses seam 1/2")
  expect pocket_warnings_on(screen_of(plan_with_crossings(4))) == named
  expect pocket_warnings_on(screen_of(plan_with_crossings(5)))
    == named[..3] + ["X and so do 2 more"]
  expect pocket_warnings_on(screen_of(plan_with_crossings(40)))
    == named[..3] + ["X and so do 37 more"]
}

test "the screen names or counts every batten that's on a seam" (seed: u32) {
  made = each_plan(seed)
  (screen, all) = (screen_of(made), model_pocket_warnings(made).map(line => "X {line}"))
  expected = if all.size <= 4 { all } else { all[..3] + ["X and so do {all.size - 3} more"] }
  expect sidebar_of(screen).join(" ").contains(expected.join(" "))  // A long one wraps.
  expect pocket_warnings_on(screen).size == expected.size
  expect screen.contains("No pocket crosses a seam.") == all.is_empty()
}

test "the table marks the panel whose upper seam has a pocket on it" {
  expect table_on(screen_of(plan_with_crossings(1)))
    == ["3 300 400", "2 1050 1020 300", "1 1800 1020 1050 X"]
}

test "the table agrees with the list, and has an X for each seam that's crossed" (seed: u32) {
  made = each_plan(seed)
  crossed = made.pockets.flat_map(pocket => model_seams_crossed(made, pocket))
  var expected = List<Text>()
  for index, panel in read_panels(panel_list.text(made)) {
    number = index + 1
    var row = "{number} {panel.length} {panel.width}"
    for seam in panel.seams {
      if seam.name == "{number}/{number + 1}" { row += " {seam.length}" }
    }

    if crossed.has(number) { row += " X" }
    expected.insert(0, row)
  }

  expect table_on(screen_of(made, rows: 24 + expected.size)) == expected
}

test "a long table scrolls down to its first panel" {
  var loft = Driver.open("jib")
  loft.press("w" + left.repeat(6))
  expect not table_on(loft.screen).any(row => row.starts_with("1 "))

  loft.press(page_down.repeat(3))
  expect table_on(loft.screen).any(row => row.starts_with("1 "))
}

test "the title totals the sail and its cloth" {
  expect screen_of(Plan.of(plain_design())).contains("2.16 m², 3 panels, 3.15 m of cloth")
}

test "a dial says so at the end of its range" {
  expect screen_after("w" + down.repeat(4)).contains("Not changed: it can't go that far.")
}

test "the overlap stops at half the cloth, whichever of them is changed" {
  keys = "w" + left.repeat(8) + up.repeat(8)
  expect design_after(keys).cloth == Cloth { width: 110, overlap: 55, least_width: 100 }
  expect screen_after(keys).contains("110 panels, 184.99 m of cloth")
  expect screen_after(keys + each("{up}", "1{left}"))
    .contains("Not changed: the overlap is more than half the cloth.")
}

test "the keys of a dial that the selected part doesn't have do nothing" {
  keys = "s[],.c[],.e[]w[]"
  expect screen_after(keys[..each(1..=keys.size)]).contains("(saved)")
  expect screen_after(keys + "u").contains("Not changed: there's nothing to undo.")
}

test "the title always says whether the sail is saved" (
  name_size: u8,
  spare_columns: u8,
  is_saved: Bool,
) {
  var loft = Driver.open("./{"a".repeat(max(name_size / 2, 1))}", (60 + Int(spare_columns), 24))
  loft.press(if is_saved { "s" } else { "" })
  title = loft.screen.lines()[0]
  expect title.contains(if is_saved { "(saved)" } else { "(unsaved)" })
  expect title.contains("9.85 m², 7 panels, 13.89 m of cloth")
}

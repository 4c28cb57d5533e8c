import file_details
import system { FakeDisk }
import ./samples { each_plan, plain_design, random_plan, starter_as_laid }

with Fs, Disk, FileInfo, FileControl = FakeDisk.new()

// This is more than the changes that one save makes to the disk.
const save_steps = 40

fn open_jib() -> (Ledger, Contents) { Ledger.open(Folder.open("jib")) }

fn new_folder() -> (Ledger, Folder) {
  io.make_folders("jib")
  (open_jib().0, Folder.open("jib"))
}

// The design that the next run would show.
fn reopened() -> Design {
  (_, found) = open_jib()
  (found.draft else found.plan).design
}

fn swung_design() -> Design {
  var drawn = plain_design()
  drawn.first_seam.angle = 450
  drawn
}

test "a saved design opens again, beside its list" (seed: u32) {
  made = each_plan(seed)
  var (jib, folder) = new_folder()
  jib.save(folder, made)
  expect open_jib().1.plan.design == made.design
  expect io.read_text("jib/panels.txt") == panel_list.text(made)
  expect io.list_names("jib") == ["design.json", "panels.txt"]
}

test "a sail that was saved with a sliver along its foot opens with the same panels" {
  _ = new_folder()
  corners = `[{"x":0,"y":0},{"x":2700,"y":150},{"x":0,"y":5800}]`
  io.save(
    "jib/design.json",
    `{"sail":{"corners":`
      + corners
      + `},"battens":[],"cloth":{"width":910,"overlap":15},`
      + `"first_seam":{"angle":32,"offset":0}}`,
  )

  expect open_jib().1.plan.panels.map(panel => panel.width())
    == [16, 910, 910, 910, 910, 910, 910, 421]
}

// The program saved these before it had hems.
const old_design: [u8] = embed "../test/before_hems/design.json"
const old_list: [u8] = embed "../test/before_hems/panels.txt"

test "a starter that was saved before hems opens as saved, and saves the very same list" {
  (_, folder) = new_folder()
  io.save("jib/design.json", old_design)
  io.save("jib/panels.txt", old_list)
  var (jib, found) = open_jib()
  expect found.plan.design == starter_as_laid() and jib.status(starter_as_laid()) == :saved

  jib.save(folder, found.plan)
  expect io.read("jib/panels.txt") == old_list
}

// And these before it had a least width. They're of the starter, swung to 1.6°.
const sliver_design: [u8] = embed "../test/before_least_width/design.json"
const sliver_list: [u8] = embed "../test/before_least_width/panels.txt"

test "a sail that was saved before the least width keeps its sliver, and its very list" {
  (_, folder) = new_folder()
  io.save("jib/design.json", sliver_design)
  io.save("jib/panels.txt", sliver_list)
  var (jib, found) = open_jib()
  expect jib.status(found.plan.design) == :saved and found.plan.panels[0].width() == 18
  expect found.plan.design.cloth.least_width == 0 and found.plan.width_warnings().is_empty()

  jib.save(folder, found.plan)
  expect io.read("jib/panels.txt") == sliver_list
}

test "a draft is kept only while there are unsaved changes" {
  var (jib, folder) = new_folder()
  _ = jib.keep_draft(folder, plain_design())
  expect open_jib().1.draft?.design == some(plain_design())

  _ = jib.keep_draft(folder, Design.starter())
  expect io.list_names("jib").is_empty()
}

test "another's draft that a save sets aside is reported once, when a draft is next kept" {
  var (jib, folder) = new_folder()
  io.save("jib/draft.json", "shopping list")
  jib.save(folder, Plan.of(plain_design()))
  expect jib.keep_draft(folder, plain_design()) == "draft-1.json"
  expect jib.keep_draft(folder, plain_design()) is none
}

test "a file that's damaged, out of range or not a sail is refused" {
  _ = new_folder()
  (good, bad) = each(
    (`"sail"`, `"sale"`),
    (`"x": 1800`, `"x": 100001`),
    (`"x": 1800`, `"x": -1800`),
    (`"overlap": 20`, `"overlap": 1020`),
    (`"hem": 0`, `"hem": 1001`),
    (`"hem": 0`, `"hem": -1`),
    (`"least_width": 0`, `"least_width": 1001`),
    (`"least_width": 0`, `"least_width": -1`),
  )

  io.save("jib/{each("design.json", "draft.json")}", to_json(plain_design()).replace(good, bad))
  expect open_jib() fails Unreadable { .. }
}

test "a power cut during a save loses no work, and leaves no stale list that looks current" {
  var (jib, folder) = new_folder()
  jib.save(folder, starter_plan())
  _ = jib.keep_draft(folder, plain_design())

  Disk.power_loss_after = each(0..save_steps)
  jib.save(folder, Plan.of(plain_design())) catch io.Error(_) {}
  Disk.restart(each(0..10))

  (opened, found) = open_jib()
  expect (found.draft else found.plan).design == plain_design()
  if found.plan.design == plain_design() {
    expected = if opened.status(plain_design()) == :saved {
      panel_list.text(found.plan)
    } else {
      unfinished_list
    }

    expect io.read_text("jib/panels.txt") == expected
  }
}

// A write that fails may still have replaced its file.
test "after a save fails at any step, the folder doesn't trust what it last wrote" {
  var (jib, folder) = new_folder()
  jib.save(folder, Plan.of(plain_design()))

  Disk.failing_changes = [each(0..save_steps)]
  jib.save(folder, Plan.of(swung_design())) catch io.Error(_) {}
  Disk.failing_changes = []

  // She may undo her change before she leaves.
  drawn = each(swung_design(), plain_design())
  _ = jib.keep_draft(folder, drawn)
  expect reopened() == drawn
  if jib.status(drawn) is not :changed {
    expect open_jib().1.plan.design == drawn
    expect io.read_text("jib/panels.txt") == panel_list.text(Plan.of(drawn))
  }
}

test "a draft that fails at any step doesn't stop the next from being kept" {
  designs = [plain_design(), swung_design(), Design.starter()]
  var (jib, folder) = new_folder()
  _ = jib.keep_draft(folder, designs[each(0..3)])

  Disk.failing_changes = [each(0..8)]
  _ = jib.keep_draft(folder, designs[each(0..3)]) catch io.Error(_) {}
  Disk.failing_changes = []

  drawn = designs[each(0..3)]
  _ = jib.keep_draft(folder, drawn)
  expect reopened() == drawn
}

test "an opened sail counts as saved just when its whole list is beside it" (
  seed: u32,
  other: u32,
) {
  made = random_plan(seed)
  var (jib, folder) = new_folder()
  jib.save(folder, made)

  list = panel_list.text(made)
  cut_short = list.first_bytes(other % list.size)
  for found in [list, panel_list.text(random_plan(other)), copy cut_short, list + "0"] {
    io.save("jib/panels.txt", found)
    expect open_jib().0.status(made.design) == if found == list { :saved } else { :unlisted }
  }

  io.remove("jib/panels.txt")
  expect open_jib().0.status(made.design) == :unlisted
}

test "a save that can't replace the design leaves no list of the changes that are then dropped" {
  var (jib, folder) = new_folder()
  jib.save(folder, Plan.of(plain_design()))

  Disk.denied = ["jib/design.json"]
  expect jib.save(folder, Plan.of(swung_design())) fails io.Error { reason: :denied, .. }
  jib.discard_draft(folder)
  expect not io.read_text("jib/panels.txt").contains("laid at 45.0°")
}

test "wherever a save stops, panels.txt has the saved design's measurements or none" {
  var (jib, folder) = new_folder()
  if each(true, false) { jib.save(folder, Plan.of(plain_design())) }

  is_power_cut = each(true, false)
  if is_power_cut {
    Disk.power_loss_after = each(0..save_steps)
  } else {
    Disk.failing_changes = [each(0..save_steps)]
  }

  jib.save(folder, Plan.of(swung_design())) catch io.Error(_) {}
  if is_power_cut { Disk.restart(each(0..10)) }

  found = io.read_text("jib/panels.txt") catch io.Error { reason: :missing, .. } { "" }
  expect found == panel_list.text(open_jib().1.plan) or not found.bytes.any(byte => byte.is_digit())
}

test "a design or a list that's a link to another file in the folder is saved through it" {
  var (jib, folder) = new_folder()
  jib.save(folder, Plan.of(plain_design()))
  name = each("design.json", "panels.txt")
  io.rename("jib/{name}", "jib/second")
  file_details.make_symlink("./second", "jib/{name}")
  expect open_jib().0.status(plain_design()) == :saved

  before = io.read("jib/second")
  if each(true, false) { io.remove("jib/second") }
  jib.save(folder, Plan.of(swung_design()))
  expect open_jib().0.status(swung_design()) == :saved and io.read("jib/second") != before
}

test "a file that she's made read-only isn't saved over, and a read-only folder still opens" {
  var (jib, folder) = new_folder()
  jib.save(folder, Plan.of(plain_design()))
  if each(true, false) {
    file_details.chmod("jib/design.json", 0o444)
  } else {
    file_details.chmod("jib", 0o555)
  }

  expect jib.save(folder, Plan.of(swung_design())) fails io.Error { reason: :denied, .. }
  expect open_jib().1.plan.design == plain_design()
}

test "after a save fails at any step, the next asks just if the design has been replaced" {
  var (jib, folder) = new_folder()
  jib.save(folder, Plan.of(plain_design()))
  Disk.failing_changes = [each(0..save_steps)]
  jib.save(folder, Plan.of(swung_design())) catch io.Error(_) {}
  Disk.failing_changes = []

  if each(true, false) {
    io.save("jib/design.json", to_json(Design.starter()))
    expect jib.save(folder, Plan.of(plain_design())) fails Replaced { .. }
    expect open_jib().1.plan.design == Design.starter()
  } else {
    expect jib.save(folder, Plan.of(starter_as_laid())) succeeds
  }
}

test "a design that can't be read isn't saved over, and leaves the drawing unsaved" {
  var (jib, folder) = new_folder()
  jib.save(folder, Plan.of(plain_design()))
  file_details.chmod("jib/design.json", 0o200)
  expect jib.save(folder, Plan.of(plain_design())) fails io.Error { reason: :denied, .. }
  expect jib.status(plain_design()) == :changed

  file_details.chmod("jib/design.json", 0o600)
  expect open_jib().0.status(plain_design()) == :saved
}

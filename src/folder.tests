import system { FakeDisk }
import ./samples { plain_design, random_plan }

with Fs, Disk, FileInfo, FileControl = FakeDisk.new()

fn new_folder() -> Folder {
  io.make_folders("jib")
  open("jib").0
}

test "a saved design opens again, beside its list" (seed: u32) {
  made = random_plan(seed)
  var jib = new_folder()
  jib.save(made)
  expect open("jib").1.plan.design == made.design
  expect io.read_text("jib/panels.txt") == panel_list.text(made)
  expect io.list_names("jib") == ["design.json", "panels.txt"]
}

test "a draft is kept only while there are unsaved changes" {
  var jib = new_folder()
  jib.keep_draft(plain_design())
  expect open("jib").1.draft?.design == some(plain_design())

  jib.keep_draft(Design.starter())
  expect io.list_names("jib").is_empty()
}

test "a file that's damaged, out of range or not a sail is refused" {
  _ = new_folder()
  (good, bad) = each(
    (`"sail"`, `"sale"`),
    (`"x": 1800`, `"x": 100001`),
    (`"x": 1800`, `"x": -1800`),
    (`"overlap": 20`, `"overlap": 1020`),
  )

  io.save("jib/{each("design.json", "draft.json")}", to_json(plain_design()).replace(good, bad))
  expect open("jib") fails Unreadable { .. }
}

test "a power cut during a save loses no work, and leaves no stale list that looks current" {
  var jib = new_folder()
  jib.save(starter_plan())
  jib.keep_draft(plain_design())

  Disk.power_loss_after = each(0..16)
  jib.save(Plan.of(plain_design())) catch io.Error(_) {}
  Disk.restart(each(0..10))

  (_, found) = open("jib")
  expect (found.draft else found.plan).design == plain_design()
  if found.plan.design == plain_design() {
    expect io.read_text("jib/panels.txt") == panel_list.text(found.plan)
  }
}

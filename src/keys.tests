// The keys that select, edit, undo and quit. Those for p, hems and the least width have their own
// files.
import system { FakeDisk }
import ./battens { Batten }
import ./cloth { Cloth }
import ./design { Design }
import ./driver { Driver, after, design_after, down, left, right, screen_after, shift_tab, up }

with Fs, Disk, FileInfo, FileControl = FakeDisk.new()

test "a letter goes through the parts of one kind, and Tab through all of them" {
  expect screen_after("cc").contains("Corner: clew")
  expect screen_after("eeee").contains("Edge: foot")
  expect after("bb\t").0.selected == :batten(2)
  expect after(shift_tab).0.selected == :cloth
  expect after("wf").0.selected == :seams
}

test "the arrows move a corner by the chosen step" {
  clew = design_after("cc{right}2{right}1{right}{down}").sail.corners[1]
  expect (clew.x, clew.y) == (2811, 399)
}

test "an edge can be bowed from a round to a hollow" {
  expect screen_after("ee" + down.repeat(6)).contains("200 mm hollow")
}

test "a batten has keys for its tilt and its pocket" {
  batten = design_after("b]]..,{up}").battens[0]
  expect (batten.tilt, batten.pocket_width, batten.height) == (100, 55, 270)
}

test "no two of a part's dials share their keys" {
  for part in parts.parts_of(Design.starter()) {
    pairs = part.dials().map(dial => pair_for(dial))
    expect pairs.all(pair => pairs.count(other => other == pair) == 1)
  }
}

test "narrower cloth makes more panels" {
  expect screen_after("").contains("7 panels")
  expect screen_after("w" + left.repeat(4)).contains("13 panels")
}

test "the keys of a dial that the selected part doesn't have do nothing" {
  keys = "s[],.c[],.e[]w[]"
  expect screen_after(keys[..each(1..=keys.size)]).contains("(saved)")
  expect screen_after(keys + "u").contains("Not changed: there's nothing to undo.")
}

test "a dial says so at the end of its range" {
  expect screen_after("w" + down.repeat(4)).contains("Not changed: it can't go that far.")
}

test "the overlap stops at half the cloth, whichever of them is changed" {
  keys = "w" + left.repeat(8) + up.repeat(8)
  expect design_after(keys).cloth == Cloth { width: 110, overlap: 55, least_width: 100 }
  expect screen_after(keys).contains("110 panels, 184.99 m of cloth")
  expect screen_after(keys + each("{up}", "1{left}"))
    .contains("Not changed: the overlap is more than half the cloth.")
}

test "an edit that would spoil the sail is refused, with a reason that lasts until the next key" {
  hollowed = "ee" + down.repeat(30)
  expect screen_after(hollowed).contains("Not changed: the edges cross.")
  expect not screen_after(hollowed + "c").contains("Not changed")
  expect design_after(hollowed) == design_after(hollowed + down)
}

test "a new batten goes in the widest gap, and is selected" {
  (app, _) = after("bbda")
  expect app.plan.design.battens.map(batten => batten.height) == [220, 510, 800]
  expect app.selected == :batten(1)
}

test "it's like the top batten, and takes the lower of two equal gaps" {
  keys = "bbb{left}].a"
  (added, screen) = after(keys)
  expect added.selected == :batten(1) and screen.contains("Batten 2") and screen.contains("36.5%")
  expect added.plan.design.battens[1]
    == Batten { height: 365, length: 700, tilt: 50, pocket_width: 55 }

  deleted = screen_after(keys + "d")
  expect deleted.contains("Batten 1") and deleted.contains("22.0%")

  (restored, _) = after(keys + "du")
  expect restored.selected == :batten(1) and restored.plan.design == added.plan.design
}

test "every batten can be deleted, and one added again" {
  expect design_after("bdddd").battens.is_empty()
  expect design_after("bdddba").battens.map(batten => batten.height) == [500]
  expect screen_after("d").contains("no batten is selected")
}

test "a throat makes a sail of four corners, and can be taken away again" {
  expect screen_after("t").contains("Corner: throat")
  expect screen_after("teee").contains("Edge: head")
  expect design_after("teeeet") == Design.starter()
}

test "edits are undone and redone in order, and a new edit ends the redoing" {
  edits = "{left}bdt"
  expect design_after(edits + "u") == design_after("{left}bd")
  expect design_after(edits + "uuu") == Design.starter()
  expect design_after(edits + "uuurrr") == design_after(edits)
  expect screen_after(edits + "uar").contains("nothing to redo")
}

test "a key that changes nothing leaves nothing to undo" {
  expect screen_after("xdu").contains("nothing to undo")
}

test "Esc goes back from quitting" {
  expect screen_after("aq").contains("Save your changes?")
  expect not screen_after("aq\x1bc").contains("Save your changes?")
}

test "no keys break a screen of any size" (choices: List<u8>, columns: u8, rows: u8) {
  var loft = Driver.open("jib", (Int(columns), Int(rows) / 4))
  loft.render()
  for choice in choices.first_items(60) {
    events = loft.session.active_events()
    loft.session.send_event(events[choice % events.size])
    loft.render()
    expect parts.parts_of(loft.window.app.plan.design).has(loft.window.app.selected)
  }
}

// She presses keys while something else changes her files, and no drawing may be lost.
import io
import json
import system { FakeDisk }
import ./design { Design, FirstSeam }
import ./driver { Driver, right }

with Fs, Disk, FileInfo, FileControl = FakeDisk.new()

fn open_jib() -> Driver {
  var loft = Driver.open("jib")
  loft.render()
  loft
}

fn is_asking(loft: Driver) -> Bool { loft.screen.contains("Replace the saved design?") }

fn text_of(name: Str) -> Text? {
  io.read_text("jib/{name}") catch io.Error { reason: :missing, .. } { return none }
}

fn design_in(name: Str) -> Design? { json.try_decode<Design>(try text_of(name)) }

fn starter_text(angle: Int) -> Text {
  json.encode(Design { ..Design.starter(), first_seam: FirstSeam { angle } })
}

// What may be copied in. Her own keys can reach two of these, and the last isn't a design.
fn outside_text(choice: u8) -> Text {
  starter_text([266, 316, 450, 460].get(choice % 5) else return "half a desi")
}

const keys: List<Text> = [right, "u", "s", "s", "s", "y", "y", "q", "n", "\x1bf"]

// Keys have two cases, so that they're drawn twice as often.
type Step = press(u8) | press_again(u8) | wait | put_design(u8) | remove_design

test "whatever happens to the design, the title is true and only a yes replaces another's" (
  steps: List<Step>,
) {
  var loft = open_jib()

  // What the window last wrote, and what was there when it last asked.
  var own: Design? = none, asked_about: Text? = none
  for step in steps.first_items(60) {
    (before, list) = (text_of("design.json"), text_of("panels.txt"))
    is_anothers = before is not none and (own is none or design_in("design.json") != own)
    match step {
      :put_design(choice) => io.save("jib/design.json", outside_text(choice))
      :remove_design => io.remove("jib/design.json")
      :wait => {
        loft.wait()
        is_saved = own == some(loft.window.app.plan.design) and design_in("design.json") == own
        expect loft.screen.contains("(saved)") == is_saved
        expect text_of("design.json") == before and text_of("panels.txt") == list
      }
      :press(choice) | :press_again(choice) => {
        key = keys[choice % keys.size]
        was_asking = is_asking(loft)
        loft.press(key)
        drawn = loft.window.app.plan.design
        has_saved = loft.screen.contains("Saved.") or text_of("design.json") != before
        if is_anothers and not (was_asking and key == "y" and asked_about == before) {
          expect text_of("design.json") == before and text_of("panels.txt") == list
          expect not has_saved
        }

        if has_saved {
          expect design_in("design.json") == some(drawn)
          own = drawn
        }

        if loft.session.has_quit() {
          is_untouched = own is none and drawn == Design.starter()
          expect key == "n" or is_untouched or design_in("design.json") == some(drawn)
          return
        }

        if is_asking(loft) and (key == "y" or not was_asking) {
          expect is_anothers
          asked_about = before
        }
      }
    }
  }
}

type DraftStep = other(Step) | put_draft | remove_draft | damage_draft

test "whatever happens to the files, a second keeps her drawing, and no other draft is lost" (
  steps: List<DraftStep>,
) {
  var loft = open_jib()
  var others = List<Text>()  // the drafts that were copied in, and are owed a file
  for index, step in steps.first_items(60) {
    if step is not :other(_) { others.retain(other => text_of("draft.json") != other) }
    match step {
      :put_draft => {
        others.push(starter_text(1000 + index))
        io.save("jib/draft.json", starter_text(1000 + index))
      }
      :remove_draft => io.remove("jib/draft.json")
      :damage_draft => io.save("jib/draft.json", "")
      :other(:put_design(choice)) => io.save("jib/design.json", outside_text(choice))
      :other(:remove_design) => io.remove("jib/design.json")
      :other(:press(choice) | :press_again(choice)) => loft.press(keys[choice % keys.size])
      :other(:wait) => {
        loft.wait()

        // She'd get her drawing back, unless it's saved and another's draft is on top of it.
        drawn = loft.window.app.plan.design
        expect design_in("draft.json") == some(drawn)
          or (design_in("design.json") else Design.starter()) == drawn
      }
    }

    if loft.session.has_quit() { loft.window.close(loft.folder, :quit) }
    kept = io.list_names("jib").filter_map(name => text_of(name))
    expect others.all(other => kept.has(other))
    if loft.session.has_quit() { return }
  }
}

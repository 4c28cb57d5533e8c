// A window's ledger of what it has read from its folder and written there: the sail's design, its
// panel list, and a draft of any changes since the last save.
import io
import json
import ./design { Design }
import ./folder { Folder }
import ./panel_list
import ./plan { Plan, Refusal }

// What a file holds. `other` is anything that isn't a design, and it's `unknown` if it can't be
// read.
pub type Held = nothing | design(Design) | other(List<u8>) | unknown

fn Held.of(found: Plan?) -> Held {
  if found is some(made) { :design(made.design) } else { :nothing }
}

// What this window last read from a file or wrote to it. `tried` is from a write that has failed
// since, and may still have changed it.
type Known { last: Held, tried: Design? = none }

// Whether a file that holds `found` has something in it that this window didn't read or write.
fn Known.is_foreign(self, found: Held) -> Bool {
  found is not :nothing and found != @last and not (found is :design(drawn) and @tried == drawn)
}

fn Known.begin_write(edit self, found: Held, drawn: Design) {
  if not @is_foreign(found) and found is not :nothing { @last = found }
  @tried = drawn
}

// What this window knows of its Folder. They're apart because the screen copies this for each key,
// and a handle can't be copied.
pub type Ledger {
  saved: Known,
  found: Held,  // design.json, at the latest look
  draft: Known,
  pub readonly lacks_list: Bool,  // The design was found without its own list.
  pub set_aside: Text? = none,    // where another's draft went, until she's been told
}

// What a folder held when it was opened. A new one has the starter.
pub data Contents { plan: Plan, draft: Plan? }

pub data Unreadable { message: LogLine }

pub fn Ledger.open(folder: Folder) -> (Ledger, Contents) {
  (saved, draft) = (read_plan(folder, "design.json"), read_plan(folder, "draft.json"))
  lacks_list = saved is some(made) and not has_list_of(folder, made)
  opened = Ledger {
    saved: Known { last: Held.of(saved) },
    found: Held.of(saved),
    draft: Known { last: Held.of(draft) },
    lacks_list,
  }

  (opened, Contents { plan: saved else starter_plan(), draft })
}

fn starter_plan() -> Plan {
  Plan.of(Design.starter()) catch _ { panic("the starter is sound") }
}

// An unknown field is refused, since the next save would drop it.
fn read_plan(folder: Folder, name: Str) -> Plan? {
  Plan.of(json.decode_strict<Design>(folder.read(name))) catch e {
    reason: LogLine = match e {
      io.Error(error) if error.reason is :missing => return none
      io.Error(error) => "{error}"
      json.Error(error) => "{error}"
      Refusal(refusal) => refusal.reason
    }

    fail Unreadable { message: "can't open {name}: {reason}" }
  }
}

fn read_held(folder: Folder, name: Str) -> Held {
  contents = folder.read(name) catch io.Error { reason: :missing, .. } { return :nothing }
  :design(json.decode_strict<Design>(contents) catch _ { return :other(contents) })
}

// A list that can't be read is as good as none, and mustn't keep the sail from opening.
fn has_list_of(folder: Folder, made: Plan) -> Bool {
  found = folder.read("panels.txt") catch _ { return false }
  found == panel_list.text(made).bytes
}

// There's no path to give once the folder has moved.
pub fn list_path(folder: Folder) -> Path? {
  if not folder.is_at_path() { return none }
  path: Path = "{folder.path}/panels.txt"
  path
}

// Anything may change the design while the sail is open. What's below goes by the latest look.
pub fn Ledger.look(edit self, folder: Folder) {
  @found = read_held(folder, "design.json") catch _ { :unknown }
}

pub fn Ledger.has_saved(self, drawn: Design) -> Bool {
  @found == :design(drawn) and not @is_behind(drawn) and not @lacks_list
}

// Whether the design has work in it that isn't saved. An untouched starter has none.
pub fn Ledger.is_behind(self, drawn: Design) -> Bool {
  if @saved.tried is not none or @found != @saved.last { return true }
  if @found is :nothing { drawn != Design.starter() } else { @found != :design(drawn) }
}

// Brings the draft up to date, or removes it if there are no changes to keep.
pub fn Ledger.keep_draft(edit self, folder: Folder, drawn: Design) {
  @look(folder)
  if not @is_behind(drawn) { return @discard_draft(folder) }

  found = @own_draft(folder)
  written = Known { last: :design(drawn) }
  if found == written.last and @draft == written { return }

  @draft.begin_write(found, drawn)
  folder.save("draft.json", to_json(drawn))
  @draft = written
}

pub fn Ledger.discard_draft(edit self, folder: Folder) {
  if @draft == Known { last: :nothing } { return }

  _ = @own_draft(folder)
  folder.remove("draft.json")
  @draft = Known { last: :nothing }
}

// What draft.json holds, once anything that this window didn't read or write has been set aside.
fn Ledger.own_draft(edit self, folder: Folder) -> Held {
  found = read_held(folder, "draft.json")
  if not @draft.is_foreign(found) { return found }

  var number = 1
  loop {
    name = "draft-{number}.json"
    number += 1
    folder.rename_new("draft.json", name) catch io.Error { reason: :exists, .. } { continue }
    @set_aside = name
    return :nothing
  }
}

const unfinished_list = "The last save didn't finish. Open the sail and press s to get its list.\n"

// A save found something in design.json that this window didn't read or write, and left it there.
pub data Replaced { found: Held }

// `agreed` is what she has been asked about, and chosen to replace.
//
// The order matters. If this is cut short, the draft has the work, and there's no list to cut from
// that isn't the saved design's.
pub fn Ledger.save(edit self, folder: Folder, made: Plan, agreed: Held = :nothing) {
  @keep_draft(folder, made.design)
  @check_design(folder, agreed)
  @saved.begin_write(@found, made.design)
  folder.save("panels.txt", unfinished_list)

  // That write waited for the disk, which may have been long enough for a change.
  @check_design(folder, agreed)
  folder.save("design.json", to_json(made.design))
  folder.save("panels.txt", panel_list.text(made))
  @found = :design(made.design)
  @saved = Known { last: @found }
  @lacks_list = false
  @discard_draft(folder)
}

fn Ledger.check_design(edit self, folder: Folder, agreed: Held) {
  @found = read_held(folder, "design.json")
  if @saved.is_foreign(@found) and @found != agreed { fail Replaced { found: @found } }
}

pub fn to_json(drawn: Design) -> Text { json.pretty(json.encode(drawn)) + "\n" }

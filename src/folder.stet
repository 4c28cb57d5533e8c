// A sail's folder, which has its design, its panel list, and a draft of any changes since the last
// save.
import io
import json
import ./design { Design }
import ./panel_list
import ./plan { Plan, Refusal }

// What a file is known to hold. A write that fails may still have changed it.
type Held = nothing | design(Design) | unknown

fn Held.of(found: Plan?) -> Held {
  if found is some(made) { :design(made.design) } else { :nothing }
}

pub type Folder {
  pub readonly path: Path,
  saved: Held,
  draft: Held,
  pub readonly lacks_list: Bool,  // The design was found without its own list.
}

// What a folder held when it was opened. A new one has the starter.
pub data Contents { plan: Plan, draft: Plan? }

pub data Unreadable { message: LogLine }

pub fn open(path: Path) -> (Folder, Contents) {
  (saved, draft) = (read_plan(path, "design.json"), read_plan(path, "draft.json"))
  lacks_list = saved is some(made) and not has_list_of(path, made)
  opened = Folder { path, saved: Held.of(saved), draft: Held.of(draft), lacks_list }
  (opened, Contents { plan: saved else starter_plan(), draft })
}

fn starter_plan() -> Plan {
  Plan.of(Design.starter()) catch _ { panic("the starter is sound") }
}

// An unknown field is refused, since the next save would drop it.
fn read_plan(path: Path, name: Str) -> Plan? {
  Plan.of(json.decode_strict<Design>(io.read("{path}/{name}"))) catch e {
    reason: LogLine = match e {
      io.Error(error) if error.reason is :missing => return none
      io.Error(error) => "{error}"
      json.Error(error) => "{error}"
      Refusal(refusal) => refusal.reason
    }

    fail Unreadable { message: "can't open {name}: {reason}" }
  }
}

// A list that can't be read is as good as none, and mustn't keep the sail from opening.
fn has_list_of(path: Path, made: Plan) -> Bool {
  found = io.read_text("{path}/panels.txt") catch _ { return false }
  found == panel_list.text(made)
}

pub fn Folder.list_path(self) -> Path { "{@path}/panels.txt" }

pub fn Folder.has_saved(self, drawn: Design) -> Bool {
  @saved == :design(drawn) and not @lacks_list
}

// Whether the design has work in it that isn't saved. An untouched starter has none.
pub fn Folder.is_behind(self, drawn: Design) -> Bool {
  if @saved is :nothing { drawn != Design.starter() } else { @saved != :design(drawn) }
}

// Brings the draft up to date, or removes it if there are no changes to keep.
pub fn Folder.keep_draft(edit self, drawn: Design) {
  if not @is_behind(drawn) { return @discard_draft() }
  if @draft == :design(drawn) { return }

  @draft = :unknown
  io.save("{@path}/draft.json", to_json(drawn))
  @draft = :design(drawn)
}

pub fn Folder.discard_draft(edit self) {
  if @draft is :nothing { return }

  @draft = :unknown
  io.remove("{@path}/draft.json")
  @draft = :nothing
}

const unfinished_list = "The last save didn't finish. Open the sail and press s to get its list.\n"

// The order matters. If this is cut short, the draft has the work, and there's no list to cut from
// that isn't the saved design's.
pub fn Folder.save(edit self, made: Plan) {
  @keep_draft(made.design)
  @saved = :unknown
  io.save(@list_path(), unfinished_list)
  io.save("{@path}/design.json", to_json(made.design))
  io.save(@list_path(), panel_list.text(made))
  @saved = :design(made.design)
  @lacks_list = false
  @discard_draft()
}

pub fn to_json(drawn: Design) -> Text { json.pretty(json.encode(drawn)) + "\n" }

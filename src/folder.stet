// A sail's folder, which has its design, its panel list, and a draft of any changes since the last
// save.
import io
import json
import ./design { Design }
import ./panel_list
import ./plan { Plan, Refusal }

// `saved` and `draft` are what those two files hold.
pub type Folder { pub readonly path: Path, saved: Design?, draft: Design? }

// What a folder held when it was opened. A new one has the starter.
pub data Contents { plan: Plan, draft: Plan? }

pub data Unreadable { message: LogLine }

pub fn open(path: Path) -> (Folder, Contents) {
  (saved, draft) = (read_plan(path, "design.json"), read_plan(path, "draft.json"))
  opened = Folder { path, saved: saved?.design, draft: draft?.design }
  (opened, Contents { plan: saved else starter_plan(), draft })
}

fn starter_plan() -> Plan {
  Plan.of(Design.starter()) catch _ { panic("the starter is sound") }
}

// An unknown field is refused, since the next save would drop it.
fn read_plan(path: Path, name: Str) -> Plan? {
  Plan.of(json.decode_strict<Design>(io.read("{path}/{name}"))) catch e {
    reason: LogLine = match e {
      io.Error(error) if error.reason is :missing => return none
      io.Error(error) => "{error}"
      json.Error(error) => "{error}"
      Refusal(refusal) => refusal.reason
    }

    fail Unreadable { message: "can't open {name}: {reason}" }
  }
}

pub fn Folder.list_path(self) -> Path { "{@path}/panels.txt" }

pub fn Folder.has_saved(self, drawn: Design) -> Bool { @saved == some(drawn) }

// Whether the design has work in it that isn't saved. An untouched starter has none.
pub fn Folder.is_behind(self, drawn: Design) -> Bool { drawn != (@saved else Design.starter()) }

// Brings the draft up to date, or removes it if there are no changes to keep.
pub fn Folder.keep_draft(edit self, drawn: Design) {
  if not @is_behind(drawn) { return @discard_draft() }
  if @draft == some(drawn) { return }

  io.save("{@path}/draft.json", to_json(drawn))
  @draft = drawn
}

pub fn Folder.discard_draft(edit self) {
  if @draft is none { return }

  io.remove("{@path}/draft.json")
  @draft = none
}

// The order matters. If this is cut short, the draft has the work, and the design never counts as
// saved beside an older list.
pub fn Folder.save(edit self, made: Plan) {
  @keep_draft(made.design)
  io.save(@list_path(), panel_list.text(made))
  io.save("{@path}/design.json", to_json(made.design))
  @saved = made.design
  @discard_draft()
}

pub fn to_json(drawn: Design) -> Text { json.pretty(json.encode(drawn)) + "\n" }

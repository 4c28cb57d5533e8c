// A window's ledger of what it has read from its folder and written there: the sail's design, its
// panel list, and a draft of any changes since the last save.
import io
import json
import ./design { Design }
import ./folder { Folder }
import ./panel_list
import ./plan { Plan }

pub const design_file = "design.json"
pub const list_file = "panels.txt"
const draft_file = "draft.json"

const unfinished_list = "The last save didn't finish. Open the sail and press s to get its list.\n"

// How a drawing stands with its folder. Only one that's `changed` has work that could be lost.
pub type Status =
  | saved      // The folder has its design and its list.
  | unlisted   // The folder has its design, but was opened without its list.
  | untouched  // It's the starter, and nothing has been saved.
  | changed    // She has edited it, something else has changed the design, or a save has failed.

// What a file holds. `other` is anything that isn't a design, with the reason why it isn't.
pub type Held = missing | design(Design) | other(contents: List<u8>, reason: LogLine)

// What this window last read from a file or wrote to it. A write that fails may still have changed
// the file, which leaves it `unsure`.
type Known = missing | design(Design) | unsure(before: Design?, tried: Design)

// It doesn't hold its Folder, because the screen copies this for each key, and a handle can't be
// copied.
pub type Ledger {
  design: Known,
  draft: Known,
  pub readonly lacks_list: Bool,  // The design was found without its own list.
  is_disturbed: Bool = false,     // The latest look didn't find the design as this window left it.
  set_aside: Text? = none,        // where another's draft went, until `keep_draft` reports it
}

// What a folder held when it was opened. A new one has the starter.
pub data Contents { plan: Plan, draft: Plan? }

pub data Unreadable { message: LogLine }

// A save found something in the design's file that this window didn't read or write, and left it.
pub data Replaced { found: Held }

pub fn Ledger.open(folder: Folder) -> (Ledger, Contents) {
  (saved, draft) = (open_plan(folder, design_file), open_plan(folder, draft_file))
  lacks_list = saved is some(made) and not has_list_of(folder, made)
  opened = Ledger { design: Known.of(saved), draft: Known.of(draft), lacks_list }
  (opened, Contents { plan: saved else starter_plan(), draft })
}

// This goes by the latest look, since anything may change the design while the sail is open.
pub fn Ledger.status(self, drawn: Design) -> Status {
  if @is_disturbed { return :changed }

  match @design {
    :design(saved) if saved == drawn => if @lacks_list { :unlisted } else { :saved }
    :missing if drawn == Design.starter() => :untouched
    :design(_) | :missing | :unsure(_, _) => :changed
  }
}

// Sees whether the design is still as this window left it. One that can't be read isn't.
pub fn Ledger.look(edit self, folder: Folder) {
  _ = @read_design(folder) catch _ { @is_disturbed = true }
}

// `agreed` is what she has chosen to replace, if she's been asked.
//
// The order matters. If this is cut short, the draft has the work, and there's no list to cut from
// that isn't the saved design's.
pub fn Ledger.save(edit self, folder: Folder, made: Plan, agreed: Held? = none) {
  @update_draft(folder, made.design)
  found = @check_design(folder, agreed)
  @design = @design.while_writing(found, made.design)
  folder.save(list_file, unfinished_list)

  // That write waited for the disk, which may have been long enough for a change.
  _ = @check_design(folder, agreed)
  folder.save(design_file, to_json(made.design))
  folder.save(list_file, panel_list.text(made))
  (@design, @lacks_list, @is_disturbed) = (:design(made.design), false, false)
  @discard_draft(folder)
}

// Brings the draft up to date, or removes it if there are no changes to keep. If another's draft
// has been set aside since this last returned, even by a save, it returns that one's new name.
pub fn Ledger.keep_draft(edit self, folder: Folder, drawn: Design) -> Text? {
  @update_draft(folder, drawn)
  @set_aside.take()
}

pub fn Ledger.discard_draft(edit self, folder: Folder) {
  if @draft is :missing { return }

  _ = @own_draft(folder)
  folder.remove(draft_file)
  @draft = :missing
}

// There's no path to give once the folder has moved.
pub fn list_path(folder: Folder) -> Path? {
  if not folder.is_at_path() { return none }
  path: Path = "{folder.path}/{list_file}"
  path
}

pub fn to_json(drawn: Design) -> Text { json.pretty(json.encode(drawn)) + "\n" }

fn Ledger.read_design(edit self, folder: Folder) -> Held {
  found = read(folder, design_file)
  @is_disturbed = not @design.matches(found)
  found
}

// What the design's file holds, so long as that may be saved over.
fn Ledger.check_design(edit self, folder: Folder, agreed: Held?) -> Held {
  found = @read_design(folder)
  if @design.is_foreign(found) and agreed != some(found) { fail Replaced { found } }
  found
}

fn Ledger.update_draft(edit self, folder: Folder, drawn: Design) {
  @look(folder)
  if @status(drawn) is not :changed { return @discard_draft(folder) }

  found = @own_draft(folder)
  if @draft.matches(found) and found == :design(drawn) { return }

  @draft = @draft.while_writing(found, drawn)
  folder.save(draft_file, to_json(drawn))
  @draft = :design(drawn)
}

// What the draft's file holds, once anything that this window didn't read or write is set aside.
fn Ledger.own_draft(edit self, folder: Folder) -> Held {
  found = read(folder, draft_file)
  if not @draft.is_foreign(found) { return found }

  var number = 1
  loop {
    name = "draft-{number}.json"
    number += 1
    folder.rename_new(draft_file, name) catch io.Error { reason: :exists, .. } { continue }
    @set_aside = name
    return :missing
  }
}

fn Known.of(opened: Plan?) -> Known {
  if opened is some(made) { :design(made.design) } else { :missing }
}

// Whether a file that holds `found` is sure to be as this window left it.
fn Known.matches(self, found: Held) -> Bool {
  match self {
    :missing => found is :missing
    :design(own) => found is :design(drawn) and drawn == own
    :unsure(_, _) => false
  }
}

// Whether a file that holds `found` has something in it that this window didn't read or write.
fn Known.is_foreign(self, found: Held) -> Bool {
  match (self, found) {
    (_, :missing) => false
    (:unsure(before, tried), :design(drawn)) => before != some(drawn) and tried != drawn
    else => not @matches(found)
  }
}

// What's known once a write of `tried` has begun, over a file that held `found`.
fn Known.while_writing(take self, found: Held, tried: Design) -> Known {
  match (self, found) {
    (_, :design(own)) if not @is_foreign(found) => :unsure(own, tried)
    (:missing, _) => :unsure(none, tried)
    (:design(own), _) => :unsure(own, tried)
    (:unsure(before, _), _) => :unsure(before, tried)
  }
}

// An unknown field is refused, since the next save would drop it.
fn read(folder: Folder, name: Str) -> Held {
  contents = folder.read(name) catch io.Error { reason: :missing, .. } { return :missing }
  :design(json.decode_strict<Design>(contents) catch e { return :other(contents, "{e}") })
}

fn open_plan(folder: Folder, name: Str) -> Plan? {
  found = read(folder, name) catch e { fail unreadable(name, "{e}") }
  match found {
    :missing => none
    :design(drawn) => Plan.of(drawn) catch refusal { fail unreadable(name, refusal.reason) }
    :other(_, reason) => fail unreadable(name, reason)
  }
}

fn unreadable(name: Str, reason: LogLine) -> Unreadable {
  Unreadable { message: "can't open {name}: {reason}" }
}

fn starter_plan() -> Plan {
  Plan.of(Design.starter()) catch _ { panic("the starter is sound") }
}

// A list that can't be read is as good as none, and mustn't keep the sail from opening.
fn has_list_of(folder: Folder, made: Plan) -> Bool {
  found = folder.read(list_file) catch _ { return false }
  found == panel_list.text(made).bytes
}

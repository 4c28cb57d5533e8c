// The state of the editor, and what the sailmaker can do to it.
import ./axes { quarter_turn }
import ./design { Design }
import ./parts { Dial, Part, Step, parts_of }
import ./plan { Plan, Refusal }
import ./sail

// What the last key did, if that needs saying.
pub data Notice { text: Text, is_trouble: Bool = false }

// A design to go back to, and the part to show when we do.
data Version { design: Design, selected: Part }

// The screen copies the App for each key, so what's large is Frozen.
pub type App {
  pub readonly plan: Frozen<Plan>,
  pub readonly selected: Part = :seams,
  pub step: Step = :coarse,
  pub notice: Notice? = none,
  past: List<Frozen<Version>> = [],
  future: List<Frozen<Version>> = [],
}

pub fn App.new(take opened: Plan) -> App { App { plan: Frozen.of(opened) } }

// Takes up the unsaved changes of an earlier run, as an edit that can be undone.
pub fn App.recover(edit self, draft: Design) {
  if draft == @plan.design { return }
  @change_to(draft, :seams)
  @notice = Notice { text: "Recovered your unsaved changes. Press u to undo them." }
}

// Selects the next part that's wanted, going forward if `sign` is 1 and back if it's -1.
pub fn App.select_next(edit self, sign: Int, is_wanted: fn(Part) -> Bool) {
  all = parts_of(@plan.design)
  start = all.find(@selected) else panic("the selected part is in the design")
  for distance in 1..all.size {
    part = all[(start + sign * distance).floor_mod(all.size)]
    if is_wanted(part) {
      @selected = part
      return
    }
  }
}

pub fn App.turn(edit self, dial: Dial, sign: Int) {
  var drawn = copy @plan.design
  dial.turn(edit drawn, sign, @step) catch refusal { return @refuse(refusal.reason) }
  @change_to(drawn, @selected)
}

pub fn App.add_batten(edit self) {
  var drawn = copy @plan.design
  index = drawn.add_batten()
  @change_to(drawn, :batten(index))
}

pub fn App.delete_batten(edit self) {
  :batten(index) = @selected else return @refuse("no batten is selected")
  var drawn = copy @plan.design
  _ = drawn.battens.remove(index)
  next: Part = if drawn.battens.is_empty() { :seams } else { :batten(max(index - 1, 0)) }
  @change_to(drawn, next)
}

pub fn App.toggle_throat(edit self) {
  var drawn = copy @plan.design
  drawn.sail.toggle_throat()
  last = drawn.sail.corners.size - 1
  @change_to(drawn, :corner(last))
}

// The edge that the seams are judged against. Unless another is selected, it's the leech, which
// carries the most load.
pub fn App.reference_edge(self) -> Size {
  if @selected is :edge(edge) { edge } else { sail.leech }
}

pub fn App.lay_seams_parallel(edit self) {
  var drawn = copy @plan.design
  drawn.lay_cloth_along(@reference_edge())
  @change_to(drawn, @selected)
}

pub fn App.lay_seams_square(edit self) {
  var drawn = copy @plan.design
  drawn.align_seams(@reference_edge(), quarter_turn)
  @change_to(drawn, @selected)
}

// Makes an edit, unless the sail couldn't be built afterward.
fn App.change_to(edit self, take drawn: Design, selected: Part) {
  changed = Plan.of(drawn) catch refusal { return @refuse(refusal.reason) }
  if changed.design == @plan.design { return }

  @past.push(@version())
  @future.clear()
  @plan = Frozen.of(changed)
  @selected = selected
}

pub fn App.undo(edit self) {
  earlier = @past.pop() else return @refuse("there's nothing to undo")
  @future.push(@version())
  @restore(earlier.value)
}

pub fn App.redo(edit self) {
  later = @future.pop() else return @refuse("there's nothing to redo")
  @past.push(@version())
  @restore(later.value)
}

fn App.version(self) -> Frozen<Version> {
  Frozen.of(Version { design: @plan.design, selected: @selected })
}

fn App.restore(edit self, version: Version) {
  @plan = Frozen.of(Plan.of(version.design) catch _ { panic("this design was planned before") })
  @selected = version.selected
}

fn App.refuse(edit self, reason: LogLine) {
  @notice = Notice { text: "Not changed: {reason}.", is_trouble: true }
}

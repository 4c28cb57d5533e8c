// The state of the editor, and what the sailmaker can do to it. It knows nothing of the screen.
import ./design { Design }
import ./parts { Dial, Part, Step, parts_of }
import ./plan { Plan, Refusal }

// What the last key did, if that needs saying.
pub data Notice { text: Text, is_trouble: Bool = false }

pub type App {
  // The screen copies the App for each key, and a Plan can be large.
  pub readonly plan: Frozen<Plan>,
  pub readonly selected: Part = :seams,
  pub step: Step = :coarse,
  pub notice: Notice? = none,
}

pub fn App.new(take opened: Plan) -> App { App { plan: Frozen.of(opened) } }

// Selects the next part that's wanted, going forward if `sign` is 1 and back if it's -1.
pub fn App.select_next(edit self, sign: Int, is_wanted: fn(Part) -> Bool) {
  all = parts_of(@plan.design)
  start = all.find(@selected) else panic("the selected part is in the design")
  for distance in 1..all.size {
    part = all[(start + sign * distance).floor_mod(all.size)]
    if is_wanted(part) {
      @selected = part
      return
    }
  }
}

pub fn App.turn(edit self, dial: Dial, sign: Int) {
  step = @step
  @change((edit drawn) => dial.turn(edit drawn, sign, step))
}

// Makes an edit, unless the sail couldn't be built afterward.
fn App.change(edit self, apply: fn(edit Design) fails Refusal) {
  var drawn = copy @plan.design
  changed = {
    apply(edit drawn)
    Plan.of(drawn)
  } catch refusal {
    @notice = Notice { text: "Not changed: {refusal.reason}.", is_trouble: true }
    return
  }

  @plan = Frozen.of(changed)
}

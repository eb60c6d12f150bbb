// The level that's open, the plan for it, and the part that's in the player's hand.
import extra/undo
import ./progress
import ./rules/change { Change, changed }
import ./rules/design { Design, borrowed_from_foreman }
import ./rules/hand { Drop, Held, drop_at, target_at }
import ./rules/layout { is_in_yard }
import ./rules/levels { levels }
import ./rules/night { settle }
import ./rules/plan { Plan, Refusal }
import ./rules/vector { Vector }

// A pointer that moves less than this between press and release has clicked, and not dragged.
const click_distance = 0.3

pub var level_number = progress.last_opened()
pub live level = levels[@level_number]
pub var design = progress.design_for(levels[@level_number])
pub live plan = @design.plan

var history = undo.History<Design>.new(max_steps: 200)
pub live can_undo = @history.can_undo()
pub live can_redo = @history.can_redo()

// This is why the last change was refused, if it was.
pub var refusal: Refusal? = none

pub fn open_level(number: Int) {
  if number == @level_number { return }
  let_go()
  @level_number = number
  @design = progress.design_for(@level)
  @history.clear()
  progress.note_opened(@level)
}

pub fn make(change: Change) {
  let_go()
  adopt(@design.after(change) catch e {
    @refusal = e
    return
  })
}

// Replaces the plan, as one step that can be undone.
fn adopt(take next: Design) {
  let_go()
  if next == @design { return }
  @history.record(replace(edit @design, next))
  progress.save_design(@level, @design)
}

// This differs from the plan only once another tab has changed it.
pub live saved_design = progress.design_for(@level)

// Takes in another tab's change, as a step that can be undone. It isn't saved again, since that
// could overwrite the other tab's next change.
pub fn catch_up() {
  if @saved_design == @design { return }
  let_go()
  @history.record(replace(edit @design, @saved_design))
}

pub fn clear() { adopt(Design(Plan(@level.site))) }
pub fn borrow() { adopt(borrowed_from_foreman(@level)) }

pub fn undo_change() {
  let_go()
  if @history.undo(edit @design) { progress.save_design(@level, @design) }
}

pub fn redo_change() {
  let_go()
  if @history.redo(edit @design) { progress.save_design(@level, @design) }
}

// A part can be dragged, or picked up by one click and put down by another.
pub var held: Held? = none
var pointer: Vector? = none

// `press` says where the pointer went down, and whether that picked something up.
data Press { at: Vector, has_picked: Bool }
var press: Press? = none

// What's held refers to the plan's parts by index, so whatever changes the plan has to call this.
pub fn let_go() {
  @held = none
  @press = none
  @refusal = none
}

pub fn move_pointer(point: Vector?) { @pointer = point }

pub fn press_at(point: Vector) {
  @pointer = point
  before = copy @held
  match @held {
    none => match target_at(@plan, point) {
      some(:part(part)) => hold(part)
      some(:button(change)) => return make(change)
      none => return
    }
    some(part) => if drop_at(@plan, part, point) is :keep_holding(next) { hold(next) }
  }

  @press = Press { at: point, has_picked: @held != before }
}

fn hold(part: Held) {
  @held = part
  @refusal = none
}

pub fn release_at(point: Vector) {
  began = @press.take() else return
  part = @held else return
  if began.has_picked and began.at.distance(point) < click_distance { return }

  match drop_at(@plan, part, point) {
    :make(change) => make(change)
    :keep_holding(next) => hold(next)
    :put_back => let_go()
  }
}

live drop: Drop = if @held is some(part) and @pointer is some(point) {
  drop_at(@plan, part, point)
} else {
  :put_back
}

live preview = try_drop(@plan, @drop)

fn try_drop(built: Plan, outcome: Drop) -> Plan? {
  :make(change) = outcome else return none
  changed(built, change) catch _ { return none }
}

// The canvas shows the plan as it would be if the part in the hand were let go now.
pub live shown = @preview else @plan
pub live resting = settle(@shown).0

pub live carried_at = if @pointer is some(point) and (@preview is none or is_in_yard(point)) {
  some(point)
} else {
  none
}

pub live hovered = if @pointer is some(point) { target_at(@plan, point) } else { none }

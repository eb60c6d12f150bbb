// The part that's in the player's hand, and the plan as it would be if that were let go.
import ./handling
import ./paint/scene { Draft }
import ./refusals
import ./rules/change { changed }
import ./rules/hand { Drop, Held, drop_at, target_at }
import ./rules/layout { is_in_yard }
import ./rules/night { settle }
import ./rules/plan { Plan }
import ./rules/vector { Vector }
import ./workshop { make }

// A pointer that moves less than this between press and release has clicked, and not dragged.
const click_distance = 0.3

// A part can be dragged, or picked up by one click and put down by another.
pub var held: Held? = none

// `press` says where the pointer went down, and whether that picked something up.
data Press { at: Vector, has_picked: Bool }
var press: Press? = none

pub fn put_back() {
  @held = none
  @press = none
}

pub fn press_at(point: Vector) {
  before = copy @held
  match @held {
    none => match target_at(workshop.plan, point) {
      some(:part(part)) => hold(part)
      some(:button(change)) => return make(change)
      none => return
    }
    some(part) => if drop_at(workshop.plan, part, point) is :keep_holding(next) { hold(next) }
  }

  @press = Press { at: point, has_picked: @held != before }
}

fn hold(part: Held) {
  @held = part
  refusals.forget_change()
}

pub fn release_at(point: Vector) {
  began = @press.take() else return
  part = @held else return
  if began.has_picked and began.at.distance(point) < click_distance { return }

  match drop_at(workshop.plan, part, point) {
    :make(change) => make(change)
    :keep_holding(next) => hold(next)
    :put_back => put_back()
  }
}

live drop: Drop = if @held is some(part) and handling.pointer is some(point) {
  drop_at(workshop.plan, part, point)
} else {
  :put_back
}

live preview = try_drop(workshop.plan, @drop)

fn try_drop(built: Plan, outcome: Drop) -> Plan? {
  :make(change) = outcome else return none
  changed(built, change) catch _ { return none }
}

// The canvas shows the plan as it would be if the part in the hand were let go now.
live shown = @preview else workshop.plan
live resting = settle(@shown).0

live carried_at = if @held is not none
    and handling.pointer is some(point)
    and (@preview is none or is_in_yard(point)) {
  some(point)
} else {
  none
}

pub live draft = Draft {
  plan: workshop.plan,
  shown: @shown,
  resting: @resting,
  held: @held,
  carried_at: @carried_at,
}

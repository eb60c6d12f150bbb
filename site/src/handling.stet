// The player's hand on the canvas. While a site is being laid out it drags pieces (dragging.stet),
// and otherwise it carries the plan's parts (carrying.stet). Only this file has to tell which.
import ./carrying
import ./dragging
import ./drawing_board
import ./refusals
import ./rules/grips { Grip, grip_at }
import ./rules/hand { target_at }
import ./rules/vector { Vector }
import ./viewfinder
import ./workshop

// This is none while the pointer is off the canvas.
pub var pointer: Vector? = none

pub fn point_at(point: Vector?) { @pointer = point }

pub type Thing = nothing | piece(Grip) | part | button

pub live pointed_at: Thing = if @pointer is some(point) { thing_at(point) } else { :nothing }

fn thing_at(point: Vector) -> Thing {
  if drawing_board.is_drawing and workshop.project is some(project) {
    return :piece(grip_at(project.blueprint, point) else return :nothing)
  }

  match target_at(workshop.plan, point) {
    some(:part(_)) => :part
    some(:button(_)) => :button
    none => :nothing
  }
}

// Returns whether the press has set to work. If not, it may yet move the view or turn out a click.
pub fn press_at(point: Vector, is_touch: Bool) -> Bool {
  thing = thing_at(point)
  if not works_at_once(thing, is_touch) { return false }
  if thing is :piece(grip) {
    let_go()
    dragging.begin(grip, point)
  } else {
    press_plan_at(point)
  }

  true
}

// A part that was picked up by a click can be carried across an enlarged site. A finger that lands
// on a button may be about to slide or to pinch, so that waits until it lifts.
fn works_at_once(thing: Thing, is_touch: Bool) -> Bool {
  if carrying.held is not none { return not viewfinder.is_enlarged }
  match thing {
    :piece(_) | :part => true
    :button => not is_touch
    :nothing => false
  }
}

// A finger doesn't hover, so this may be the first that's known of where it is.
fn press_plan_at(point: Vector) {
  @pointer = point
  carrying.press_at(point)
}

// The pointer has moved while a press is at work. A part that's carried just follows the pointer.
pub fn drag_to(point: Vector) { dragging.move_to(point) }

// If the press didn't set to work at once, then this is a click, and does the press's work first.
pub fn release_at(point: Vector, was_working: Bool) {
  if drawing_board.is_drawing { return dragging.finish() }
  if not was_working { press_plan_at(point) }
  carrying.release_at(point)
}

// The player gives up on what they were doing, be it with a piece or with a part.
pub fn let_go() {
  dragging.cancel()
  carrying.put_back()
  refusals.forget_change()
}

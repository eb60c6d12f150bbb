// What's typed in a field, and the click or key that comes next. That has to take the entry and
// still do its own work, and the reason for refusing the entry has to outlast it.
import browser
import ./refusals
import ./rules/work { Edit }
import ./workshop

// This is the browser's stamp on the last press. A field can be left before the page hears of the
// press that left it, so the order of the handlers wouldn't do.
var pressed_at = 0.0

// Makes the edit that an entry asks for, or keeps the reason for refusing it.
pub fn submit(wanted: Edit) {
  workshop.apply(wanted) catch objection { refusals.refuse_entry(objection.reason()) }
}

// The player has done something, so the reasons from before they began it have had their time.
fn move_on() { refusals.forget_entries_before(@pressed_at) }

fn is_typing() -> Bool { document.active_element?.matches("aside input") else false }

fn target_within(event: Event, selector: Str) -> Element? {
  (try (try event.target).as<Element>()).closest(selector)
}

task follow_presses {
  document.on_pointerdown(event => press(event), capture: true)
  document.on_keydown(event => press_key(event), capture: true)
  document.on_mousedown(event => stay_in_field(event), capture: true)
  document.on_click(event => click(event), capture: true)
  document.on_input(_ => if is_typing() { hold_page_length() }, capture: true)
  document.on_change(_ => move_on(), capture: true)
}

// A press on the canvas is at work before there's any click. A finger there wouldn't leave the
// field until it had chosen another piece, and so taken the field away.
fn press(event: Event) {
  @pressed_at = event.time_stamp
  leave_field_for(target_within(event, "canvas") else return)
  move_on()
}

// Taking an entry can move the panel out from under the pointer. So what acts only on a click
// doesn't take the focus until then.
fn stay_in_field(event: Event) {
  pressed = target_within(event, "button:enabled, label, input, select") else return
  if is_typing() and pressed.matches("button, label") { event.prevent_default() }
}

// This comes before the button's own handler, which so finds the entry taken.
fn click(event: Event) {
  if target_within(event, "button") is some(button) { leave_field_for(button) }
  move_on()
  _ = document.body.style.remove_property("min-height")
}

// If an entry shortened a page that's scrolled to its end, the canvas would slide under the press.
fn hold_page_length() {
  document.body.style.set_property("min-height", "{document.body.scroll_height}px")
}

fn leave_field_for(control: Element) {
  if is_typing() { control.focus(prevent_scroll: true, focus_visible: false) }
}

// A reason stays while a correction is being typed.
fn press_key(event: KeyboardEvent) {
  @pressed_at = event.time_stamp
  if event.key is "Shift" | "Control" | "Alt" | "Meta" { return }
  if not is_typing() or event.key is "Enter" | "Escape" { move_on() }
}

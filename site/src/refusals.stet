// Why things were refused: which reasons show, where, and for how long.
import browser
import ./dragging
import ./projector

// What was refused decides how long its reason lasts. Reasons show in this order.
type Cause =
  // Something that was typed. Its reason outlasts the click or key that took it, and goes with the
  // next one.
  | entry(given_at: F64)
  // A change that a click or a drop asked for. Its reason goes when the player tries another, takes
  // hold of something, lets go or sends him walking, or when Undo, another night or another tab
  // replaces the work.
  | change
  // A piece that's being dragged. Its reason shows for as long as it's over a place that won't do.
  | drag

data Notice { cause: Cause, reason: Text }

// A drag's reason follows the pointer, so it's worked out, and isn't kept with the others.
var given = List<Notice>()

live for_drag: List<Notice> = if dragging.preview?.objection is some(objection) {
  [Notice { cause: :drag, reason: objection.reason() }]
} else {
  []
}

live notices = @given.sorted_by(it => it.cause == :change) + @for_drag

pub fn refuse_entry(reason: Str) {
  // A new event is stamped with the present, on the same clock as a press.
  @given.push(Notice { cause: :entry(Event("refusal").time_stamp), reason })
}

// `time` is the browser's stamp on the press that the player has moved on with.
pub fn forget_entries_before(time: F64) {
  @given.retain(it => not (it.cause is :entry(given_at) and given_at < time))
}

pub fn refuse_change(reason: Str) { @given.push(Notice { cause: :change, reason }) }
pub fn forget_change() { @given.retain(it => it.cause != :change) }

fn joined(shown: [Notice]) -> Text? {
  if shown.is_empty() { none } else { shown.map(it => it.reason).join(" ") }
}

// The line of advice gives every reason, in place of its advice.
pub live in_advice = joined(@notices)

// The reasons again, but for a drag's, for when the line of advice is out of sight or has something
// else to say. style.css decides when that is.
pub view RefusalNote() {
  <div class="refusals">
    if joined(@notices.filter(it => it.cause != :drag)) is some(reasons) {
      <p
        class="refused-here"
        class.typed={@notices.any(it => it.cause is :entry(_))}
        role="alert"
        aria-hidden={projector.is_planning}
        popover="manual"
        on.mount={Window.show_above_modals(element)}
      >
        {reasons}
      </p>
    }
  </div>
}

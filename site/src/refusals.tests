// Which reasons show together, and what ends each. typing.tests has more on those for an entry.
import test_tabs { BrowserTab, css, wait }
import ./helpers {
  add_bricks, advice, bad_bricks, build_first_night, canvas, click_at, enter, make_site, open_game,
  start_drag,
}

with test_tabs

const drawing_advice =
  "Drag a piece to move it, or a dot to resize it. Choose Plan to hang the girders."

// What the note at the top of the screen says.
fn note(tab: BrowserTab) -> Text { tab.texts(css(".refused-here")).join("") }

test "the reasons for an entry and for a drag show together, until Escape ends both" {
  tab = open_game()
  make_site(tab)
  both = "{bad_bricks} Floors can't overlap each other."
  tab.type("Bricks", "25")
  start_drag(tab, (14.1, 4.85), (5.5, 4.85))
  expect advice(tab) == both
  tab.pointer_up()
  expect advice(tab) == both
  tab.press("escape")
  expect advice(tab) == drawing_advice
  expect tab.value("Bricks") == "0" and tab.value("Left end") == "14"
}

test "the note has an entry's reason before a change's, and none for a drag that isn't over" {
  tab = open_game()
  tab.resize(800, 1200)
  make_site(tab)
  tab.type("Bricks", "25")
  start_drag(tab, (14.1, 4.85), (5.5, 4.85))
  expect note(tab) == bad_bricks
  tab.pointer_up()
  expect note(tab) == "{bad_bricks} Floors can't overlap each other."

  // A blank never gets as far as being a change, so it doesn't end the last one's reason.
  enter(tab, "Ropes", "")
  expect note(tab) == "Ropes has to be a whole number. Floors can't overlap each other."
  enter(tab, "Bricks", "25")
  expect note(tab) == bad_bricks
}

const empty_bucket = "That bucket is empty."

fn open_with_refusal() -> BrowserTab {
  tab = open_game()
  build_first_night(tab, 0)
  add_bricks(tab, -1)
  tab
}

test "a refused change's reason outlasts whatever leaves the plan and the hand alone" {
  tab = open_with_refusal()
  click_at(tab, 15.0, 9.0)
  for button in ["Put aside", "Turn sound off", "Zoom in", "Night 1: Tipping Point"] {
    tab.click(button)
  }

  wait(10s)
  expect advice(tab) == empty_bucket
}

type Ender = change | undo | redo | pick_up | escape | right_click | walk | other_night | other_tab

test "a refused change's reason ends with the next thing that's done to the plan or the hand" {
  set_time_limit(120s)
  tab = open_with_refusal()
  expect advice(tab) == empty_bucket
  match Ender.all[each(0..Ender.all.size)] {
    :change => add_bricks(tab, 1)
    :undo => tab.click("Undo")
    :redo => tab.press("ctrl+shift+z")
    :pick_up => click_at(tab, 17.6, -0.7)
    :escape => tab.press("escape")
    :right_click => tab.right_click(canvas)
    :walk => for button in ["Let him walk", "Back to the plan"] { tab.click(button) }
    :other_night => tab.click("Night 2: Going Down")
    :other_tab => add_bricks(open_game(), 1)
  }

  wait(200ms)
  expect not tab.has_text(css("body"), empty_bucket)
}

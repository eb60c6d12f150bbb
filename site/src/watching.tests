import test_tabs { BrowserTab, becomes_true, css, wait }
import ./helpers {
  advice, canvas, choices, color, drag, girder_a, is_on_screen, make_him_pace, open_game,
  open_on_phone, open_overloaded, replay_clock, seek_last_picture, use_foremans_plan, verdict, walk,
}

with test_tabs

test "his weight tips the girder down to the far floor, and he reaches his bed" {
  set_time_limit(120s)
  tab = open_game()
  use_foremans_plan(tab)
  tab.click("Let him walk")
  wait(3s)
  expect color(tab, 12.0, 6.4) == girder_a

  // By now he's near the end, and the girder is lying 0.41 radians down.
  wait(5.6s)
  expect color(tab, 12.0, 6.4) != girder_a and color(tab, 10.31, 5.5) == girder_a
  expect advice(tab) == "Shh. He's walking."
  wait(7s)
  expect advice(tab) == "Safe in bed"
}

test "the plan can't be changed while he walks, and is waiting afterward" {
  tab = open_game()
  use_foremans_plan(tab)
  tab.click("Let him walk")
  drag(tab, (10.0, 6.4), (10.0, -0.8))
  tab.press("ctrl+z")
  tab.press("escape")
  expect choices(tab) == ["Pivot at 2.0 m", "A at 0.0 m"]
}

test "choosing another night stops the one that's being shown" {
  tab = open_game()
  tab.click("Let him walk")
  tab.click("Night 2: Going Down")
  wait(10s)
  expect tab.is_visible("Let him walk") and choices(tab) == ["In the yard"]
}

test "a fall is replayed at a third of its speed, and the replay stops at the gap" {
  set_time_limit(120s)
  tab = open_game()
  tab.click("Let him walk")
  wait(4s)
  expect verdict(tab).is_empty()
  expect becomes_true(4s, () => tab.is_visible("Pause"))

  // The floors end at (6, 6.5) and begin at (11.5, 4.7), and he starts 3.5 m from the edge.
  expect verdict(tab) == [
    "Into the net",
    "5.79 m",
    "0.70 m",
    "At 2.9 s he walked off a floor. The nearest footing was a floor, 5.50 m ahead and 1.80 m down.",
  ]
  expect replay_clock(tab) == "0.4 s"
  wait(3s)
  expect replay_clock(tab) == "1.4 s" and color(tab, 10.0, 5.19) != "#ff8c9c"
  wait(5s)
  expect replay_clock(tab) == "2.9 s" and tab.is_visible("Play")

  // The line passes through (10, 5.19), which the camera's zoom of 1.037 has moved to here.
  expect color(tab, 10.37, 4.98) == "#ff8c9c"
}

test "a win's replay starts just before the first girder, and Play at its end starts it again" {
  tab = open_game()
  use_foremans_plan(tab)
  for button in ["Let him walk", "Skip to the end", "Slow replay", "Pause"] { tab.click(button) }

  // He reaches the edge at 2.9 s.
  wait(1s)
  expect replay_clock(tab) == "2.6 s"
  seek_last_picture(tab)
  tab.click("Play")
  expect replay_clock(tab) == "2.6 s" and tab.is_visible("Pause")
}

test "leaving a replay and walking again starts at the true speed" {
  tab = open_overloaded(14)
  walk(tab)
  tab.click("Back to the plan")
  tab.click("Let him walk")
  expect tab.is_visible("Skip to the end") and verdict(tab).is_empty()
}

test "from his third turn the page says that he's pacing, and 58 seconds pass in 14.5" {
  set_time_limit(120s)
  tab = open_game()
  make_him_pace(tab)
  tab.set_frame_rate(5)
  tab.click("Let him walk")

  // The girders take a second to settle, and he turns 32.0 s after that.
  wait(32.7s)
  expect advice(tab) == "Shh. He's walking."
  wait(800ms)
  expect advice(tab) == "He's pacing, so the rest is shown four times as fast."
  wait(13.7s)
  expect advice(tab) == "He's pacing, so the rest is shown four times as fast."
  wait(800ms)
  expect advice(tab) == "The alarm clock rang"
  wait(1s)
  expect tab.texts(css(".verdict p")) == ["After 90.0 s he was still pacing between the walls."]

  // A slow replay is still slow.
  tab.click("Slow replay")
  tab.type("Time", "3000")
  tab.click("Play")
  wait(3.2s)
  expect replay_clock(tab) == "51.1 s"
}

test "on a phone that's held sideways, his walk and its replay are all on the screen" {
  (width, height) = each((800, 390), (667, 375))
  tab = open_on_phone(width, height)
  for button in ["Night 4: Give and Take", "Let him walk"] { tab.tap(button) }
  for target in [canvas, "Skip to the end", "Back to the plan"] {
    expect is_on_screen(tab, target, width, height)
  }

  tab.tap("Skip to the end")
  for target in [canvas, "Pause", "Time", "Back to the plan"] {
    expect is_on_screen(tab, target, width, height)
  }

  wait(6s)
  expect tab.texts(css(".clock, .verdict dd")) == ["1.9 s", "5.86 m", "0.70 m"]
}

// The canvas has the whole picture's shape, and is large enough to be worth watching.
fn expect_all_in_sight(tab: BrowserTab, width: Int, height: Int) {
  // Any sooner, the next tap in the same place would be half of a double tap.
  wait(600ms)
  picture = tab.bounding_box(canvas)
  expect picture.width.is_near(1.6 * picture.height, 1.0) and picture.width > 0.45 * F64(width)
  expect is_on_screen(tab, canvas, width, height)
  for box in tab.bounding_boxes(css(".bar button, .bar input, .bar p, .zoom button")) {
    expect box.x >= 0.0 and box.x + box.width <= F64(width)
    expect box.y >= 0.0 and box.y + box.height <= F64(height)
    expect not box.overlaps(picture)
  }
}

test "on any sideways phone, no ending, scrolling or turning of the phone hides the picture" {
  set_time_limit(120s)
  (width, height) = each((568, 320), (740, 300), (844, 340), (915, 412), (956, 440), (1096, 411))
  tab = open_on_phone(width, height)
  tab.tap("Night 8: The Long Way Round")
  use_foremans_plan(tab)

  // A win gives the focus to "Next night", which scrolls to it.
  for button in ["Let him walk", "Skip to the end", "Slow replay", "Pause"] {
    tab.tap(button)
    expect_all_in_sight(tab, width, height)
  }

  for pixels in [2000.0, -2000.0] {
    tab.scroll_by(css("aside"), 0.0, pixels)
    expect_all_in_sight(tab, width, height)
  }

  // A finger can't scroll by the plan's canvas, so the bar has to be left in reach.
  tab.tap("Back to the plan")
  expect is_on_screen(tab, "Let him walk", width, height)

  tab.resize(height, width)
  for button in ["Clear", "Let him walk"] { tab.tap(button) }
  tab.resize(width, height)
  expect_all_in_sight(tab, width, height)
  tab.tap("Skip to the end")
  expect_all_in_sight(tab, width, height)
}

test "on an upright phone or a desktop, the picture stays where it was when he sets out" {
  (width, height) = each((390, 800), (768, 1024), (1280, 800), (1366, 500))
  tab = open_game()
  tab.resize(width, height)
  planned = tab.bounding_box(canvas)
  tab.click("Let him walk")
  expect tab.bounding_box(canvas) == planned
}

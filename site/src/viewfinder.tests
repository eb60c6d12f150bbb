import test_tabs { BrowserTab, css, wait }
import ./helpers {
  Pixel, canvas, choices, color, color_in_close_up, floor_color, girder_a, make_him_pace, open_game,
  pixel, pixel_color, press_pixel, swipe, tally, use_foremans_plan,
}
import ./rules/change { build }
import ./rules/framing { frame_replay }
import ./rules/levels { levels }
import ./rules/night { play_night }

with test_tabs

// Enlarged twice on this screen, the site has 74 pixels to the meter, on a canvas of 370 by 480. On
// a screen of 1,280 by 800 it has 45.6.
fn enlarge_on_phone(tab: BrowserTab) {
  tab.resize(390, 800)
  for _ in 0..2 { tab.click("Zoom in") }
  wait(200ms)
}

// The pixel of a point, when the canvas's top left corner shows the point `corner`.
fn enlarged(corner: (F64, F64), x: F64, y: F64) -> Pixel {
  ((x - corner.0) * 74.0, (corner.1 - y) * 74.0)
}

const moon_color = "#f3efd6"

test "on a phone, a finger reaches both ends of the enlarged site and a +, and changes nothing else" {
  set_time_limit(120s)
  tab = open_game()
  make_him_pace(tab)
  expect tab.bounding_box(canvas).width / 20.0 < 74.0
  enlarge_on_phone(tab)
  saved = tab.stored(:local, "progress")

  for _ in 0..2 { swipe(tab, (20.0, 10.0), (360.0, 470.0)) }
  expect pixel_color(tab, enlarged((0.0, 10.9), 0.05, 6.55)) == floor_color
  for _ in 0..4 { swipe(tab, (350.0, 60.0), (10.0, 60.0)) }
  expect pixel_color(tab, enlarged((15.0, 10.9), 18.0, 9.2)) == moon_color

  // A swipe that starts on the + moves the site by half a meter, and adds no brick.
  plus = enlarged((15.0, 10.9), 15.93, 6.02)
  swipe(tab, plus, (plus.0 + 37.0, plus.1))
  expect tab.stored(:local, "progress") == saved
  press_pixel(tab, enlarged((14.5, 10.9), 15.93, 6.02), by_touch: true)
  expect tally(tab) == "Bricks: 13 in buckets, 3 in the pile"

  tab.click("Show all")
  wait(200ms)
  expect color(tab, 18.0, 9.2) == moon_color
}

test "a pinch enlarges the site, and doesn't press or move what its first finger lands on" {
  tab = open_game()
  use_foremans_plan(tab)
  tab.resize(390, 800)
  (x, y) = each((6.93, 5.82), (11.0, 6.4), (6.25, 5.8))
  (first, saved) = (pixel(tab, x, y), tab.stored(:local, "progress"))
  tab.finger_down(canvas, first.0, first.1)
  tab.finger_down(canvas, first.0 + 40.0, first.1, finger: 2)
  tab.finger_move(canvas, first.0 - 20.0, first.1)
  tab.finger_move(canvas, first.0 + 100.0, first.1, finger: 2)
  for finger in [2, 1] { tab.finger_up(finger: finger) }
  wait(200ms)
  expect tab.bounding_box(canvas).height == 480.0 and tab.stored(:local, "progress") == saved
}

test "a part that's picked up by a tap can be carried across the enlarged site" {
  tab = open_game()
  enlarge_on_phone(tab)
  for _ in 0..2 { swipe(tab, (20.0, 300.0), (360.0, 10.0)) }
  bottom_left = (0.0, -1.6 + 480.0 / 74.0)
  press_pixel(tab, enlarged(bottom_left, 4.2, -0.8), by_touch: true)
  for _ in 0..2 { swipe(tab, (350.0, 10.0), (350.0 - 3.0 * 74.0, 400.0)) }
  expect choices(tab) == ["In the yard"]
  press_pixel(tab, enlarged((6.0, 10.9), 9.25, 6.4), by_touch: true)
  expect choices(tab) == ["Pivot at 2.0 m"]
}

test "the site can be moved around while he walks, by a finger or by the keys" {
  tab = open_game()
  use_foremans_plan(tab)
  tab.click("Let him walk")
  enlarge_on_phone(tab)
  for _ in 0..2 { swipe(tab, (350.0, 60.0), (10.0, 400.0)) }
  expect pixel_color(tab, enlarged((15.0, 10.9), 18.0, 9.2)) == moon_color

  // Each key moves it by half a meter.
  for _ in 0..10 { tab.press_in(canvas, "left") }
  expect pixel_color(tab, enlarged((10.0, 10.9), 12.0, 6.4)) == girder_a
}

// A test's wheel never has Ctrl held, so enlarging by the wheel isn't tried here.
test "the + key enlarges the site, and the wheel then moves around it" {
  tab = open_game()
  tab.resize(390, 800)
  tab.scroll_by(canvas, 0.0, -100.0)
  expect tab.bounding_box(canvas).height < 232.0
  for _ in 0..2 { tab.press_in(canvas, "+") }
  tab.scroll_by(canvas, 2000.0, -2000.0)
  wait(200ms)
  expect pixel_color(tab, enlarged((15.0, 10.9), 18.0, 9.2)) == moon_color
}

fn go_to_right_end(tab: BrowserTab) {
  enlarge_on_phone(tab)
  for _ in 0..2 { swipe(tab, (350.0, 60.0), (10.0, 400.0)) }
}

fn shows_right_end(tab: BrowserTab) -> Bool {
  wait(200ms)
  tab.is_disabled("Zoom in") and pixel_color(tab, enlarged((15.0, 10.9), 18.0, 9.2)) == moon_color
}

fn shows_whole_site(tab: BrowserTab) -> Bool {
  wait(200ms)
  tab.is_disabled("Zoom out") and color(tab, 18.0, 9.2) == moon_color
}

test "he walks on the whole site, the replay's figures are in it, and the plan gets its view back" {
  set_time_limit(120s)
  tab = open_game()
  tab.type("Where girder A hangs", "Pivot at 2.0 m")
  go_to_right_end(tab)
  expect shows_right_end(tab)
  tab.click("Let him walk")
  expect shows_whole_site(tab)

  tab.click("Skip to the end")
  wait(9s)
  expect tab.texts(css(".clock, .verdict dd")) == ["2.9 s", "0.92 m", "0.70 m"]

  // These are his cap, and both ends of the gauge's bar and of the gap's label.
  built = build(levels[0].site, levels[0].answer[..1])
  gap = (frame_replay(built, play_night(built)).gap else panic("he falls")).bounds.center()
  expect color_in_close_up(tab, built, 5.95, 8.19) == "#e5536b"
  for side in [-1.0, 1.0] {
    expect color_in_close_up(tab, built, 8.25 + 0.85 * side, 5.06) == "#ff8c9c"
    expect color_in_close_up(tab, built, gap.x + 0.9 * side, gap.y + 0.18) == "#ff8c9c"
  }

  tab.click("Back to the plan")
  expect shows_right_end(tab)
}

test "however he's left, the plan has its own view, and each walk begins with the whole site" {
  set_time_limit(120s)
  tab = open_game()
  go_to_right_end(tab)
  for way_back in ["Back to the plan", "Night 1: Tipping Point", "escape"] {
    tab.click("Let him walk")
    expect shows_whole_site(tab)
    tab.click("Zoom in")
    if way_back == "escape" { tab.press(way_back) } else { tab.click(way_back) }
    expect shows_right_end(tab)
  }

  for button in ["Let him walk", "Night 2: Going Down"] { tab.click(button) }
  expect shows_whole_site(tab)
  for button in ["Let him walk", "Zoom in", "Back to the plan"] { tab.click(button) }
  expect shows_whole_site(tab)
}

test "on a short phone that's scrolled down to the parts, his walk is on the screen" {
  tab = open_game()
  tab.resize(390, 660)
  for button in ["Night 8: The Long Way Round", "Zoom in"] { tab.click(button) }
  use_foremans_plan(tab)
  expect tab.bounding_box(canvas).y < -100.0
  tab.click("Let him walk")
  wait(1s)
  box = tab.bounding_box(canvas)
  expect box.y.round() >= 0.0 and box.y + box.height <= 660.0
}

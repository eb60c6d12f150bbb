// The picture of a fall and of its replay, read back from the canvas.
import test_tabs { BrowserTab, css, wait }
import ../helpers {
  add_bricks, advice, balance_figures, canvas, color, color_in_close_up, enter, floor_color,
  make_site, open_game, open_overloaded, pixel, replay_clock, seek_last_picture, verdict, walk,
}
import ../rules/change { build, changed }
import ../rules/levels { levels }
import ../rules/samples { held_low_plan, low_plan }

with test_tabs

test "the stride that's drawn reaches 0.70 m from his foot" {
  tab = open_overloaded(14)
  walk(tab)
  tab.type("Time", "0")
  (near, far) = (color(tab, 5.12, 6.62), color(tab, 5.3, 6.62))

  // At tick 100 his foot is at (4.5, 6.5).
  tab.type("Time", "100")
  expect color(tab, 5.12, 6.62) != near and color(tab, 5.3, 6.62) == far
}

fn replay_with_both_hung(night: Str, first: Str, second: Str) -> BrowserTab {
  tab = open_game()
  tab.click(night)
  tab.type("Where girder A hangs", first)
  tab.type("Where girder B hangs", second)
  walk(tab)
  seek_last_picture(tab)
  tab
}

test "a gap that crosses a gauge doesn't cover its figures" {
  tab = replay_with_both_hung("Night 6: The Long Arm", "Pivot 1 at 2.0 m", "Hoist 2 at 2.0 m")
  expect replay_clock(tab) == "2.2 s" and verdict(tab)[1] == "7.04 m"
  expect balance_figures(tab) == ["left 0 kg·m", "right 47 kg·m", "up 0 kg", "down 40 kg"]

  // The gap's line runs through these points. The second is between the figures of A's gauge.
  expect color(tab, 5.0, 6.585) == "#ff8c9c" and color(tab, 6.35, 6.02) == "#0c0e26"

  // The gap's label has moved up, to just over the gauge.
  expect color(tab, 7.25, 6.63) == "#ff8c9c"
}

test "the close-up shows both gauges, from end to end" {
  tab = replay_with_both_hung("Night 7: The Drawbridge", "Hoist 1 at 2.0 m", "Pivot 2 at 5.0 m")
  expect replay_clock(tab) == "1.9 s" and verdict(tab)[1] == "1.92 m"
  expect balance_figures(tab) == ["up 0 kg", "down 40 kg", "left 99 kg·m", "right 0 kg·m"]

  built = build(levels[6].site, levels[6].answer[..2])
  for end in [-0.9, 0.9] {
    expect color_in_close_up(tab, built, 5.75 + end, 4.06) == "#ff8c9c"
    expect color_in_close_up(tab, built, 14.75 + end, 4.06) == "#6edcbe"
  }
}

test "the close-up shows the bucket that caused the fall, from side to side" {
  tab = open_overloaded(13)
  walk(tab)
  seek_last_picture(tab)
  expect replay_clock(tab) == "8.1 s" and verdict(tab)[1] == "1.64 m"

  built = changed(levels[0].foremans_plan(), :fill(0, 13))
  for x in [5.97, 6.53] { expect color_in_close_up(tab, built, x, 6.08) == "#c3c9e6" }
}

test "the replay's last picture shows him going by in front of the floor that he missed" {
  tab = open_overloaded(13)
  walk(tab)
  seek_last_picture(tab)

  // His foot comes down to the floor's face 0.72 m on from the girder's end.
  built = changed(levels[0].foremans_plan(), :fill(0, 13))
  expect color_in_close_up(tab, built, 17.0, 4.55) != "#f4f1e4"
  expect color_in_close_up(tab, built, 12.96, 4.55) == "#f4f1e4"
}

test "as he falls, he's seen to go by in front of the floor, and he lands in the net" {
  set_time_limit(120s)
  tab = open_overloaded(13)
  tab.click("Let him walk")
  wait(8s)
  expect color(tab, 12.96, 4.55) == floor_color and color(tab, 13.8, 3.7) != "#f4f1e4"
  wait(3s)
  expect advice(tab) == "Into the net"
  expect color(tab, 12.96, 4.55) == "#f4f1e4" and color(tab, 13.8, 3.7) == "#f4f1e4"
}

const net_color = "#6edcbe"
const skin_color = "#f4c7a1"

// The ground is #1b1d3f, or darker in his shadow.
fn is_bare_ground(tab: BrowserTab, x: F64, y: F64) -> Bool {
  (across, down) = pixel(tab, x, y)
  found = tab.color_at(canvas, across, down)
  found.r <= 0x1b and found.g <= 0x1d and found.b <= 0x3f
}

// A girder of this length hangs by its left end beside a low floor.
fn open_low_site(length: Int) -> BrowserTab {
  tab = open_game()
  make_site(tab)
  enter(tab, "Height", "2.1")
  for button in ["Add a pivot", "Add a girder"] { tab.click(button) }
  for (field, text) in [("Across", "6.15"), ("Height", "2"), ("Length of girder A", "{length}")] {
    enter(tab, field, text)
  }

  tab.click("Plan")
  tab.type("Where girder A hangs", "Pivot at 0.0 m")
  tab
}

test "from a girder that rests on the ground, he ends on top of the net, and so does the replay" {
  set_time_limit(120s)
  (length, seconds, gap, edge) = each((5, 7.3, "5.78 m", 10.8), (4, 6.4, "6.45 m", 9.7))
  tab = open_low_site(length)
  tab.click("Let him walk")

  // The girders take a second to settle. Then nothing may show below the ground as he falls.
  wait(Duration.from_ms((seconds * 1000.0).to_int_clamped() + 1000))
  for _ in 0..20 {
    wait(100ms)
    expect [-0.15, -0.3].all(y => [-2.0, -1.0, 0.0].all(x => is_bare_ground(tab, edge + x, y)))
  }

  // His face is 0.8 m up, and the net is under it.
  (across, heights) = (
    List.filled_by(12, i => edge - 2.4 + 0.1 * F64(i)),
    List.filled_by(16, i => 0.45 + 0.02 * F64(i)),
  )
  expect across.any(x => color(tab, x, 0.95) == skin_color)
  expect heights.any(y => color(tab, edge - 0.8, y) == net_color)

  tab.click("Skip to the end")
  seek_last_picture(tab)
  expect tab.texts(css(".clock, .verdict dd")) == ["{seconds} s", gap, "0.70 m"]
  expect across.any(x => color_in_close_up(tab, low_plan(length), x, 0.95) == skin_color)
}

test "from a girder that a counterweight holds low, the replay ends with him lying in the net" {
  set_time_limit(120s)
  (length, notch, bricks, time, gap) =
    each((5, 9, 5, "7.5 s", "5.34 m"), (6, 10, 7, "8.4 s", "4.43 m"))
  tab = open_low_site(length)
  tab.click("Site")
  for (field, count) in [("Buckets", "1"), ("Ropes", "1"), ("Bricks", "10")] {
    enter(tab, field, count)
  }

  for button in ["Plan", "Add a counterweight"] { tab.click(button) }
  tab.type("Hole for bucket 1", "A at {(F64(notch) / 2.0).to_fixed(1)} m")
  add_bricks(tab, bricks)
  walk(tab)
  seek_last_picture(tab)
  expect replay_clock(tab) == time and verdict(tab)[1] == gap

  // His face is about 1.8 m behind the girder's end.
  built = held_low_plan(length, notch, bricks)
  across = List.filled_by(12, i => F64(length) + 3.7 + 0.1 * F64(i))
  expect across.any(x => color_in_close_up(tab, built, x, 0.95) == skin_color)
}

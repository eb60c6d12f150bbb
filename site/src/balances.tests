import test_tabs { BrowserTab, becomes_true, css, wait }
import ./helpers {
  add_bricks, advice, color, color_in_close_up, floor_color, open_game, seek_last_picture,
  use_foremans_plan, verdict, walk,
}
import ./rules/change { build, changed }
import ./rules/levels { levels }

with test_tabs

fn figures(tab: BrowserTab) -> List<Text> { tab.texts(css(".balances span")) }
fn clock(tab: BrowserTab) -> Text { tab.texts(css(".clock")).join("") }

// With 14 bricks, the first night's girder barely stirs under him.
fn overweight_walk() -> BrowserTab {
  tab = open_game()
  use_foremans_plan(tab)
  add_bricks(tab, 11)
  walk(tab)
  tab
}

test "a fall is replayed at a third of its speed, and the replay stops at the gap" {
  set_time_limit(120s)
  tab = open_game()
  tab.click("Let him walk")
  wait(4s)
  expect verdict(tab).is_empty()
  expect becomes_true(4s, () => tab.is_visible("Pause"))

  // The floors end at (6, 6.5) and begin at (11.5, 4.7), and he starts 3.5 m from the edge.
  expect verdict(tab) == [
    "Into the net",
    "5.79 m",
    "0.70 m",
    "At 2.9 s he walked off a floor. The nearest footing was a floor, 5.50 m ahead and 1.80 m down.",
  ]
  expect clock(tab) == "0.4 s"
  wait(3s)
  expect clock(tab) == "1.4 s" and color(tab, 10.0, 5.19) != "#ff8c9c"
  wait(5s)
  expect clock(tab) == "2.9 s" and tab.is_visible("Play")

  // The line passes through (10, 5.19), which the camera's zoom of 1.037 has moved to here.
  expect color(tab, 10.37, 4.98) == "#ff8c9c"
}

test "the balance can be read at any moment of the replay" {
  tab = overweight_walk()

  // The bucket's 145 kg is 2 m left of the pivot, and the girder's 60 kg is 1 m right of it.
  tab.type("Time", "0")
  expect figures(tab) == ["left 290 kg·m", "right 60 kg·m"]

  // He's 1.25 m left of the pivot at tick 225, and 2.25 m right of it at tick 400.
  tab.type("Time", "225")
  expect figures(tab) == ["left 378 kg·m", "right 60 kg·m"]
  tab.type("Time", "400")
  expect figures(tab) == ["left 290 kg·m", "right 218 kg·m"]
  wait(2s)
  expect clock(tab) == "6.7 s"

  // On the canvas, the left side has 57% of the gauge's bar, which runs from 7.3 to 9.2.
  expect color(tab, 8.33, 5.06) == "#6edcbe" and color(tab, 8.45, 5.06) == "#ff8c9c"
}

test "the chart draws each side from its own figures" {
  tab = overweight_walk()

  // The peak is about 425, and the chart is 16 high, so 290 is at 5.1 and 60 is at 13.7.
  expect (tab.attribute(css("path.forward"), "d") else "").starts_with("M0,5.1 L1,5.1 ")
  expect (tab.attribute(css("path.backward"), "d") else "").starts_with("M0,13.7 L1,13.7 ")
}

test "a hoist is weighed in kilograms, and a night that went well can be replayed too" {
  tab = open_game()
  tab.click("Night 2: Going Down")
  use_foremans_plan(tab)
  walk(tab)
  expect verdict(tab)[..2] == ["Safe in bed", "He crossed in 10.8 s, and will never know."]
  tab.click("Slow replay")
  tab.type("Time", "0")
  expect figures(tab) == ["up 85 kg", "down 50 kg"]
  tab.type("Time", "300")
  expect figures(tab)[1] == "down 120 kg"
}

test "leaving a replay and walking again starts at the true speed" {
  tab = overweight_walk()
  tab.click("Back to the plan")
  tab.click("Let him walk")
  expect tab.is_visible("Skip to the end") and verdict(tab).is_empty()
}

test "each girder's row has its own balance" {
  tab = open_game()
  tab.click("Night 4: Give and Take")
  use_foremans_plan(tab)
  tab.click("Let him walk")

  // B and its bucket weigh 55 kg and rest on their stop, having hauled A's 50 kg up to its own.
  expect figures(tab)[1] == "down 50 kg" and figures(tab)[3] == "down 55 kg"
  expect tab.texts(css(".balances b")) == ["A", "B"]
}

test "the stride that's drawn reaches 0.70 m from his foot" {
  tab = overweight_walk()
  tab.type("Time", "0")
  (near, far) = (color(tab, 5.12, 6.62), color(tab, 5.3, 6.62))

  // At tick 100 his foot is at (4.5, 6.5).
  tab.type("Time", "100")
  expect color(tab, 5.12, 6.62) != near and color(tab, 5.3, 6.62) == far
}

test "a win's replay starts just before the first girder, and Play at its end starts it again" {
  tab = open_game()
  use_foremans_plan(tab)
  for button in ["Let him walk", "Skip to the end", "Slow replay", "Pause"] { tab.click(button) }

  // He reaches the edge at 2.9 s.
  wait(1s)
  expect clock(tab) == "2.6 s"
  seek_last_picture(tab)
  tab.click("Play")
  expect clock(tab) == "2.6 s" and tab.is_visible("Pause")
}

test "the replay's figures include a rope's pull, at rest and on the move" {
  tab = open_game()
  (night, tick, time, expected): (Text, Text, Text, List<Text>) = each(
    (
      "Night 7: The Drawbridge",
      "300",
      "5.0 s",
      ["up 44 kg", "down 110 kg", "left 200 kg·m", "right 200 kg·m"],
    ),
    (
      "Night 4: Give and Take",
      "180",
      "3.0 s",
      ["up 87 kg", "down 120 kg", "up 87 kg", "down 55 kg"],
    ),
  )
  tab.click(night)
  use_foremans_plan(tab)
  for button in ["Let him walk", "Skip to the end", "Slow replay"] { tab.click(button) }
  tab.type("Time", tick)
  expect clock(tab) == time and figures(tab) == expected
}

fn last_picture(night: Str, first: Str, second: Str) -> BrowserTab {
  tab = open_game()
  tab.click(night)
  tab.type("Where girder A hangs", first)
  tab.type("Where girder B hangs", second)
  walk(tab)
  seek_last_picture(tab)
  tab
}

test "a gap that crosses a gauge doesn't cover its figures" {
  tab = last_picture("Night 6: The Long Arm", "Pivot 1 at 2.0 m", "Hoist 2 at 2.0 m")
  expect clock(tab) == "2.2 s" and verdict(tab)[1] == "7.04 m"
  expect figures(tab) == ["left 0 kg·m", "right 47 kg·m", "up 0 kg", "down 40 kg"]

  // The gap's line runs through these points. The second is between the figures of A's gauge.
  expect color(tab, 5.0, 6.585) == "#ff8c9c" and color(tab, 6.35, 6.02) == "#0c0e26"

  // The gap's label has moved up, to just over the gauge.
  expect color(tab, 7.25, 6.63) == "#ff8c9c"
}

test "the close-up shows both gauges, from end to end" {
  tab = last_picture("Night 7: The Drawbridge", "Hoist 1 at 2.0 m", "Pivot 2 at 5.0 m")
  expect clock(tab) == "1.9 s" and verdict(tab)[1] == "1.92 m"
  expect figures(tab) == ["up 0 kg", "down 40 kg", "left 99 kg·m", "right 0 kg·m"]

  built = build(levels[6].site, levels[6].answer[..2])
  for end in [-0.9, 0.9] {
    expect color_in_close_up(tab, built, 5.75 + end, 4.06) == "#ff8c9c"
    expect color_in_close_up(tab, built, 14.75 + end, 4.06) == "#6edcbe"
  }
}

fn thirteen_bricks() -> BrowserTab {
  tab = open_game()
  use_foremans_plan(tab)
  add_bricks(tab, 10)
  tab.click("Let him walk")
  tab
}

test "the close-up shows the bucket that caused the fall, from side to side" {
  tab = thirteen_bricks()
  tab.click("Skip to the end")
  seek_last_picture(tab)
  expect clock(tab) == "8.1 s" and verdict(tab)[1] == "1.64 m"

  built = changed(levels[0].foremans_plan(), :fill(0, 13))
  for x in [5.97, 6.53] { expect color_in_close_up(tab, built, x, 6.08) == "#c3c9e6" }
}

test "the replay's last picture shows him going by in front of the floor that he missed" {
  tab = thirteen_bricks()
  tab.click("Skip to the end")
  seek_last_picture(tab)

  // His foot comes down to the floor's face 0.72 m on from the girder's end.
  built = changed(levels[0].foremans_plan(), :fill(0, 13))
  expect color_in_close_up(tab, built, 17.0, 4.55) != "#f4f1e4"
  expect color_in_close_up(tab, built, 12.96, 4.55) == "#f4f1e4"
}

test "as he falls, he's seen to go by in front of the floor, and he lands in the net" {
  set_time_limit(120s)
  tab = thirteen_bricks()
  wait(8s)
  expect color(tab, 12.96, 4.55) == floor_color and color(tab, 13.8, 3.7) != "#f4f1e4"
  wait(3s)
  expect advice(tab) == "Into the net"
  expect color(tab, 12.96, 4.55) == "#f4f1e4" and color(tab, 13.8, 3.7) == "#f4f1e4"
}

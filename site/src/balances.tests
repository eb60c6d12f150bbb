import test_tabs { css, wait }
import ./helpers {
  balance_figures, color, open_game, open_overloaded, replay_clock, use_foremans_plan, verdict,
  walk,
}

with test_tabs

test "the balance can be read at any moment of the replay" {
  tab = open_overloaded(14)
  walk(tab)

  // The bucket's 145 kg is 2 m left of the pivot, and the girder's 60 kg is 1 m right of it.
  tab.type("Time", "0")
  expect balance_figures(tab) == ["left 290 kg·m", "right 60 kg·m"]

  // He's 1.25 m left of the pivot at tick 225, and 2.25 m right of it at tick 400.
  tab.type("Time", "225")
  expect balance_figures(tab) == ["left 378 kg·m", "right 60 kg·m"]
  tab.type("Time", "400")
  expect balance_figures(tab) == ["left 290 kg·m", "right 218 kg·m"]
  wait(2s)
  expect replay_clock(tab) == "6.7 s"

  // On the canvas, the left side has 57% of the gauge's bar, which runs from 7.3 to 9.2.
  expect color(tab, 8.33, 5.06) == "#6edcbe" and color(tab, 8.45, 5.06) == "#ff8c9c"
}

test "the chart draws each side from its own figures" {
  tab = open_overloaded(14)
  walk(tab)

  // The peak is about 425, and the chart is 16 high, so 290 is at 5.1 and 60 is at 13.7.
  expect (tab.attribute(css("path.forward"), "d") else "").starts_with("M0,5.1 L1,5.1 ")
  expect (tab.attribute(css("path.backward"), "d") else "").starts_with("M0,13.7 L1,13.7 ")
}

test "a hoist is weighed in kilograms, and a night that went well can be replayed too" {
  tab = open_game()
  tab.click("Night 2: Going Down")
  use_foremans_plan(tab)
  walk(tab)
  expect verdict(tab)[..2] == ["Safe in bed", "He crossed in 10.8 s, and will never know."]
  tab.click("Slow replay")
  tab.type("Time", "0")
  expect balance_figures(tab) == ["up 85 kg", "down 50 kg"]
  tab.type("Time", "300")
  expect balance_figures(tab)[1] == "down 120 kg"
}

test "each girder's row has its own balance" {
  tab = open_game()
  tab.click("Night 4: Give and Take")
  use_foremans_plan(tab)
  tab.click("Let him walk")

  // B and its bucket weigh 55 kg and rest on their stop, having hauled A's 50 kg up to its own.
  expect balance_figures(tab)[1] == "down 50 kg" and balance_figures(tab)[3] == "down 55 kg"
  expect tab.texts(css(".balances b")) == ["A", "B"]
}

test "the replay's figures include a rope's pull, at rest and on the move" {
  tab = open_game()
  (night, tick, time, expected): (Text, Text, Text, List<Text>) = each(
    (
      "Night 7: The Drawbridge",
      "300",
      "5.0 s",
      ["up 44 kg", "down 110 kg", "left 200 kg·m", "right 200 kg·m"],
    ),
    (
      "Night 4: Give and Take",
      "180",
      "3.0 s",
      ["up 87 kg", "down 120 kg", "up 87 kg", "down 55 kg"],
    ),
  )
  tab.click(night)
  use_foremans_plan(tab)
  for button in ["Let him walk", "Skip to the end", "Slow replay"] { tab.click(button) }
  tab.type("Time", tick)
  expect replay_clock(tab) == time and balance_figures(tab) == expected
}

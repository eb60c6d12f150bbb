import test_tabs { wait }
import ./helpers { advice, choices, color, drag, girder_a, open_game, use_foremans_plan }

with test_tabs

test "his weight tips the girder down to the far deck, and he reaches his bed" {
  set_time_limit(120s)
  tab = open_game()
  use_foremans_plan(tab)
  tab.click("Let him walk")
  wait(3s)
  expect color(tab, 12.0, 6.4) == girder_a

  // By now he's near the end, and the girder is lying 0.41 radians down.
  wait(5.6s)
  expect color(tab, 12.0, 6.4) != girder_a and color(tab, 10.31, 5.5) == girder_a
  expect advice(tab) == "Shh. He's walking."
  wait(7s)
  expect advice(tab) == "Safe in bed"
}

test "the plan can't be changed while he walks, and is waiting afterward" {
  tab = open_game()
  use_foremans_plan(tab)
  tab.click("Let him walk")
  drag(tab, (10.0, 6.4), (10.0, -0.8))
  tab.press("ctrl+z")
  tab.press("escape")
  expect choices(tab) == ["Pivot at 2.0 m", "A at 0.0 m"]
}

test "choosing another night stops the one that's being shown" {
  tab = open_game()
  tab.click("Let him walk")
  tab.click("Night 2: Going Down")
  wait(10s)
  expect tab.is_visible("Let him walk") and choices(tab) == ["In the yard"]
}

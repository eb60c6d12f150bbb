import test_tabs { BrowserTab }
import ./helpers { canvas, choices, click_at, color, open_game, pixel, use_foremans_plan }

with test_tabs

test "a right click empties the hand" {
  tab = open_game()
  click_at(tab, 4.2, -0.8)
  tab.right_click(canvas)
  click_at(tab, 9.0, 6.2)
  expect choices(tab) == ["In the yard"]
}

test "a ghost shows where the girder will come to rest" {
  tab = open_game()
  use_foremans_plan(tab)

  // With too few bricks, the girder lies 0.41 radians down, and passes through this point.
  sky = color(tab, 10.31, 5.5)
  tab.click("Take a brick from bucket 1")
  expect color(tab, 10.31, 5.5) != sky
  tab.click("Add a brick to bucket 1")
  expect color(tab, 10.31, 5.5) == sky
}

test "the pile is drawn with one brick for each that's left" {
  tab = open_game()

  // The fourteenth brick is the third in the third row.
  expect color(tab, 17.81, -0.57) == "#cf5f45" and color(tab, 18.23, -0.57) != "#cf5f45"
  use_foremans_plan(tab)
  expect color(tab, 16.97, -0.57) != "#cf5f45" and color(tab, 18.44, -0.76) == "#cf5f45"
}

test "each bucket is drawn with its own bricks" {
  tab = open_game()
  tab.click("Night 8: The Long Way Round")
  use_foremans_plan(tab)

  // These are where a third brick shows. The upper bucket has three, and the lower one has two.
  expect color(tab, 6.45, 7.035) == "#cf5f45" and color(tab, 11.95, 3.035) != "#cf5f45"
  tab.click("Add a brick to bucket 2")
  expect color(tab, 11.95, 3.035) == "#cf5f45"
}

test "a touch that the browser takes away drops nothing" {
  tab = open_game()
  (from, to) = (pixel(tab, 4.2, -0.8), pixel(tab, 9.0, 6.2))
  tab.finger_down(canvas, from.0, from.1)
  tab.finger_move(canvas, to.0, to.1)
  tab.cancel_touch()
  click_at(tab, 9.0, 6.2)
  expect choices(tab) == ["In the yard"]
}

test "buckets on neighboring holes are both drawn whole, each with its number" {
  tab = open_game()
  tab.click("Night 5: Upstairs")
  use_foremans_plan(tab)
  for _ in 0..2 { tab.click("Add a bucket") }
  for bucket in [1, 2] { tab.click("Add a brick to bucket {bucket}") }
  for (x, y) in [(9.25, 5.92), (9.75, 5.02)] {
    expect color(tab, x - 0.2, y) == "#c3c9e6" and color(tab, x + 0.2, y) == "#c3c9e6"
    expect [-0.02, 0.0, 0.02].any(aside => color(tab, x + aside, y) == "#141634")
  }
}

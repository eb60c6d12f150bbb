import test_tabs { BrowserTab }
import ./helpers {
  advice, canvas, choices, click_at, color, drag, enter, girder_a, make_site, open_game, pixel,
  point, swipe, use_foremans_plan,
}

with test_tabs

test "a girder that's dragged to the pivot leaves the yard and hangs there" {
  tab = open_game()
  expect color(tab, 4.45, -0.8) == girder_a and color(tab, 12.0, 6.4) != girder_a
  drag(tab, (4.2, -0.8), (9.0, 6.2))
  expect color(tab, 4.45, -0.8) != girder_a
  expect color(tab, 6.5, 6.4) == girder_a and color(tab, 12.0, 6.4) == girder_a
}

test "one click picks a girder up, and another puts it down" {
  tab = open_game()
  click_at(tab, 4.2, -0.8)
  click_at(tab, 9.0, 6.2)
  point(tab, 15.0, 9.0)
  expect color(tab, 12.0, 6.4) == girder_a
}

test "a right click empties the hand" {
  tab = open_game()
  click_at(tab, 4.2, -0.8)
  tab.right_click(canvas)
  click_at(tab, 9.0, 6.2)
  expect choices(tab) == ["In the yard"]
}

test "a girder that's dropped on a hoist that's taken stays in the yard, and the page says why" {
  tab = open_game()
  tab.click("Night 4: Give and Take")
  tab.type("Where girder A hangs", "Hoist 1 at 2.5 m")
  drag(tab, (2.7, -1.04), (6.25, 5.0))
  expect advice(tab) == "Another girder is hanging there."
  expect choices(tab) == ["Hoist 1 at 2.5 m", "In the yard"]
}

test "a girder that's picked up and put straight down stays on its own hanger" {
  tab = open_game()
  tab.click("Night 9: Overtime")
  tab.type("Where girder B hangs", "Pivot 1 at 0.0 m")
  for _ in 0..2 { click_at(tab, 8.0, 5.9) }
  expect choices(tab)[1] == "Pivot 1 at 0.0 m"
}

test "a counterweight that's picked up and put straight down stays on its rope" {
  tab = open_game()
  tab.click("Night 4: Give and Take")
  tab.type("Where girder A hangs", "Hoist 1 at 2.5 m")
  tab.type("Where girder B hangs", "Hoist 2 at 1.5 m")
  click_at(tab, 14.3, -0.65)
  drag(tab, (8.75, 7.3), (13.0, 8.0))

  // It hangs just under girder B.
  for _ in 0..2 { click_at(tab, 13.0, 2.42) }
  expect choices(tab)[2] == "A at 5.0 m" and tab.is_visible("Counterweight")
}

test "a girder that's dropped in the sky goes back, and one that's dropped in the yard comes down" {
  tab = open_game()
  drag(tab, (4.2, -0.8), (9.0, 6.2))
  drag(tab, (10.0, 6.4), (16.0, 9.0))
  expect color(tab, 12.0, 6.4) == girder_a
  drag(tab, (10.0, 6.4), (10.0, -0.8))
  expect color(tab, 12.0, 6.4) != girder_a and color(tab, 4.45, -0.8) == girder_a
}

test "a finger can drag a girder too" {
  tab = open_game()
  swipe(tab, pixel(tab, 4.2, -0.8), pixel(tab, 9.0, 6.2))
  expect choices(tab) == ["Pivot at 2.0 m"]
}

test "a ghost shows where the girder will come to rest" {
  tab = open_game()
  use_foremans_plan(tab)

  // With too few bricks, the girder lies 0.41 radians down, and passes through this point.
  sky = color(tab, 10.31, 5.5)
  tab.click("Take a brick from bucket 1")
  expect color(tab, 10.31, 5.5) != sky
  tab.click("Add a brick to bucket 1")
  expect color(tab, 10.31, 5.5) == sky
}

test "the pile is drawn with one brick for each that's left" {
  tab = open_game()

  // The fourteenth brick is the third in the third row.
  expect color(tab, 17.81, -0.57) == "#cf5f45" and color(tab, 18.23, -0.57) != "#cf5f45"
  use_foremans_plan(tab)
  expect color(tab, 16.97, -0.57) != "#cf5f45" and color(tab, 18.44, -0.76) == "#cf5f45"
}

test "each bucket is drawn with its own bricks" {
  tab = open_game()
  tab.click("Night 8: The Long Way Round")
  use_foremans_plan(tab)

  // These are where a third brick shows. The upper bucket has three, and the lower one has two.
  expect color(tab, 6.45, 7.035) == "#cf5f45" and color(tab, 11.95, 3.035) != "#cf5f45"
  tab.click("Add a brick to bucket 2")
  expect color(tab, 11.95, 3.035) == "#cf5f45"
}

test "a touch that the browser takes away drops nothing" {
  tab = open_game()
  (from, to) = (pixel(tab, 4.2, -0.8), pixel(tab, 9.0, 6.2))
  tab.finger_down(canvas, from.0, from.1)
  tab.finger_move(canvas, to.0, to.1)
  tab.cancel_touch()
  click_at(tab, 9.0, 6.2)
  expect choices(tab) == ["In the yard"]
}

test "buckets on neighboring holes are both drawn whole, each with its number" {
  tab = open_game()
  tab.click("Night 5: Upstairs")
  use_foremans_plan(tab)
  for _ in 0..2 { tab.click("Add a bucket") }
  for bucket in [1, 2] { tab.click("Add a brick to bucket {bucket}") }
  for (x, y) in [(9.25, 5.92), (9.75, 5.02)] {
    expect color(tab, x - 0.2, y) == "#c3c9e6" and color(tab, x + 0.2, y) == "#c3c9e6"
    expect [-0.02, 0.0, 0.02].any(aside => color(tab, x + aside, y) == "#141634")
  }
}

// The pivot is at (10, 5), and the hoist starts at (12, 4). In the yard, A runs from 1.2 to 6.2 m
// across, at a height of -0.56.
fn pivot_beside_hoist() -> BrowserTab {
  tab = open_game()
  make_site(tab)
  for kind in ["pivot", "hoist"] { tab.click("Add a {kind}") }
  enter(tab, "Across", "12")
  enter(tab, "Start", "4")
  for _ in 0..2 { tab.click("Add a girder") }
  tab.click("Plan")
  tab
}

test "a girder that's let go at a free pivot hangs there, though it reaches across a hoist" {
  set_time_limit(120s)
  tab = pivot_beside_hoist()
  tab.type("Where girder B hangs", "Hoist 2 at 3.5 m")
  for (grip, to) in [
    (3.7, (10.0, 5.0)), (3.7, (10.0, 5.25)), (3.7, (10.0, 4.75)), (2.2, (8.5, 5.0)),
  ] {
    drag(tab, (grip, -0.56), to)
    expect choices(tab) == ["Pivot 1 at 2.5 m", "Hoist 2 at 3.5 m"]
    tab.click("Undo")
  }
}

test "a girder that's slid along its pivot stays on it, and the hoist can still be reached" {
  set_time_limit(120s)
  tab = pivot_beside_hoist()
  tab.type("Where girder A hangs", "Pivot 1 at 2.5 m")
  drag(tab, (10.75, 5.0), (11.25, 5.1))
  expect choices(tab)[0] == "Pivot 1 at 2.0 m"
  tab.click("Clear")
  drag(tab, (3.7, -0.56), (12.0, 4.0))
  expect choices(tab)[0] == "Hoist 2 at 2.5 m"
}

test "of a pivot and a hoist at one height, a girder goes to the one that's nearer the pointer" {
  set_time_limit(120s)
  tab = open_game()
  make_site(tab)
  for button in ["Add a pivot", "Add a hoist", "Add a girder", "Plan"] { tab.click(button) }
  drag(tab, (3.7, -0.8), (10.0, 5.05))
  expect choices(tab) == ["Pivot 1 at 2.5 m"]
  tab.click("Undo")
  drag(tab, (3.7, -0.8), (9.0, 5.0))
  expect choices(tab) == ["Hoist 2 at 2.5 m"]
}

import test_tabs { BrowserTab, css }
import ./helpers {
  advice, choices, click_at, color, drag, enter, girder_a, make_site, open_game, pixel, point,
  press_pixel, start_drag, swipe, tally, use_foremans_plan,
}

with test_tabs

test "a girder that's dragged to the pivot leaves the yard and hangs there" {
  tab = open_game()
  expect color(tab, 4.45, -0.8) == girder_a and color(tab, 12.0, 6.4) != girder_a
  drag(tab, (4.2, -0.8), (9.0, 6.2))
  expect color(tab, 4.45, -0.8) != girder_a
  expect color(tab, 6.5, 6.4) == girder_a and color(tab, 12.0, 6.4) == girder_a
}

test "one click picks a girder up, and another puts it down" {
  tab = open_game()
  click_at(tab, 4.2, -0.8)
  click_at(tab, 9.0, 6.2)
  point(tab, 15.0, 9.0)
  expect color(tab, 12.0, 6.4) == girder_a
}

test "a girder that's dropped on a hoist that's taken stays in the yard, and the page says why" {
  tab = open_game()
  tab.click("Night 4: Give and Take")
  tab.type("Where girder A hangs", "Hoist 1 at 2.5 m")
  drag(tab, (2.7, -1.04), (6.25, 5.0))
  expect advice(tab) == "Another girder is hanging there."
  expect choices(tab) == ["Hoist 1 at 2.5 m", "In the yard"]
}

test "a girder that's picked up and put straight down stays on its own hanger" {
  tab = open_game()
  tab.click("Night 9: Overtime")
  tab.type("Where girder B hangs", "Pivot 1 at 0.0 m")
  for _ in 0..2 { click_at(tab, 8.0, 5.9) }
  expect choices(tab)[1] == "Pivot 1 at 0.0 m"
}

test "a counterweight that's picked up and put straight down stays on its rope" {
  tab = open_game()
  tab.click("Night 4: Give and Take")
  tab.type("Where girder A hangs", "Hoist 1 at 2.5 m")
  tab.type("Where girder B hangs", "Hoist 2 at 1.5 m")
  click_at(tab, 14.3, -0.65)
  drag(tab, (8.75, 7.3), (13.0, 8.0))

  // It hangs just under girder B.
  for _ in 0..2 { click_at(tab, 13.0, 2.42) }
  expect choices(tab)[2] == "A at 5.0 m" and tab.is_visible("Counterweight")
}

test "a girder that's dropped in the sky goes back, and one that's dropped in the yard comes down" {
  tab = open_game()
  drag(tab, (4.2, -0.8), (9.0, 6.2))
  drag(tab, (10.0, 6.4), (16.0, 9.0))
  expect color(tab, 12.0, 6.4) == girder_a
  drag(tab, (10.0, 6.4), (10.0, -0.8))
  expect color(tab, 12.0, 6.4) != girder_a and color(tab, 4.45, -0.8) == girder_a
}

test "a finger can drag a girder too" {
  tab = open_game()
  swipe(tab, pixel(tab, 4.2, -0.8), pixel(tab, 9.0, 6.2))
  expect choices(tab) == ["Pivot at 2.0 m"]
}

// The pivot is at (10, 5), and the hoist starts at (12, 4). In the yard, A runs from 1.2 to 6.2 m
// across, at a height of -0.56.
fn pivot_beside_hoist() -> BrowserTab {
  tab = open_game()
  make_site(tab)
  for kind in ["pivot", "hoist"] { tab.click("Add a {kind}") }
  enter(tab, "Across", "12")
  enter(tab, "Start", "4")
  for _ in 0..2 { tab.click("Add a girder") }
  tab.click("Plan")
  tab
}

test "a girder that's let go at a free pivot hangs there, though it reaches across a hoist" {
  set_time_limit(120s)
  tab = pivot_beside_hoist()
  tab.type("Where girder B hangs", "Hoist 2 at 3.5 m")
  for (grip, to) in [
    (3.7, (10.0, 5.0)), (3.7, (10.0, 5.25)), (3.7, (10.0, 4.75)), (2.2, (8.5, 5.0)),
  ] {
    drag(tab, (grip, -0.56), to)
    expect choices(tab) == ["Pivot 1 at 2.5 m", "Hoist 2 at 3.5 m"]
    tab.click("Undo")
  }
}

test "a girder that's slid along its pivot stays on it, and the hoist can still be reached" {
  set_time_limit(120s)
  tab = pivot_beside_hoist()
  tab.type("Where girder A hangs", "Pivot 1 at 2.5 m")
  drag(tab, (10.75, 5.0), (11.25, 5.1))
  expect choices(tab)[0] == "Pivot 1 at 2.0 m"
  tab.click("Clear")
  drag(tab, (3.7, -0.56), (12.0, 4.0))
  expect choices(tab)[0] == "Hoist 2 at 2.5 m"
}

test "of a pivot and a hoist at one height, a girder goes to the one that's nearer the pointer" {
  set_time_limit(120s)
  tab = open_game()
  make_site(tab)
  for button in ["Add a pivot", "Add a hoist", "Add a girder", "Plan"] { tab.click(button) }
  drag(tab, (3.7, -0.8), (10.0, 5.05))
  expect choices(tab) == ["Pivot 1 at 2.5 m"]
  tab.click("Undo")
  drag(tab, (3.7, -0.8), (9.0, 5.0))
  expect choices(tab) == ["Hoist 2 at 2.5 m"]
}

test "bricks go into a bucket by its button or from the pile, and back when it's taken down" {
  tab = open_game()
  drag(tab, (4.2, -0.8), (9.0, 6.2))
  drag(tab, (11.3, -0.7), (6.3, 5.9))
  click_at(tab, 6.93, 5.82)
  click_at(tab, 6.93, 5.82)
  drag(tab, (17.6, -0.7), (6.25, 5.8))
  expect choices(tab) == ["Pivot at 2.0 m", "A at 0.0 m"]
  expect tab.texts(css("output")) == ["3 bricks, 35 kg in all"]
  expect tally(tab) == "Bricks: 3 in buckets, 11 in the pile"
  drag(tab, (6.25, 5.8), (6.25, -0.8))
  expect tally(tab) == "Bricks: 0 in buckets, 14 in the pile"
}

test "a brick that's dropped in a bucket doesn't land in the one beside it" {
  tab = open_game()
  tab.click("Night 5: Upstairs")
  use_foremans_plan(tab)

  // These hang from girder A's first two holes, at 9.25 and 9.75, and the second hangs lower.
  for _ in 0..2 { tab.click("Add a bucket") }
  drag(tab, (17.6, -0.7), (9.6, 5.4))
  expect tab.texts(css("output")) == ["0 bricks, 5 kg in all", "1 brick, 15 kg in all"]
}

test "a + that lies over the next bucket's line adds a brick, and doesn't pick that bucket up" {
  tab = open_game()
  tab.click("Night 5: Upstairs")
  use_foremans_plan(tab)
  for _ in 0..2 { tab.click("Add a bucket") }

  // The first bucket's + is drawn from 9.70 to 10.16.
  click_at(tab, 9.85, 5.92)
  expect tab.texts(css("output")) == ["1 brick, 15 kg in all", "0 bricks, 5 kg in all"]
}

test "buckets on neighboring holes each have their own number and buttons, by mouse or by touch" {
  tab = open_game()
  is_by_touch = each(false, true)
  if is_by_touch { tab.resize(390, 800) }
  tab.click("Night 5: Upstairs")
  use_foremans_plan(tab)
  for _ in 0..2 { tab.click("Add a bucket") }
  for bucket in [1, 2, 2] { tab.click("Add a brick to bucket {bucket}") }
  expect choices(tab)[2..] == ["A at 0.0 m", "A at 0.5 m"]

  // The buckets are at (9.25, 5.92) and (9.75, 5.02), and these are the first's + and the second's
  // −.
  for (x, y, expected) in [(9.93, 5.92, ["2", "2"]), (9.07, 5.02, ["2", "1"])] {
    press_pixel(tab, pixel(tab, x, y), by_touch: is_by_touch)
    expect tab.texts(css("output")).map(it => it[..1]) == expected
  }

  expect tally(tab) == "Bricks: 3 in buckets, 5 in the pile"
}

test "of two counterweights in one place, the later hangs lower, and each can be filled" {
  tab = open_game()
  tab.click("Night 9: Overtime")
  tab.type("Where girder A hangs", "Pivot 1 at 2.0 m")
  tab.click("Add a counterweight")
  tab.type("Hole for bucket 1", "A at 0.0 m")
  tab.click("Add a counterweight")

  // Both hang at 9 m.
  for y in [2.42, 1.52, 1.52] {
    click_at(tab, 9.68, y)
    drag(tab, (17.6, -0.7), (9.0, y))
  }

  expect tab.texts(css("output")) == ["2 bricks, 25 kg in all", "4 bricks, 45 kg in all"]
}

test "a bucket that hangs lower can be slid along its girder" {
  tab = open_game()
  tab.click("Night 5: Upstairs")
  use_foremans_plan(tab)
  for _ in 0..2 { tab.click("Add a bucket") }
  drag(tab, (9.75, 5.02), (10.75, 5.02))
  expect choices(tab)[2..] == ["A at 0.0 m", "A at 1.5 m"]
}

test "a rope ties two girders with two clicks, and a knot can be dragged along" {
  tab = open_game()
  tab.click("Night 4: Give and Take")
  drag(tab, (3.7, -0.56), (6.2, 7.3))
  drag(tab, (2.7, -1.04), (13.2, 3.3))
  click_at(tab, 14.3, -0.65)
  click_at(tab, 8.75, 7.3)
  expect advice(tab).starts_with("Now tie it")
  click_at(tab, 11.75, 3.3)
  expect choices(tab)[2..] == ["A at 5.0 m", "B at 0.0 m"]
  drag(tab, (11.75, 3.3), (14.75, 3.3))
  expect choices(tab)[2..] == ["A at 5.0 m", "B at 3.0 m"]
}

test "a rope that's dragged from a hole into the open gets a counterweight" {
  tab = open_game()
  tab.click("Night 2: Going Down")
  drag(tab, (3.7, -0.8), (9.7, 5.0))
  click_at(tab, 14.3, -0.65)
  drag(tab, (12.25, 7.1), (15.0, 8.0))
  expect tab.is_visible("Counterweight") and choices(tab) == ["Hoist at 2.5 m", "A at 5.0 m"]
}

test "Escape or Undo in the middle of a drag empties the hand" {
  tab = open_game()
  use_foremans_plan(tab)
  start_drag(tab, (6.25, 5.8), (10.25, 5.8))
  key = each("escape", "ctrl+z")
  tab.press(key)
  tab.pointer_up()
  expect choices(tab).join("; ")
    == if key == "escape" { "Pivot at 2.0 m; A at 0.0 m" } else { "In the yard" }
}

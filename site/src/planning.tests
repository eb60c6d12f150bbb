import test_tabs { css }
import ./helpers {
  add_bricks, advice, choices, click_at, drag, open_game, pixel, press_pixel, start_drag, tally,
  use_foremans_plan,
}

with test_tabs

test "bricks go into a bucket by its button or from the pile, and back when it's taken down" {
  tab = open_game()
  drag(tab, (4.2, -0.8), (9.0, 6.2))
  drag(tab, (11.3, -0.7), (6.3, 5.9))
  click_at(tab, 6.93, 5.82)
  click_at(tab, 6.93, 5.82)
  drag(tab, (17.6, -0.7), (6.25, 5.8))
  expect choices(tab) == ["Pivot at 2.0 m", "A at 0.0 m"]
  expect tab.texts(css("output")) == ["3 bricks, 35 kg in all"]
  expect tally(tab) == "Bricks: 3 in buckets, 11 in the pile"
  drag(tab, (6.25, 5.8), (6.25, -0.8))
  expect tally(tab) == "Bricks: 0 in buckets, 14 in the pile"
}

test "a brick that's dropped in a bucket doesn't land in the one beside it" {
  tab = open_game()
  tab.click("Night 5: Upstairs")
  use_foremans_plan(tab)

  // These hang from girder A's first two holes, at 9.25 and 9.75, and the second hangs lower.
  for _ in 0..2 { tab.click("Add a bucket") }
  drag(tab, (17.6, -0.7), (9.6, 5.4))
  expect tab.texts(css("output")) == ["0 bricks, 5 kg in all", "1 brick, 15 kg in all"]
}

test "a + that lies over the next bucket's line adds a brick, and doesn't pick that bucket up" {
  tab = open_game()
  tab.click("Night 5: Upstairs")
  use_foremans_plan(tab)
  for _ in 0..2 { tab.click("Add a bucket") }

  // The first bucket's + is drawn from 9.70 to 10.16.
  click_at(tab, 9.85, 5.92)
  expect tab.texts(css("output")) == ["1 brick, 15 kg in all", "0 bricks, 5 kg in all"]
}

test "buckets on neighboring holes each have their own number and buttons, by mouse or by touch" {
  tab = open_game()
  is_by_touch = each(false, true)
  if is_by_touch { tab.resize(390, 800) }
  tab.click("Night 5: Upstairs")
  use_foremans_plan(tab)
  for _ in 0..2 { tab.click("Add a bucket") }
  for bucket in [1, 2, 2] { tab.click("Add a brick to bucket {bucket}") }
  expect choices(tab)[2..] == ["A at 0.0 m", "A at 0.5 m"]

  // The buckets are at (9.25, 5.92) and (9.75, 5.02), and these are the first's + and the second's
  // −.
  for (x, y, expected) in [(9.93, 5.92, ["2", "2"]), (9.07, 5.02, ["2", "1"])] {
    press_pixel(tab, pixel(tab, x, y), by_touch: is_by_touch)
    expect tab.texts(css("output")).map(it => it[..1]) == expected
  }

  expect tally(tab) == "Bricks: 3 in buckets, 5 in the pile"
}

test "of two counterweights in one place, the later hangs lower, and each can be filled" {
  tab = open_game()
  tab.click("Night 9: Overtime")
  tab.type("Where girder A hangs", "Pivot 1 at 2.0 m")
  tab.click("Add a counterweight")
  tab.type("Hole for bucket 1", "A at 0.0 m")
  tab.click("Add a counterweight")

  // Both hang at 9 m.
  for y in [2.42, 1.52, 1.52] {
    click_at(tab, 9.68, y)
    drag(tab, (17.6, -0.7), (9.0, y))
  }

  expect tab.texts(css("output")) == ["2 bricks, 25 kg in all", "4 bricks, 45 kg in all"]
}

test "a bucket that hangs lower can be slid along its girder" {
  tab = open_game()
  tab.click("Night 5: Upstairs")
  use_foremans_plan(tab)
  for _ in 0..2 { tab.click("Add a bucket") }
  drag(tab, (9.75, 5.02), (10.75, 5.02))
  expect choices(tab)[2..] == ["A at 0.0 m", "A at 1.5 m"]
}

test "a rope ties two girders with two clicks, and a knot can be dragged along" {
  tab = open_game()
  tab.click("Night 4: Give and Take")
  drag(tab, (3.7, -0.56), (6.2, 7.3))
  drag(tab, (2.7, -1.04), (13.2, 3.3))
  click_at(tab, 14.3, -0.65)
  click_at(tab, 8.75, 7.3)
  expect advice(tab).starts_with("Now tie it")
  click_at(tab, 11.75, 3.3)
  expect choices(tab)[2..] == ["A at 5.0 m", "B at 0.0 m"]
  drag(tab, (11.75, 3.3), (14.75, 3.3))
  expect choices(tab)[2..] == ["A at 5.0 m", "B at 3.0 m"]
}

test "a rope that's dragged from a hole into the open gets a counterweight" {
  tab = open_game()
  tab.click("Night 2: Going Down")
  drag(tab, (3.7, -0.8), (9.7, 5.0))
  click_at(tab, 14.3, -0.65)
  drag(tab, (12.25, 7.1), (15.0, 8.0))
  expect tab.is_visible("Counterweight") and choices(tab) == ["Hoist at 2.5 m", "A at 5.0 m"]
}

test "a whole plan can be made from the list" {
  tab = open_game()
  tab.click("Night 4: Give and Take")
  expect tab.is_disabled("Add a bucket") and tab.is_disabled("Add a rope")
  tab.type("Where girder A hangs", "Hoist 1 at 2.5 m")
  tab.type("Where girder B hangs", "Hoist 2 at 1.5 m")
  tab.click("Add a rope")
  tab.click("Add a bucket")
  tab.type("Hole for bucket 1", "B at 2.5 m")
  tab.click("Add a brick to bucket 1")
  expect choices(tab)
    == ["Hoist 1 at 2.5 m", "Hoist 2 at 1.5 m", "A at 0.0 m", "B at 0.0 m", "B at 2.5 m"]
  tab.type("Where girder B hangs", "In the yard")
  expect choices(tab) == ["Hoist 1 at 2.5 m", "In the yard"]
  expect tally(tab) == "Bricks: 0 in buckets, 6 in the pile"
}

test "a refused change says why, and leaves the list as it was" {
  tab = open_game()
  tab.click("Night 4: Give and Take")
  use_foremans_plan(tab)
  tab.type("End of rope 1", "A at 0.0 m")
  expect advice(tab) == "A rope has to lead to another girder, or to a bucket."
  expect choices(tab)[3] == "B at 0.5 m"
  add_bricks(tab, 5)
  expect advice(tab) == "There are no bricks left in the pile."
  expect tally(tab) == "Bricks: 6 in buckets, 0 in the pile"
}

test "Escape or Undo in the middle of a drag empties the hand" {
  tab = open_game()
  use_foremans_plan(tab)
  start_drag(tab, (6.25, 5.8), (10.25, 5.8))
  key = each("escape", "ctrl+z")
  tab.press(key)
  tab.pointer_up()
  expect choices(tab).join("; ")
    == if key == "escape" { "Pivot at 2.0 m; A at 0.0 m" } else { "In the yard" }
}

test "the advice leads through the first night, a step at a time" {
  tab = open_game()
  expect advice(tab) == "Drag a girder up from the yard, and hang it on a pivot or a hoist."
  click_at(tab, 4.2, -0.8)
  expect advice(tab) == "Put the girder on a pivot or a hoist. Slide it to choose the hole."
  click_at(tab, 9.0, 6.2)
  expect advice(tab)
    == "A dashed girder shows where it will come to rest. A bucket can change that."
  tab.click("Add a bucket")
  expect advice(tab) == "Press + beside a bucket to put a brick in it."
  click_at(tab, 17.6, -0.7)
  expect advice(tab) == "Drop the brick in a bucket."
  click_at(tab, 6.25, 5.8)
  expect advice(tab) == "When you're ready, let him walk. There's a net."
}

test "once the girders are hung, the advice suggests a rope if there is one" {
  tab = open_game()
  tab.click("Night 4: Give and Take")
  tab.type("Where girder A hangs", "Hoist 1 at 2.5 m")
  tab.type("Where girder B hangs", "Hoist 2 at 1.5 m")
  expect advice(tab)
    == "A dashed girder shows where it will come to rest. Try the rope from the yard."
}

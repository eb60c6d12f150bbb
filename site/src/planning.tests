import test_tabs { css }
import ./helpers { add_bricks, advice, choices, click_at, open_game, tally, use_foremans_plan }

with test_tabs

test "a whole plan can be made from the list" {
  tab = open_game()
  tab.click("Night 4: Give and Take")
  expect tab.is_disabled("Add a bucket") and tab.is_disabled("Add a rope")
  tab.type("Where girder A hangs", "Hoist 1 at 2.5 m")
  tab.type("Where girder B hangs", "Hoist 2 at 1.5 m")
  tab.click("Add a rope")
  tab.click("Add a bucket")
  tab.type("Hole for bucket 1", "B at 2.5 m")
  tab.click("Add a brick to bucket 1")
  expect choices(tab)
    == ["Hoist 1 at 2.5 m", "Hoist 2 at 1.5 m", "A at 0.0 m", "B at 0.0 m", "B at 2.5 m"]
  tab.type("Where girder B hangs", "In the yard")
  expect choices(tab) == ["Hoist 1 at 2.5 m", "In the yard"]
  expect tally(tab) == "Bricks: 0 in buckets, 6 in the pile"
}

test "a refused change says why, and leaves the list as it was" {
  tab = open_game()
  tab.click("Night 4: Give and Take")
  use_foremans_plan(tab)
  tab.type("End of rope 1", "A at 0.0 m")
  expect advice(tab) == "A rope has to lead to another girder, or to a bucket."
  expect choices(tab)[3] == "B at 0.5 m"
  add_bricks(tab, 5)
  expect advice(tab) == "There are no bricks left in the pile."
  expect tally(tab) == "Bricks: 6 in buckets, 0 in the pile"
}

test "the advice leads through the first night, a step at a time" {
  tab = open_game()
  expect advice(tab) == "Drag a girder up from the yard, and hang it on a pivot or a hoist."
  click_at(tab, 4.2, -0.8)
  expect advice(tab) == "Put the girder on a pivot or a hoist. Slide it to choose the hole."
  click_at(tab, 9.0, 6.2)
  expect advice(tab)
    == "A dashed girder shows where it will come to rest. A bucket can change that."
  tab.click("Add a bucket")
  expect advice(tab) == "Press + beside a bucket to put a brick in it."
  click_at(tab, 17.6, -0.7)
  expect advice(tab) == "Drop the brick in a bucket."
  click_at(tab, 6.25, 5.8)
  expect advice(tab) == "When you're ready, let him walk. There's a net."
}

test "once the girders are hung, the advice suggests a rope if there is one" {
  tab = open_game()
  tab.click("Night 4: Give and Take")
  tab.type("Where girder A hangs", "Hoist 1 at 2.5 m")
  tab.type("Where girder B hangs", "Hoist 2 at 1.5 m")
  expect advice(tab)
    == "A dashed girder shows where it will come to rest. Try the rope from the yard."
}

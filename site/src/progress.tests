import test_tabs { BrowserTab, css, wait }
import ./helpers {
  advice, awards, build_first_night, choices, drag, open_game, tally, terms, use_foremans_plan,
  walk,
}

with test_tabs

test "each night keeps its own plan, even after a reload" {
  tab = open_game()
  use_foremans_plan(tab)
  tab.click("Add a brick to bucket 1")
  tab.click("Undo")
  tab.click("Night 2: Going Down")
  expect choices(tab) == ["In the yard"] and tab.is_disabled("Undo")
  tab.reload()
  expect tab.texts(css("h2")) == ["Going Down"]
  tab.click("Night 1: Tipping Point")
  expect tally(tab) == "Bricks: 3 in buckets, 11 in the pile"
}

test "a tab that can't save keeps its plan through a walk" {
  tab = open_game()
  tab.set_storage_full(true)
  use_foremans_plan(tab)
  walk(tab)
  tab.click("Back to the plan")
  expect tally(tab) == "Bricks: 3 in buckets, 11 in the pile"
}

test "a win earns a tick, and matching the foreman earns a star that a worse win doesn't take away" {
  tab = open_game()
  build_first_night(tab, 4)
  walk(tab)
  expect tab.is_visible("You used 4 bricks. For a star, match the foreman's 3.")
  expect tab.texts(css(".award")) == ["✓"]

  for step in ["Undo", "Redo"] {
    tab.click("Back to the plan")
    tab.click(step)
    walk(tab)
    expect tab.texts(css(".award")) == ["★"]
  }

  tab.click("Next night")
  expect tab.texts(css("h2")) == ["Going Down"] and tab.is_visible("Let him walk")
}

test "a fall earns nothing" {
  tab = open_game()
  walk(tab)
  expect tab.count(css(".award")) == 0 and not tab.is_visible("Next night")
}

test "a saved plan can't bring in bricks that were never delivered" {
  tab = open_game()
  use_foremans_plan(tab)
  text = tab.stored(:local, "progress") else panic("nothing was saved")
  tab.store(:local, "progress", text.replace(`"fill":[0,3]`, `"fill":[0,99]`))
  tab.reload()
  expect choices(tab) == ["Pivot at 2.0 m", "A at 0.0 m"]
  expect tally(tab) == "Bricks: 0 in buckets, 14 in the pile"
}

test "a win counts even if the player leaves while he's still lying down" {
  set_time_limit(120s)
  tab = open_game()
  tab.set_frame_rate(5)
  build_first_night(tab, 3)
  tab.click("Let him walk")
  wait(13s)
  expect advice(tab) == "Safe in bed" and tab.is_visible("Skip to the end")
  tab.click("Back to the plan")
  expect tab.texts(css(".award")) == ["★"]
}

const own = "A star allows 3 bricks."
const borrowed = "This plan is borrowed, so it can't earn a star. To start afresh, press Clear or take down every girder."

test "each night says what its star allows, unless its own plan is borrowed" {
  tab = open_game()
  expect terms(tab) == own
  use_foremans_plan(tab)
  expect terms(tab) == borrowed
  tab.click("Night 7: The Drawbridge")
  expect terms(tab) == "A star allows 1 brick."
  tab.type("Where girder A hangs", "Hoist 1 at 2.0 m")
  tab.click("Night 1: Tipping Point")
  expect terms(tab) == borrowed
}

test "a plan stays borrowed until its last girder is down, and Undo and Redo bring that back" {
  tab = open_game()
  tab.click("Night 7: The Drawbridge")
  use_foremans_plan(tab)
  tab.type("Where girder B hangs", "In the yard")
  tab.reload()
  expect terms(tab) == borrowed
  tab.type("Where girder A hangs", "In the yard")
  tab.type("Where girder A hangs", "Hoist 1 at 2.0 m")
  for (button, is_borrowed) in [("Undo", false), ("Undo", true), ("Redo", false), ("Undo", true)] {
    tab.click(button)
    expect (terms(tab) == borrowed) == is_borrowed
  }

  tab.reload()
  expect terms(tab) == borrowed
}

test "every tab knows that a plan is borrowed, even if it's the very plan that it had built" {
  set_time_limit(120s)
  (first, second) = (open_game(), open_game())
  build_first_night(first, 3)
  wait(200ms)
  use_foremans_plan(second)
  wait(200ms)
  expect terms(first) == borrowed
  for (tab, other, button, expected) in [
    (first, second, "Add a brick to bucket 1", borrowed),
    (second, first, "Clear", own),
    (first, second, "Undo", borrowed),
    (first, second, "Undo", borrowed),
    (first, second, "Undo", own),
  ] {
    tab.click(button)
    wait(200ms)
    expect terms(tab) == expected and terms(other) == expected
  }
}

fn reward(tab: BrowserTab) -> Text { tab.texts(css(".verdict p"))[1] }

const no_star = "This plan was borrowed from the foreman, so it earns no star. For that, clear the site and build your own."

test "a borrowed plan earns only a tick, and the same plan built by hand earns the star" {
  set_time_limit(120s)
  tab = open_game()
  expect terms(tab) == own
  use_foremans_plan(tab)
  tab.click("Add a brick to bucket 1")
  tab.click("Take a brick from bucket 1")
  tab.reload()
  walk(tab)
  expect advice(tab) == "Safe in bed" and awards(tab) == ["✓"] and reward(tab) == no_star

  tab.click("Back to the plan")
  tab.click("Clear")
  expect terms(tab) == own
  tab.click("Undo")
  expect terms(tab) == borrowed
  drag(tab, (10.0, 6.4), (10.0, -0.8))
  build_first_night(tab, 3)
  expect choices(tab) == ["Pivot at 2.0 m", "A at 0.0 m"]
  walk(tab)
  expect awards(tab) == ["★"] and reward(tab) == "★ You used 3 bricks, just as the foreman does."
}

test "a look at the foreman's plan can be undone, and a borrowed win doesn't take a star away" {
  set_time_limit(120s)
  tab = open_game()
  build_first_night(tab, 4)
  use_foremans_plan(tab)
  tab.click("Undo")
  tab.click("Take a brick from bucket 1")
  walk(tab)
  expect awards(tab) == ["★"]

  tab.click("Back to the plan")
  use_foremans_plan(tab)
  walk(tab)
  expect reward(tab) == no_star
  tab.reload()
  expect awards(tab) == ["★"]
}

test "a borrowed win doesn't lend its count of bricks to a later win of the player's own" {
  tab = open_game()
  use_foremans_plan(tab)
  walk(tab)
  tab.click("Back to the plan")
  tab.click("Clear")
  build_first_night(tab, 4)
  walk(tab)
  expect advice(tab) == "Safe in bed" and awards(tab) == ["✓"]
}

test "a win is judged by the plan that he walked on, whatever another tab does meanwhile" {
  set_time_limit(120s)
  (watcher, busy) = (open_game(), open_game())
  use_foremans_plan(watcher)
  watcher.click("Let him walk")
  busy.reload()
  busy.click("Clear")
  build_first_night(busy, 3)
  wait(200ms)
  watcher.click("Skip to the end")
  expect awards(watcher) == ["✓"] and reward(watcher) == no_star
}

test "a game that was saved before plans could be borrowed keeps its stars, and its plans are its own" {
  tab = open_game()
  plan = `[{"hang":[0,{"hanger":0,"notch":4}]},{"add_bucket":{"hole":{"girder":0,"notch":0}}},{"fill":[0,3]}]`
  wins = `{"going-down":8,"about-face":4}`
  tab.store(
    :local,
    "progress",
    `{"open":"","plans":{"tipping-point":` + plan + `},"fewest_bricks":` + wins + `}`,
  )
  tab.reload()
  expect awards(tab) == ["★", "✓"] and terms(tab) == own
  walk(tab)
  expect awards(tab) == ["★", "★", "✓"]
}

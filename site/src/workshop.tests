import test_tabs { css, wait }
import ./helpers {
  add_bricks, build_first_night, choices, click_at, open_game, tally, use_foremans_plan,
}

with test_tabs

test "clearing the site can be undone, and done again" {
  tab = open_game()
  use_foremans_plan(tab)
  tab.click("Clear")
  expect choices(tab) == ["In the yard"]
  tab.click("Undo")
  expect tally(tab) == "Bricks: 3 in buckets, 11 in the pile"
  tab.click("Redo")
  expect choices(tab) == ["In the yard"] and tab.is_disabled("Redo")
}

test "Undo goes back 200 steps, and no further" {
  set_time_limit(300s)
  tab = open_game()
  build_first_night(tab, 0)
  for _ in 0..100 {
    add_bricks(tab, 1)
    add_bricks(tab, -1)
  }

  for _ in 0..200 {
    expect tab.is_enabled("Undo")
    tab.click("Undo")
  }

  expect tab.is_disabled("Undo") and choices(tab) == ["Pivot at 2.0 m", "A at 0.0 m"]
  expect tally(tab) == "Bricks: 0 in buckets, 14 in the pile"
}

test "two tabs' changes to a night add up, and other nights aren't lost" {
  set_time_limit(120s)
  (first, second, third) = (open_game(), open_game(), open_game())
  third.click("Night 2: Going Down")
  for tab in [first, third, second] { use_foremans_plan(tab) }
  add_bricks(second, 2)
  first.click("Add a brick to bucket 1")
  third.click("Add a brick to bucket 1")

  second.reload()
  expect tally(second) == "Bricks: 9 in buckets, 5 in the pile"
  second.click("Night 1: Tipping Point")
  expect tally(second) == "Bricks: 6 in buckets, 8 in the pile"
}

test "a tab that was left open doesn't wipe out the plan that was made in another" {
  set_time_limit(120s)
  (idle, busy) = (open_game(), open_game())
  use_foremans_plan(busy)
  wait(200ms)
  idle.type("Where girder A hangs", "Pivot at 1.0 m")
  busy.reload()
  expect choices(busy) == ["Pivot at 1.0 m", "A at 0.0 m"]
  expect tally(busy) == "Bricks: 3 in buckets, 11 in the pile"
}

test "whatever a tab was doing while another changed the plan, it goes on from that change" {
  set_time_limit(120s)
  (idle, busy) = (open_game(), open_game())
  build_first_night(idle, 3)
  busy.reload()

  (leave, come_back): (List<Text>, List<Text>) = each(
    ([], []),
    (["Let him walk"], ["Back to the plan"]),
    (
      ["Let him walk", "Skip to the end", "Slow replay"],
      ["Night 1: Tipping Point, solved with a star"],
    ),
    (["Night 2: Going Down"], ["Night 1: Tipping Point"]),
  )
  for button in leave { idle.click(button) }
  add_bricks(busy, 2)
  wait(200ms)
  for button in come_back { idle.click(button) }
  expect tally(idle) == "Bricks: 5 in buckets, 9 in the pile"

  // Each way of saving takes one step from what the other tab last saved.
  for (tab, other, button, bricks) in [
    (idle, busy, "Add a brick to bucket 1", 6),
    (busy, idle, "Undo", 5),
    (busy, idle, "Redo", 6),
    (idle, busy, "Clear", 0),
    (busy, idle, "Undo", 6),
  ] {
    tab.click(button)
    wait(200ms)
    expect tally(other) == "Bricks: {bricks} in buckets, {14 - bricks} in the pile"
  }
}

test "a night that's being shown keeps its own plan, whatever another tab does" {
  set_time_limit(120s)
  (watcher, busy) = (open_game(), open_game())
  build_first_night(watcher, 4)
  busy.reload()
  watcher.click("Let him walk")
  busy.click("Clear")
  wait(200ms)
  watcher.click("Skip to the end")
  expect watcher.is_visible("You used 4 bricks. For a star, match the foreman's 3.")
  expect watcher.texts(css(".award")) == ["✓"]
}

test "a part in the hand is put down when another tab changes the plan" {
  set_time_limit(120s)
  (holder, busy) = (open_game(), open_game())
  use_foremans_plan(holder)
  busy.reload()
  click_at(holder, 6.25, 5.8)
  busy.click("Remove bucket 1")
  wait(200ms)
  click_at(holder, 8.25, 5.5)
  expect choices(holder) == ["Pivot at 2.0 m"]
}

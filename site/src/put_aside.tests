import test_tabs { BrowserTab, css, wait }
import ./paint/parts { rope_color }
import ./rules/blueprint { Blueprint, Delivery, Piece, Stand }
import ./rules/letter { Letter }
import ./rules/plan { Hole, Hook, Mount, Tie }
import ./helpers {
  add_bricks, aside_line, awards, build_first_night, choices, click_at, color, drag, link_address,
  make_site, open_game, outcome, point, tally, terms, use_foremans_plan, walk,
}
import ./rules/samples { fullest_delivery }
import ./rules/change { Change }

with test_tabs

const nothing = "Nothing is put aside."
const seesaw: List<Text> = ["Pivot at 2.0 m", "A at 0.0 m"]

test "a plan that's put aside comes back after another idea has failed, and earns the star" {
  set_time_limit(120s)
  tab = open_game()
  expect tab.is_disabled("Put aside") and tab.is_disabled("Bring back")
  expect aside_line(tab) == nothing
  build_first_night(tab, 3)
  tab.click("Put aside")
  expect choices(tab) == seesaw and tally(tab) == "Bricks: 3 in buckets, 11 in the pile"
  expect aside_line(tab) == "Put aside: a plan with 3 bricks."

  add_bricks(tab, 10)
  expect outcome(tab) == "1.64 m"
  tab.click("Bring back")
  expect tally(tab) == "Bricks: 3 in buckets, 11 in the pile"
  expect outcome(tab) == "He crossed in 11.2 s, and will never know." and awards(tab) == ["★"]
}

test "bringing back is one step for Undo, putting aside is none, and no step alters the copy" {
  set_time_limit(120s)
  tab = open_game()
  build_first_night(tab, 1)
  tab.click("Put aside")
  expect aside_line(tab) == "Put aside: a plan with 1 brick."
  tab.click("Undo")
  expect tally(tab) == "Bricks: 0 in buckets, 14 in the pile" and choices(tab) == seesaw
  expect aside_line(tab) == "Put aside: a plan with 1 brick."

  add_bricks(tab, 5)
  for (button, bricks) in [("Bring back", 1), ("Undo", 5), ("Redo", 1)] {
    tab.click(button)
    expect tally(tab) == "Bricks: {bricks} in buckets, {14 - bricks} in the pile"
    expect aside_line(tab) == "Put aside: a plan with 1 brick."
  }

  add_bricks(tab, 3)
  tab.click("Put aside")
  for _ in 0..2 {
    tab.click("Clear")
    expect tab.is_disabled("Put aside")
    tab.click("Bring back")
    expect tally(tab) == "Bricks: 4 in buckets, 10 in the pile"
  }
}

test "neither putting a plan aside nor bringing back the same plan loses what Redo has" {
  tab = open_game()
  build_first_night(tab, 2)
  for button in ["Undo", "Put aside", "Bring back", "Redo"] { tab.click(button) }
  expect tally(tab) == "Bricks: 2 in buckets, 12 in the pile"
}

test "every girder, rope and bucket comes back, after another night and a reload" {
  set_time_limit(120s)
  tab = open_game()
  tab.click("Night 8: The Long Way Round")
  tab.type("Where girder A hangs", "Pivot 1 at 2.0 m")
  tab.type("Where girder B hangs", "Hoist 2 at 2.0 m")
  tab.type("Where girder C hangs", "Pivot 3 at 0.0 m")
  tab.click("Add a rope")
  tab.type("End of rope 1", "C at 5.0 m")
  tab.type("Start of rope 1", "B at 1.0 m")
  for _ in 0..2 { tab.click("Add a bucket") }
  tab.type("Hole for bucket 2", "C at 4.5 m")
  add_bricks(tab, 3)
  add_bricks(tab, 2, bucket: 2)
  for button in ["Put aside", "Clear", "Night 2: Going Down"] { tab.click(button) }
  expect aside_line(tab) == nothing and tab.is_disabled("Bring back")

  tab.reload()
  tab.click("Night 8: The Long Way Round")
  expect choices(tab) == ["In the yard", "In the yard", "In the yard"]
  expect aside_line(tab) == "Put aside: a plan with 5 bricks."
  tab.click("Bring back")
  expect choices(tab) == [
    "Pivot 1 at 2.0 m", "Hoist 2 at 2.0 m", "Pivot 3 at 0.0 m", "B at 1.0 m", "C at 5.0 m",
    "A at 0.0 m", "C at 4.5 m",
  ]
  expect tab.texts(css("output")) == ["3 bricks, 35 kg in all", "2 bricks, 25 kg in all"]
  expect tally(tab) == "Bricks: 5 in buckets, 5 in the pile"
  expect outcome(tab) == "He crossed in 22.4 s, and will never know."
}

fn kind(tab: BrowserTab) -> Text { tab.texts(css(".parts li > span"))[1] }

test "a counterweight comes back where it hung, in place of the bucket that had all the bricks" {
  set_time_limit(120s)
  tab = open_game()
  tab.click("Night 2: Going Down")
  tab.type("Where girder A hangs", "Hoist at 2.5 m")
  click_at(tab, 14.3, -0.65)
  drag(tab, (11.75, 7.1), (14.0, 8.0))
  add_bricks(tab, 8)
  for button in ["Put aside", "Remove bucket 1", "Add a bucket"] { tab.click(button) }
  add_bricks(tab, 14)
  expect choices(tab) == ["Hoist at 2.5 m", "A at 0.0 m"] and kind(tab) == "Bucket"
  expect color(tab, 14.0, 9.0) != rope_color

  tab.click("Bring back")
  expect choices(tab) == ["Hoist at 2.5 m", "A at 4.5 m"] and kind(tab) == "Counterweight"
  expect color(tab, 14.0, 9.0) == rope_color
  expect tally(tab) == "Bricks: 8 in buckets, 6 in the pile"
  expect outcome(tab) == "He crossed in 10.8 s, and will never know."
}

test "a plan that's put aside in one tab can be brought back in another" {
  set_time_limit(120s)
  (first, second) = (open_game(), open_game())
  for tab in [first, second] { tab.click("Night 5: Upstairs") }
  first.type("Where girder A hangs", "Pivot 2 at 4.0 m")
  first.type("Where girder B hangs", "Pivot 1 at 3.0 m")
  for button in ["Put aside", "Clear"] { first.click(button) }
  wait(200ms)
  expect aside_line(second) == "Put aside: a plan with 0 bricks."
  expect choices(second) == ["In the yard", "In the yard"]

  second.click("Bring back")
  wait(200ms)
  for tab in [first, second] {
    expect choices(tab) == ["Pivot 2 at 4.0 m", "Pivot 1 at 3.0 m"]
  }

  expect outcome(second) == "He crossed in 13.8 s, and will never know."
}

test "tabs that put plans aside on different nights keep them all, even while one shows a walk" {
  set_time_limit(120s)
  (watcher, first, second) = (open_game(), open_game(), open_game())
  second.click("Night 2: Going Down")
  watcher.click("Let him walk")
  for tab in [first, second] { use_foremans_plan(tab) }
  for tab in [first, second] { tab.click("Put aside") }
  wait(200ms)
  watcher.click("Back to the plan")
  expect aside_line(watcher) == "Put aside: a plan with 3 bricks."
  watcher.click("Night 2: Going Down")
  expect aside_line(watcher) == "Put aside: a plan with 8 bricks."
}

test "your own site has neither button, and a received night's copy is apart from the first night's" {
  set_time_limit(120s)
  tab = open_game()
  make_site(tab, from: "Night 1: Tipping Point")
  for mode in ["Site", "Plan"] {
    tab.click(mode)
    expect not tab.is_visible("Put aside") and not tab.is_visible("Bring back")
  }

  build_first_night(tab, 3)
  walk(tab)
  tab.click("Share")
  link = link_address(tab)
  tab.visit(link)
  expect tab.is_visible("Put aside") and tab.is_visible("Bring back")
  build_first_night(tab, 4)
  for button in ["Put aside", "Clear", "Night 1: Tipping Point"] { tab.click(button) }
  build_first_night(tab, 5)
  tab.click("Put aside")

  tab.visit(link)
  expect choices(tab) == ["In the yard"]
  tab.click("Bring back")
  expect tally(tab) == "Bricks: 4 in buckets, 10 in the pile"
  tab.click("Night 1: Tipping Point")
  expect tally(tab) == "Bricks: 5 in buckets, 9 in the pile"
  expect aside_line(tab) == "Put aside: a plan with 5 bricks."
}

test "the foreman's plan is still borrowed when it's brought back, and earns no star" {
  set_time_limit(120s)
  tab = open_game()
  use_foremans_plan(tab)
  for button in ["Put aside", "Clear"] { tab.click(button) }
  build_first_night(tab, 3)
  tab.reload()
  tab.click("Bring back")
  expect terms(tab).starts_with("This plan is borrowed")
  walk(tab)
  expect awards(tab) == ["✓"]
  for button in ["Back to the plan", "Undo"] { tab.click(button) }
  expect terms(tab) == "A star allows 3 bricks."
}

test "your own plan is still yours when it replaces the foreman's" {
  set_time_limit(120s)
  tab = open_game()
  build_first_night(tab, 3)
  tab.click("Put aside")
  use_foremans_plan(tab)
  tab.click("Bring back")
  walk(tab)
  expect awards(tab) == ["★"]
}

test "a game that was already saved opens as it was, with nothing put aside" {
  tab = open_game()
  changes = `[{"hang":[0,{"hanger":0,"notch":4}]},{"add_bucket":{"hole":{"girder":0,"notch":0}}},{"fill":[0,3]}]`
  rest = `"borrowed":["tipping-point"],"fewest_bricks":{"going-down":8},"borrowed_wins":[]}`
  saved = `{"open":"tipping-point","plans":{"tipping-point":` + changes + `},` + rest
  tab.store(:local, "progress", saved)
  tab.reload()
  expect choices(tab) == seesaw and tally(tab) == "Bricks: 3 in buckets, 11 in the pile"
  expect awards(tab) == ["★"] and terms(tab).starts_with("This plan is borrowed")
  expect aside_line(tab) == nothing and tab.is_disabled("Bring back")
  tab.click("Put aside")
  expect tab.stored(:local, "progress") == saved
}

test "a part in the hand is copied where it hangs, and is put down when a plan comes back" {
  tab = open_game()
  build_first_night(tab, 3)
  click_at(tab, 6.25, 5.8)
  point(tab, 10.25, 5.8)
  tab.press_in("Put aside", "enter")
  tab.press_in("Bring back", "enter")
  click_at(tab, 9.25, 5.5)
  expect choices(tab) == seesaw
}

test "both buttons work by keyboard, and by a finger on a phone" {
  set_time_limit(120s)
  tab = open_game()
  build_first_night(tab, 1)
  tab.focus("Let him walk")
  for key in ["tab", "enter", "ctrl+z", "tab", "space"] { tab.press(key) }
  expect aside_line(tab) == "Put aside: a plan with 1 brick."
  expect tally(tab) == "Bricks: 1 in buckets, 13 in the pile" and tab.is_focused("Bring back")

  tab.resize(390, 800)
  for button in ["Add a brick to bucket 1", "Put aside", "Clear", "Bring back"] { tab.tap(button) }
  expect tally(tab) == "Bricks: 2 in buckets, 12 in the pile"
  expect not tab.overflows_horizontally(css("html"))
}

test "the largest plan that a received night allows comes back whole" {
  set_time_limit(120s)
  tab = open_game(address: "/#{fullest_night().fragment()}")
  use_foremans_plan(tab)
  (parts, bricks) = (choices(tab), tab.texts(css("output")))
  expect parts.size == 14 and tally(tab) == "Bricks: 20 in buckets, 0 in the pile"
  for button in ["Put aside", "Clear"] { tab.click(button) }
  tab.reload()
  expect aside_line(tab) == "Put aside: a plan with 20 bricks."
  tab.click("Bring back")
  expect choices(tab) == parts and tab.texts(css("output")) == bricks
}

// He walks along one floor, under four girders that have the whole delivery on them.
fn fullest_night() -> Letter {
  var pieces: List<Piece> = [:floor(0, 2000, 200)], changes = List<Change>()
  for girder in 0..4 {
    pieces.push(:pivot(500 + 1000 * (girder % 2), 600 + 200 * (girder / 2)))
    changes.push(:hang(girder, Mount { hanger: girder, notch: 8 }))
    changes.push(:add_bucket(Hook { hole: Hole { girder, notch: 8 } }))
    changes.push(:fill(girder, 2 + 2 * girder))
  }

  for girder in 1..4 {
    changes.push(:add_tie(Tie {
      from: Hole { girder: 0, notch: girder },
      to: Hole { girder, notch: 0 },
    }))
  }

  blueprint = Blueprint {
    pieces,
    door: Stand { floor: 0, x: 100 },
    bed: Stand { floor: 0, x: 300 },
    delivery: fullest_delivery,
  }

  Letter { title: "Everything", blueprint, plan: changes }
}

import test_tabs { BrowserTab, css, wait }
import ./helpers {
  advice, awards, build_first_night, choices, listed, make_site, open_game, open_listed, tally,
  title, use_foremans_plan, walk,
}

with test_tabs

fn ask_to_delete(tab: BrowserTab, name: Str, answer: Str) {
  tab.click("Sites")
  tab.click("Delete {name}")
  tab.click(answer)
  tab.click("Close")
}

test "a new site has nothing delivered, and he falls at 3.3 s with a gap of 8 m" {
  tab = open_game()
  expect listed(tab).is_empty()
  make_site(tab)
  expect title(tab) == "My site" and listed(tab) == ["Site 1: My site"]
  walk(tab)
  expect tab.texts(css(".verdict dd"))[0] == "8.00 m"
  expect tab.has_text(css(".verdict p"), "At 3.3 s he walked off a floor.")
}

test "a copy starts with an empty plan, earns nothing, and leaves its night as it was" {
  tab = open_game()
  use_foremans_plan(tab)
  make_site(tab, from: "Night 1: Tipping Point")
  tab.click("Plan")
  expect choices(tab) == ["In the yard"] and tab.count(css("summary")) == 0
  build_first_night(tab, 4)
  walk(tab)
  expect advice(tab) == "Safe in bed" and awards(tab).is_empty()
  expect tab.texts(css(".verdict p"))[1..]
    == ["You used 4 bricks. Your own sites earn no ticks or stars."]

  tab.reload()
  expect tally(tab) == "Bricks: 4 in buckets, 10 in the pile"
  tab.click("Night 1: Tipping Point")
  expect tally(tab) == "Bricks: 3 in buckets, 11 in the pile"
}

test "every tab has the same sites, and one is deleted only after a confirmation" {
  set_time_limit(120s)
  (first, second) = (open_game(), open_game())
  make_site(first, from: "Night 1: Tipping Point")
  make_site(second)
  expect listed(first) == ["Site 1: Tipping Point", "Site 2: My site"]
  open_listed(second, "Site 1: Tipping Point")
  for tab in [first, second] { tab.click("Plan") }
  build_first_night(first, 2)
  wait(200ms)
  expect tally(second) == "Bricks: 2 in buckets, 12 in the pile"

  ask_to_delete(first, "Site 1: Tipping Point", "Cancel")
  expect listed(second).size == 2
  second.click("Add a brick to bucket 1")
  second.click("Let him walk")
  ask_to_delete(first, "Site 1: Tipping Point", "Delete")
  expect first.texts(css("hgroup p")) == ["Night 1"]

  // The other tab finishes its walk, and his win doesn't bring the site back.
  second.click("Skip to the end")
  expect advice(second) == "Safe in bed"
  second.click("Back to the plan")
  expect second.texts(css("hgroup p")) == ["Night 1"] and choices(second) == ["In the yard"]
  expect listed(second) == ["Site 2: My site"] and awards(second).is_empty()
}

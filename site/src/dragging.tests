import test_tabs { css, wait }
import ./helpers {
  advice, build_first_night, choices, click_at, color, drag, floor_color, girder_a, make_site,
  open_game, pixel, point, start_drag, swipe, tally,
}

with test_tabs

test "a floor is stretched and moved by the pointer, and shows where it would go on the way" {
  tab = open_game()
  make_site(tab)
  start_drag(tab, (14.1, 4.85), (6.05, 4.85))
  expect advice(tab) == "Floors can't overlap each other." and color(tab, 10.5, 4.85) != floor_color
  point(tab, 6.8, 4.85)
  expect color(tab, 10.5, 4.85) == floor_color and tab.is_disabled("Undo")
  tab.pointer_up()
  expect tab.texts(css(".piece option:checked")) == ["Floor 2"] and tab.value("Left end") == "6.7"

  drag(tab, (10.0, 4.85), (10.0, 7.9))
  expect advice(tab).starts_with("Pieces go at heights from 2 to 8 m")
    and tab.value("Height") == "5"
  drag(tab, (10.0, 4.85), (10.2, 5.85))
  expect tab.value("Height") == "6" and color(tab, 10.5, 5.85) == floor_color
  tab.press("ctrl+z")
  expect tab.value("Height") == "5" and tab.value("Left end") == "6.7"
}

test "a click only chooses a piece, and the yard takes one away" {
  tab = open_game()
  make_site(tab, from: "Night 1: Tipping Point")
  click_at(tab, 8.25, 6.2)
  expect tab.texts(css(".piece option:checked")) == ["Pivot"] and tab.is_disabled("Undo")
  drag(tab, (8.25, 6.2), (8.25, -0.8))
  expect tab.texts(css(".piece option")) == ["Floor 1", "Floor 2", "Prop 1", "Door", "Bed"]
}

test "a finger moves a pivot, and its girder goes with it" {
  tab = open_game()
  make_site(tab, from: "Night 1: Tipping Point")
  tab.click("Plan")
  build_first_night(tab, 3)
  tab.click("Site")
  swipe(tab, pixel(tab, 8.25, 6.2), pixel(tab, 9.25, 7.2))
  expect tab.value("Across") == "9.25" and color(tab, 13.0, 7.4) == girder_a
  tab.click("Plan")
  expect choices(tab) == ["Pivot at 2.0 m", "A at 0.0 m"]
  expect tally(tab) == "Bricks: 3 in buckets, 11 in the pile"
}

test "a drag comes to nothing if he's sent walking in the middle of it" {
  tab = open_game()
  make_site(tab)
  start_drag(tab, (15.0, 4.85), (15.0, 6.85))
  tab.press_in("Let him walk", "enter")
  tab.pointer_up()
  tab.click("Back to the plan")
  click_at(tab, 10.0, 9.0)
  expect tab.value("Height") == "5" and color(tab, 15.0, 4.85) == floor_color
}

test "a drag comes to nothing after Escape, or once another tab has changed the site" {
  set_time_limit(120s)
  tab = open_game()
  make_site(tab, from: "Night 1: Tipping Point")
  other = open_game()
  other.click("Site")
  start_drag(tab, (8.25, 6.2), (12.0, 7.2))
  if each(false, true) {
    tab.press("escape")
  } else {
    other.type("Piece", "Prop 1")
    other.click("Remove this piece")
    wait(200ms)
  }

  tab.pointer_up()
  tab.type("Piece", "Pivot")
  expect tab.value("Across") == "8.25"
}

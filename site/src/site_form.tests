import test_tabs { BrowserTab, css }
import ./helpers {
  add_bricks, advice, choices, color, enter, listed, make_site, open_game, outcome, set_piece,
  tally, title, verdict, walk,
}

with test_tabs

test "a floor that's stretched to 6.75 m leaves a gap of 0.75 m, and at 6.70 m he crosses" {
  tab = open_game()
  make_site(tab)
  set_piece(tab, "Floor 2", "Left end", "6.75")
  expect outcome(tab) == "0.75 m"
  enter(tab, "Left end", "6.71")
  expect tab.value("Left end") == "6.7"
  expect outcome(tab) == "He crossed in 12.5 s, and will never know."
}

test "a change that breaks a limit is refused with its reason, and changes nothing" {
  set_time_limit(120s)
  tab = open_game()
  make_site(tab)
  saved = tab.stored(:local, "shelf")
  on_floor = "The bed has to stand on a floor, at least 1 m from its ends."
  for (field, text, reason) in [
    ("Left end", "5.95", "Floors can't overlap each other."),
    ("Left end", "16.05", on_floor),
    ("Height", "8.05", "Pieces go at heights from 2 to 8 m, though a wall's top may reach 9."),
    ("Across", "1e300", "Pieces have to stay within the site's width, from 0 to 20 m."),
    ("Bricks", "21", "A delivery has 0 to 20 bricks."),
    ("Title", "a".repeat(41)[..], "A title has 1 to 40 characters."),
  ] {
    tab.type("Piece", "Floor 2")
    before = tab.value(field)
    enter(tab, field, text)
    expect advice(tab) == reason and tab.value(field) == before
  }

  tab.click("Remove this piece")
  expect advice(tab) == on_floor
  expect tab.stored(:local, "shelf") == saved and tab.is_disabled("Undo")

  for text in ["6", "16"] {
    enter(tab, "Left end", text)
    expect tab.value("Left end") == text and tab.count(css(".refused")) == 0
  }

  for kind in ["pivot", "hoist", "hoist", "pivot"] { tab.click("Add a {kind}") }
  expect tab.texts(css(".piece option:checked")) == ["Pivot 4"]
  for kind in ["pivot", "hoist"] {
    tab.click("Add a {kind}")
    expect advice(tab) == "A site has at most 4 pivots and hoists together."
  }
}

test "the fullest delivery is all in the yard, with a color for each girder" {
  set_time_limit(120s)
  tab = open_game()
  make_site(tab)
  tab.click("Add a pivot")
  for letter in ["A", "B", "C", "D"] {
    tab.click("Add a girder")
    enter(tab, "Length of girder {letter}", "8")
  }

  for (field, count) in [("Buckets", "4"), ("Ropes", "3"), ("Bricks", "20")] {
    enter(tab, field, count)
  }

  tab.click("Plan")
  expect [-0.26, -0.62, -0.98, -1.34].map(y => color(tab, 8.95, y))
    == ["#ff8a4c", "#62c0ff", "#d59bff", "#a8e05f"]
  expect [10.1, 10.9, 11.7, 12.5].all(x => color(tab, x, -0.8) == "#c3c9e6")
  expect [13.5, 14.3, 15.1].all(x => color(tab, x - 0.235, -0.65) == "#ecd9a8")
  expect color(tab, 17.81, -0.19) == "#cf5f45"
}

test "the bed can move to another floor, and the title shows in the list" {
  tab = open_game()
  make_site(tab)
  enter(tab, "Title", "  Short walk ")
  tab.type("Piece", "Bed")
  tab.type("Stands on", "Floor 1")
  expect tab.value("Across") == "5"
  enter(tab, "Across", "3.95")
  expect advice(tab) == "On one floor, the door and the bed have to be at least 2 m apart."
  expect outcome(tab) == "He crossed in 2.5 s, and will never know."
  expect title(tab) == "Short walk" and listed(tab) == ["Site 1: Short walk"]
}

test "removing a pivot sends its girder and bucket to the yard, and leaves the rest" {
  set_time_limit(120s)
  tab = open_game()
  make_site(tab, from: "Night 8: The Long Way Round")
  tab.click("Plan")
  for (girder, mount) in [
    ("A", "Pivot 1 at 2.0 m"), ("B", "Hoist 2 at 2.0 m"), ("C", "Pivot 3 at 0.0 m"),
  ] {
    tab.type("Where girder {girder} hangs", mount)
  }

  tab.click("Add a rope")
  tab.type("End of rope 1", "C at 5.0 m")
  tab.type("Start of rope 1", "B at 1.0 m")
  for (bucket, hole, bricks) in [(1, "A at 0.0 m", 3), (2, "C at 4.5 m", 2)] {
    tab.click("Add a bucket")
    tab.type("Hole for bucket {bucket}", hole)
    add_bricks(tab, bricks, bucket: bucket)
  }

  expect outcome(tab) == "He crossed in 22.4 s, and will never know."
  tab.click("Site")
  tab.type("Piece", "Pivot 1")
  tab.click("Remove this piece")
  tab.click("Plan")
  expect choices(tab) == [
    "In the yard", "Hoist 1 at 2.0 m", "Pivot 2 at 0.0 m", "B at 1.0 m", "C at 5.0 m", "C at 4.5 m",
  ]
  expect tally(tab) == "Bricks: 2 in buckets, 8 in the pile"
  expect color(tab, 15.75, 4.0) == "#62c0ff" and color(tab, 10.0, 3.3) == "#d59bff"
}

test "with the door on the last floor, nothing is ahead of him, and the verdict has no figures" {
  tab = open_game()
  make_site(tab)
  for (fixture, floor) in [("Bed", "Floor 1"), ("Door", "Floor 2")] {
    tab.type("Piece", fixture)
    tab.type("Stands on", floor)
  }

  expect tab.value("Across") == "17"
  walk(tab)
  expect verdict(tab) == [
    "Into the net",
    "At 2.5 s he walked off a floor. There was nothing ahead of him to stand on.",
  ]
}

test "a hoist starts within its travel and takes that along, and its girder can't be withdrawn" {
  tab = open_game()
  make_site(tab)
  tab.click("Add a hoist")
  for (field, text) in [("Lowest", "3"), ("Highest", "7"), ("Start", "7.05")] {
    enter(tab, field, text)
  }

  expect advice(tab) == "A hoist has to start within its travel."
  enter(tab, "Height", "6")
  expect ["Lowest", "Start", "Highest"].map(field => tab.value(field)) == ["4", "6", "8"]

  for button in ["Add a girder", "Plan"] { tab.click(button) }
  tab.type("Where girder A hangs", "Hoist at 2.5 m")
  for button in ["Site", "Remove girder A"] { tab.click(button) }
  expect advice(tab) == "The plan is using that girder. Take it down first."
  expect tab.value("Length of girder A") == "5"
}

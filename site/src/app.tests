import test_tabs { css, open_tab }
import ./helpers {
  add_bricks, awards, build_first_night, canvas, choices, enter, make_site, open_game, title,
  use_foremans_plan, verdict, walk,
}

with test_tabs

test "README.md's first game goes as it's told" {
  set_time_limit(120s)
  tab = open_game()
  expect choices(tab) == ["In the yard"]
  build_first_night(tab, 13)
  expect choices(tab) == ["Pivot at 2.0 m", "A at 0.0 m"]
  walk(tab)
  expect verdict(tab)[..3] == ["Into the net", "1.64 m", "0.70 m"] and awards(tab).is_empty()

  tab.click("Back to the plan")
  add_bricks(tab, -10)
  walk(tab)
  expect verdict(tab)[1] == "He crossed in 11.2 s, and will never know." and awards(tab) == ["★"]
  tab.click("Next night")
  expect tab.is_visible("Ask the foreman") and title(tab) == "Going Down"
}

test "each night has its own title and site" {
  tab = open_tab("/")
  expect tab.texts(css("h2")) == ["Tipping Point"]
  tab.click("Night 3: About Face")
  expect tab.texts(css("h2")) == ["About Face"]
}

test "turning the sound off is remembered" {
  tab = open_tab("/")
  tab.click("Turn sound off")
  tab.reload()
  expect tab.is_visible("Turn sound on")
}

test "every screen fits a phone" {
  tab = open_game()
  tab.resize(340, 700)
  tab.click("Night 8: The Long Way Round")
  use_foremans_plan(tab)
  for button in ["Let him walk", "Skip to the end", "Slow replay", "Back to the plan"] {
    tab.click(button)
    expect not tab.overflows_horizontally(css("html"))
  }
}

test "nothing that's clicked at random breaks the page" {
  set_time_limit(120s)
  tab = open_game()
  tab.set_frame_rate(2)
  tab.run_random_steps(80)
  expect tab.is_visible(canvas)
}

test "a site that's being made fits a phone, and a refusal shows beside its fields" {
  tab = open_game()
  tab.resize(340, 700)
  make_site(tab, from: "Night 8: The Long Way Round")
  enter(tab, "Title", "W".repeat(40))
  tab.type("Piece", "Hoist 2")
  enter(tab, "Bricks", "21")
  expect tab.texts(css(".refused-here")) == ["A delivery has 0 to 20 bricks."]
  expect 0.0 < tab.bounding_box(css(".refused-here")).y < 50.0
  for button in ["Zoom in", "Plan", "Let him walk", "Sites"] {
    expect not tab.overflows_horizontally(css("html"))
    tab.click(button)
  }

  expect not tab.overflows_horizontally(css("dialog"))
}

test "nothing that's clicked at random breaks a site that's being made" {
  set_time_limit(120s)
  tab = open_game()
  tab.set_frame_rate(2)
  for _ in 0..4 {
    tab.reload()
    make_site(tab, from: "Night 9: Overtime")
    tab.run_random_steps(20)
  }

  expect tab.is_visible(canvas)
}

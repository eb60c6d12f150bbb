import test_tabs
import ./helpers { click_at, color, drag, girder_a, open_game, point }

with test_tabs

test "a girder that's dragged to the pivot leaves the yard and hangs there" {
  tab = open_game()
  expect color(tab, 4.45, -0.8) == girder_a and color(tab, 12.0, 6.4) != girder_a
  drag(tab, (4.2, -0.8), (9.0, 6.2))
  expect color(tab, 4.45, -0.8) != girder_a
  expect color(tab, 6.5, 6.4) == girder_a and color(tab, 12.0, 6.4) == girder_a
}

test "one click picks a girder up, and another puts it down" {
  tab = open_game()
  click_at(tab, 4.2, -0.8)
  click_at(tab, 9.0, 6.2)
  point(tab, 15.0, 9.0)
  expect color(tab, 12.0, 6.4) == girder_a
}

test "a girder that's dropped in the sky goes back, and one that's dropped in the yard comes down" {
  tab = open_game()
  drag(tab, (4.2, -0.8), (9.0, 6.2))
  drag(tab, (10.0, 6.4), (16.0, 9.0))
  expect color(tab, 12.0, 6.4) == girder_a
  drag(tab, (10.0, 6.4), (10.0, -0.8))
  expect color(tab, 12.0, 6.4) != girder_a and color(tab, 4.45, -0.8) == girder_a
}

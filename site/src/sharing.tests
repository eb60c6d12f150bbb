import test_tabs { BrowserTab, css, role, wait }
import ./helpers {
  add_bricks, advice, awards, build_first_night, choices, color, enter, floor_color, link_address,
  listed, make_site, open_game, outcome, set_piece, tally, terms, title, use_foremans_plan, walk,
}
import ./rules/samples { letter_of_night, letter_with_bricks }

with test_tabs

const no_link = "There's no link until you've got him to bed on this site as it stands."

fn sharing_words(tab: BrowserTab) -> Text { tab.texts(css(".share p")).join("") }

// Presses Share, and returns the address in the link that it shows and copies, if there's one.
fn shared(tab: BrowserTab) -> Text? {
  tab.set_clipboard("")
  tab.click("Share")
  if not tab.is_visible("Link") {
    expect sharing_words(tab) == no_link and tab.copied() == ""
    return none
  }

  link = tab.value("Link")
  expect tab.copied() == link and link.starts_with("http")
  link_address(tab)
}

fn link_of(tab: BrowserTab) -> Text { shared(tab) else panic("there's no link") }

fn copy_first_night(bricks: Int) -> BrowserTab {
  tab = open_game()
  make_site(tab, from: "Night 1: Tipping Point")
  tab.click("Plan")
  build_first_night(tab, bricks)
  tab
}

const crossed = "He crossed in 11.2 s, and will never know."

test "a new site has no link until he crosses it, and then a star allows no bricks" {
  set_time_limit(120s)
  maker = open_game()
  make_site(maker)
  expect outcome(maker) == "8.00 m" and shared(maker) is none
  set_piece(maker, "Floor 2", "Left end", "6.7")
  expect shared(maker) is none
  walk(maker)
  friend = open_game(address: link_of(maker), browser: "friend")
  expect title(friend) == "My site" and terms(friend) == "A star allows 0 bricks."
  walk(friend)
  expect listed(friend) == ["Received 1: My site ★"]
}

test "a friend gets the best win as the foreman's plan, and a changed site as another night" {
  set_time_limit(240s)
  maker = copy_first_night(5)
  for (more, expected) in [(0, crossed), (-2, crossed), (1, crossed), (9, "1.64 m")] {
    add_bricks(maker, more)
    expect outcome(maker) == expected
  }

  maker.reload()
  first = link_of(maker)

  friend = open_game(address: first, browser: "friend")
  expect choices(friend) == ["In the yard"] and terms(friend) == "A star allows 3 bricks."
  expect tally(friend) == "Bricks: 0 in buckets, 14 in the pile"
  expect friend.count(role(:tab)) == 0 and maker.count(role(:tab)) == 2
  use_foremans_plan(friend)
  expect tally(friend) == "Bricks: 3 in buckets, 11 in the pile"
    and friend.count(css("details p")) == 0
  expect outcome(friend) == crossed and listed(friend) == ["Received 1: Tipping Point ✓"]
  friend.click("Clear")
  build_first_night(friend, 3)
  expect outcome(friend) == crossed and listed(friend) == ["Received 1: Tipping Point ★"]
  friend.click("Night 1: Tipping Point")
  friend.reload()
  expect choices(friend) == ["In the yard"] and awards(friend).is_empty()

  maker.click("Site")
  enter(maker, "Title", "Another")
  expect link_of(maker) != first
  enter(maker, "Title", "Tipping Point")
  expect link_of(maker) == first
  set_piece(maker, "Floor 2", "Height", "5.5")
  expect color(maker, 16.5, 5.9) == "#4aa897" and shared(maker) is none
  maker.click("Plan")
  add_bricks(maker, -12)
  expect outcome(maker) == crossed

  friend.visit(link_of(maker))
  expect title(friend) == "Tipping Point" and terms(friend) == "A star allows 1 brick."
  expect choices(friend) == ["In the yard"] and color(friend, 14.0, 5.35) == floor_color
  friend.visit(first)
  expect tally(friend) == "Bricks: 3 in buckets, 11 in the pile"
    and color(friend, 14.0, 4.55) == floor_color
  expect listed(friend) == ["Received 1: Tipping Point ★", "Received 2: Tipping Point"]
}

test "what the plan uses can't be withdrawn, and one Undo brings back a pivot, its plan and the link" {
  set_time_limit(120s)
  tab = copy_first_night(3)
  expect outcome(tab) == crossed
  link = link_of(tab)
  tab.click("Site")
  enter(tab, "Bricks", "2")
  expect advice(tab).starts_with("The plan is using more bricks than that.")
  enter(tab, "Buckets", "0")
  expect advice(tab).starts_with("The plan is using more buckets than that.")
    and shared(tab) == link

  set_piece(tab, "Pivot", "Across", "8")
  expect not tab.is_visible("Link") and shared(tab) is none
  tab.click("Plan")
  expect choices(tab) == ["In the yard"] and tally(tab) == "Bricks: 0 in buckets, 14 in the pile"
  tab.click("Undo")
  expect choices(tab) == ["Pivot at 2.0 m", "A at 0.0 m"]
  expect tally(tab) == "Bricks: 3 in buckets, 11 in the pile" and shared(tab) == link

  // Undoing the plan's own steps doesn't undo the win, and Redo calls for a new one again.
  for _ in 0..2 { tab.click("Undo") }
  expect tally(tab) == "Bricks: 1 in buckets, 13 in the pile" and shared(tab) == link
  for _ in 0..3 { tab.click("Redo") }
  tab.reload()
  expect shared(tab) is none
}

test "a win counts in every tab, but only for the site that he walked on" {
  set_time_limit(120s)
  watcher = copy_first_night(4)
  busy = open_game()
  watcher.click("Let him walk")
  busy.click("Take a brick from bucket 1")
  watcher.click("Skip to the end")
  wait(200ms)
  expect sharing_words(busy) == "It's ready to send. In its link, a star allows 4 bricks."
  watcher.click("Back to the plan")
  expect tally(watcher) == "Bricks: 3 in buckets, 11 in the pile"

  watcher.click("Let him walk")
  busy.click("Site")
  set_piece(busy, "Floor 2", "Height", "8")
  watcher.click("Skip to the end")
  expect advice(watcher) == "Safe in bed"
  watcher.click("Back to the plan")
  expect shared(watcher) is none and shared(busy) is none
}

test "a bad link is refused with a sentence, saves nothing, and leaves a page that can be played" {
  set_time_limit(120s)
  tab = open_game(address: "/#{letter_of_night(1).fragment()}")
  build_first_night(tab, 2)
  saved = ["shelf", "progress"].map(key => tab.stored(:local, key))
  whole = letter_of_night(1).fragment()
  for (fragment, sentence) in [
    ("{whole[..whole.size / 2]}", "This link can't be read. Some of it may have been cut off."),
    (
      letter_with_bricks(in_bucket: 13).fragment(),
      "This link's plan doesn't get him to bed, so there may be no way to win.",
    ),
    (
      letter_with_bricks(delivered: 21).fragment(),
      "This link's site breaks a limit. A delivery has 0 to 20 bricks.",
    ),
    (
      letter_with_bricks(delivered: 2).fragment(),
      "This link's plan can't be built on its site. There are no bricks left in the pile.",
    ),
  ] {
    other = open_game(address: "/#{fragment}")
    expect other.texts(css(".complaint [role=alert]")) == [sentence]
    expect ["shelf", "progress"].map(key => other.stored(:local, key)) == saved
    expect listed(other) == ["Received 1: Sent"]
    other.close()
  }

  tab.visit("/#night=")
  add_bricks(tab, 1)
  expect outcome(tab) == crossed and tab.count(css(".complaint")) == 1
  tab.click("Dismiss")
  expect tab.count(css(".complaint")) == 0
}

test "a received night is the same under a new title, and can be copied without being altered" {
  set_time_limit(120s)
  tab = open_game(address: "/#{letter_of_night(1).fragment()}")
  use_foremans_plan(tab)
  make_site(tab, from: "Received 1: Sent")
  enter(tab, "Bricks", "1")
  expect shared(tab) is none

  tab.visit("/#{Letter { ..letter_of_night(1), title: "Renamed" }.fragment()}")
  expect title(tab) == "Sent" and tally(tab) == "Bricks: 3 in buckets, 11 in the pile"
  expect terms(tab).starts_with("This plan is borrowed")
  expect listed(tab) == ["Site 1: Sent", "Received 1: Sent"]
  tab.reload()
  walk(tab)
  expect tab.texts(css("hgroup p")) == ["Received night"] and tab.count(css(".verdict button")) == 0
}

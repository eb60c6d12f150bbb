import test_tabs { BrowserTab, css, wait }
import ./helpers { advice, make_site, open_game, open_on_phone, tally, title }

with test_tabs

const bad_bricks = "A delivery has 0 to 20 bricks."
const bad_title = "A title has 1 to 40 characters."

// A desktop has a mouse, and a phone has only fingers.
table Device     | width: Int | height: Int {
  desktop        | 1280       | 800
  phone          | 390        | 800
  sideways_phone | 932        | 430
}

data Player { tab: BrowserTab, device: Device }

fn at_new_site(device: Device) -> Player {
  tab = if device == :desktop { open_game() } else { open_on_phone(device.width, device.height) }
  make_site(tab)
  wait(600ms)
  Player { tab, device }
}

fn Player.press(self, target: Str) {
  if @device == :desktop { @tab.click(target) } else { @tab.tap(target) }
}

// Whether a refusal with these words is where it can be read, without scrolling.
fn Player.can_read(self, reason: Str) -> Bool {
  saying = css(".refused, .refused-here", showing: reason)
  @tab.is_visible(saying)
    and @tab.bounding_boxes(saying)
      .any(it => it.y >= 0.0 and it.y + it.height <= F64(@device.height))
}

fn Player.pieces(self) -> List<Text> { @tab.texts(css(".piece > select option")) }

test "the reason for refusing what was typed outlasts the click that follows, and only that" {
  set_time_limit(120s)
  player = at_new_site(each(Device.desktop, Device.phone))
  tab = player.tab
  tab.type("Bricks", "25")
  player.press("Plan")
  expect tally(tab) == "Bricks: 0 in buckets, 0 in the pile"
  wait(10s)
  expect player.can_read(bad_bricks)
  player.press("Site")
  expect not tab.has_text(css("body"), bad_bricks)

  tab.type("Title", "a".repeat(42))
  player.press("Add a pivot")
  expect player.pieces() == ["Floor 1", "Floor 2", "Pivot", "Door", "Bed"]
  expect title(tab) == "My site" and player.can_read(bad_title)
}

test "the reason shows while he walks on the site as it was" {
  set_time_limit(120s)
  player = at_new_site(each(Device.desktop, Device.phone))
  tab = player.tab
  tab.type("Piece", "Floor 2")
  tab.type("Left end", "5.95")
  player.press("Let him walk")
  wait(2s)
  expect advice(tab) == "Shh. He's walking." and player.can_read("Floors can't overlap each other.")
  wait(14s)
  expect tab.texts(css(".clock, .verdict dd")) == ["3.3 s", "8.00 m", "0.70 m"]
  expect player.can_read("Floors can't overlap each other.")
}

import test_tabs { BrowserTab, css, wait }
import ./helpers {
  advice, bad_bricks, canvas, drag, enter, link_address, listed, make_site, open_game, open_listed,
  open_on_phone, pixel, point, press_pixel, tally, title, walk,
}

with test_tabs

const bad_title = "A title has 1 to 40 characters."

// A desktop has a mouse, and a phone has only fingers.
table Device     | width: Int | height: Int {
  desktop        | 1280       | 800
  phone          | 390        | 800
  sideways_phone | 932        | 430
}

data Player { tab: BrowserTab, device: Device }

fn at_new_site(device: Device) -> Player {
  tab = if device == :desktop { open_game() } else { open_on_phone(device.width, device.height) }
  make_site(tab)
  wait(600ms)
  Player { tab, device }
}

fn Player.has_fingers(self) -> Bool { @device != :desktop }

fn Player.press(self, target: Str) {
  if @has_fingers() { @tab.tap(target) } else { @tab.click(target) }
}

fn Player.press_site(self, x: F64, y: F64) {
  press_pixel(@tab, pixel(@tab, x, y), by_touch: @has_fingers())
}

// Whether a refusal with these words is where it can be read, without scrolling.
fn Player.can_read(self, reason: Str) -> Bool {
  saying = css(".refused, .refused-here", showing: reason)
  @tab.is_visible(saying)
    and @tab.bounding_boxes(saying)
      .any(it => it.y >= 0.0 and it.y + it.height <= F64(@device.height))
}

fn Player.pieces(self) -> List<Text> { @tab.texts(css(".piece > select option")) }

test "the reason for refusing what was typed outlasts the click that follows, and only that" {
  set_time_limit(120s)
  player = at_new_site(each(Device.desktop, Device.phone))
  tab = player.tab
  tab.type("Bricks", "25")
  player.press("Plan")
  expect tally(tab) == "Bricks: 0 in buckets, 0 in the pile"
  wait(10s)
  expect player.can_read(bad_bricks)
  player.press("Site")
  expect not tab.has_text(css("body"), bad_bricks)

  tab.type("Title", "a".repeat(42))
  player.press("Add a pivot")
  expect player.pieces() == ["Floor 1", "Floor 2", "Pivot", "Door", "Bed"]
  expect title(tab) == "My site" and player.can_read(bad_title)
}

test "the reason shows while he walks on the site as it was" {
  set_time_limit(120s)
  player = at_new_site(each(Device.desktop, Device.phone))
  tab = player.tab
  tab.type("Piece", "Floor 2")
  tab.type("Left end", "5.95")
  player.press("Let him walk")
  wait(2s)
  expect advice(tab) == "Shh. He's walking." and player.can_read("Floors can't overlap each other.")
  wait(14s)
  expect tab.texts(css(".clock, .verdict dd")) == ["3.3 s", "8.00 m", "0.70 m"]
  expect player.can_read("Floors can't overlap each other.")
}

// Something of each kind that can be clicked beside the fields.
type Click =
  | plan
  | add_pivot
  | remove_piece
  | remove_girder
  | share
  | field
  | label
  | piece
  | walk
  | undo
  | zoom
  | night
  | dialog

// The site has been won, and has a girder of 5 m in its yard. Floor 2 is chosen.
fn at_won_site(device: Device) -> Player {
  player = at_new_site(device)
  tab = player.tab
  tab.type("Piece", "Floor 2")
  enter(tab, "Left end", "6")
  for button in ["Add a girder", "Add a prop"] { tab.click(button) }
  walk(tab)
  tab.click("Back to the plan")
  wait(600ms)
  player
}

// Clicks it once, and expects that to have done its work.
fn Player.expect_works(self, click: Click) {
  tab = @tab
  match click {
    :plan => {
      @press("Plan")
      expect tab.is_visible("Where girder A hangs")
    }
    :add_pivot => {
      @press("Add a pivot")
      expect @pieces() == ["Floor 1", "Floor 2", "Prop 1", "Pivot", "Door", "Bed"]
      expect tab.texts(css(".piece option:checked")) == ["Pivot"]
    }
    :remove_piece => {
      @press("Remove this piece")
      expect @pieces() == ["Floor 1", "Floor 2", "Door", "Bed"]
    }
    :remove_girder => {
      @press("Remove girder A")
      expect not tab.is_visible("Length of girder A")
    }
    :share => {
      @press("Share")
      expect tab.is_visible("Link") or tab.is_visible(css(".wanting"))
    }
    :field => {
      @press("Ropes")
      expect tab.is_focused("Ropes")
    }
    :label => {
      press_pixel(tab, (10.0, 5.0), by_touch: @has_fingers(), target: css("label", text: "Buckets"))
      expect tab.is_focused("Buckets")
    }
    :piece => {
      @press_site(4.5, 4.85)
      expect tab.texts(css(".piece option:checked")) == ["Floor 1"]
    }
    :walk => {
      @press("Let him walk")
      expect advice(tab) == "Shh. He's walking."
    }
    :undo => {
      @press("Undo")
      expect tab.is_enabled("Redo")
    }
    :zoom => {
      @press("Zoom in")
      expect tab.is_enabled("Zoom out")
    }
    :night => {
      @press("Night 2: Going Down")
      expect title(tab) == "Going Down"
    }
    :dialog => {
      @press("Sites")
      expect tab.is_visible("Your sites")
    }
  }
}

const bad_entries: List<(Text, Text, Text)> = [
  ("Across", "25", "Pieces have to stay within the site's width, from 0 to 20 m."),
  ("Title", " ", bad_title),
  ("Bricks", "", "Bricks has to be a whole number."),
  ("Length of girder A", "9", "A girder is 2 to 8 whole meters long."),
  ("Height", "", "Height has to be a number."),
  ("Bricks", "1e30", bad_bricks),
  ("Length of girder A", "2.5", "Length of girder A has to be a whole number."),
  ("Left end", "e", "Left end has to be a number."),
]

test "whatever is refused and whatever is clicked, the reason can be read until the next click" {
  set_time_limit(300s)
  (device, number) = (Device.all[each(0..3)], each(0..Click.all.size))
  (field, text, reason) = bad_entries[(number + 5 * Int(device)) % bad_entries.size]
  player = at_won_site(device)
  tab = player.tab
  tab.type(field, text)
  player.expect_works(Click.all[number])
  wait(1s)
  expect player.can_read(reason)
  player.press(if Click.all[number] == :dialog { "Close" } else { "Turn sound off" })
  expect not tab.has_text(css("body"), reason)
}

test "a key that leaves a field keeps its reason too, and so does typing a correction" {
  player = at_new_site(:phone)
  tab = player.tab
  tab.type("Bricks", "25")
  tab.press(each("enter", "tab", "shift+tab"))
  wait(1s)
  expect player.can_read(bad_bricks)
  tab.focus("Bricks")
  tab.press("5")
  expect player.can_read(bad_bricks)
  enter(tab, "Bricks", "5")
  expect not tab.has_text(css("body"), bad_bricks)
}

test "if the click is refused as well, both reasons show" {
  player = at_new_site(each(Device.desktop, Device.phone))
  player.tab.type("Bricks", "25")
  player.press("Remove this piece")
  expect player.can_read(bad_bricks)
  expect player.can_read("The door has to stand on a floor, at least 1 m from its ends.")
}

test "a press on the site keeps the reason for what it cut short, and ends an earlier one" {
  player = at_new_site(each(Device.desktop, Device.phone))
  tab = player.tab
  tab.type("Height", "9")
  player.press_site(15.0, 4.85)
  expect advice(tab).starts_with("Pieces go at heights from 2 to 8 m")
  player.press_site(15.0, 4.85)
  expect advice(tab).starts_with("Drag a piece to move it")
}

test "on a phone that's scrolled down to the parts, a refused click's reason is in sight" {
  player = Player { tab: open_on_phone(390, 500), device: :phone }
  tab = player.tab
  tab.tap("Night 9: Overtime")
  tab.type("Where girder A hangs", "Pivot 1 at 2.0 m")
  for _ in 0..3 { tab.click("Add a bucket") }
  wait(600ms)
  tab.tap("Take a brick from bucket 3")
  expect tab.bounding_box(css(".refused")).y < 0.0 and player.can_read("That bucket is empty.")
}

const long_title = "The long way round to a good sleep"

test "one click takes a title that wraps, and adds a wall" {
  player = at_new_site(each(Device.desktop, Device.phone))
  player.tab.type("Title", long_title)
  player.press("Add a wall")
  expect title(player.tab) == long_title
  expect player.pieces() == ["Floor 1", "Floor 2", "Wall 1", "Door", "Bed"]
}

test "one click takes a number that puts Share's link away, and adds a pivot" {
  set_time_limit(120s)
  player = at_won_site(each(Device.desktop, Device.phone))
  tab = player.tab
  player.press("Share")
  expect tab.is_visible("Link")
  tab.type("Bricks", "5")
  player.expect_works(:add_pivot)
  expect tab.value("Bricks") == "5" and not tab.is_visible("Link")
  expect tab.has_text(css(".share p"), "There's no link until you've got him to bed")
}

// Share's link is showing, and every entry puts it away, so every entry moves the panel.
test "whatever is clicked after an entry, the entry is taken and the click does its work" {
  set_time_limit(300s)
  (device, number) = (each(Device.desktop, Device.phone), each(0..Click.all.size))
  (field, text) = [("Bricks", "5"), ("Title", long_title), ("Length of girder A", "7")][(number
      + Int(device))
    % 3]
  player = at_won_site(device)
  tab = player.tab
  player.press("Share")
  expect tab.is_visible("Link")
  tab.type(field, text)
  click = Click.all[number]
  player.expect_works(click)

  // The entry was a step of its own, which came before the click's.
  match click {
    :add_pivot | :remove_piece | :remove_girder => tab.click("Undo")
    :undo => tab.click("Redo")
    else => {}
  }

  tab.reload()
  open_listed(tab, listed(tab)[0])
  tab.click("Site")
  expect tab.value(field) == text
}

test "a tap on another piece takes the entry for the one that was chosen" {
  player = at_new_site(each(Device.desktop, Device.phone))
  tab = player.tab
  tab.type("Right end", "7")
  player.press_site(15.0, 4.85)
  expect tab.value("Right end") == "20"
  tab.type("Piece", "Floor 1")
  expect tab.value("Right end") == "7"
}

test "the site stays under a press, though the entry shortens a page that's scrolled to its end" {
  set_time_limit(120s)
  tab = at_won_site(:desktop).tab
  tab.resize(768, 1250)
  tab.click("Share")
  tab.type("Bricks", "5")
  tab.scroll_by(css(".bar"), 0.0, 2000.0)
  wait(500ms)
  point(tab, 4.5, 4.85)
  aimed_at = tab.bounding_box(canvas)
  tab.pointer_down()
  expect tab.bounding_box(css("header")).y < 0.0 and tab.bounding_box(canvas) == aimed_at
  tab.pointer_up()
  expect tab.value("Bricks") == "5" and tab.texts(css(".piece option:checked")) == ["Floor 1"]
}

test "Share sends the title that was just typed" {
  set_time_limit(120s)
  player = at_won_site(each(Device.desktop, Device.phone))
  player.tab.type("Title", long_title)
  player.press("Share")
  friend = open_game(address: link_address(player.tab), browser: "friend")
  expect title(friend) == long_title
}

test "if an entry leaves nothing to redo, a click on Redo says so" {
  player = at_new_site(each(Device.desktop, Device.phone))
  tab = player.tab
  for button in ["Add a wall", "Undo"] { tab.click(button) }
  tab.type("Bricks", "5")
  player.press("Redo")
  expect tab.value("Bricks") == "5"
  expect player.can_read("What you typed was a new change, so there's nothing left to redo.")
}

test "an entry and the drag that takes it are a step each for Undo" {
  tab = at_new_site(:desktop).tab
  tab.type("Right end", "7")
  drag(tab, (3.0, 4.85), (4.0, 5.85))
  expect tab.value("Right end") == "8" and tab.value("Height") == "6"
  for (key, right_end) in [("ctrl+z", "7"), ("ctrl+z", "6"), ("ctrl+shift+z", "7")] {
    tab.press(key)
    expect tab.value("Right end") == right_end and tab.value("Height") == "5"
  }
}

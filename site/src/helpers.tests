// The steps and questions that page tests share. A place on the canvas is in the site's meters,
// unless it's a Pixel.
import test_tabs { BrowserTab, css, open_blank_tab, open_tab, wait }
import ./rules/framing { frame_replay }
import ./rules/night { play_night }
import ./rules/plan { Plan }

pub const canvas = css("canvas")

pub fn open_game(address: Str = "/", browser: Str = "tab") -> BrowserTab {
  tab = open_tab(address, browser: browser)
  tab.set_frame_rate(10)
  wait(200ms)
  tab
}

pub fn open_on_phone(width: Int, height: Int) -> BrowserTab {
  tab = open_blank_tab()
  tab.add_touch_screen()
  tab.resize(width, height)
  tab.visit("/")
  tab.set_frame_rate(10)
  wait(200ms)
  tab
}

// Whether all of it is in a window of this size, to the nearest pixel.
pub fn is_on_screen(tab: BrowserTab, target: Str, width: Int, height: Int) -> Bool {
  box = tab.bounding_box(target)
  min(box.x, box.y) > -0.5
    and box.x + box.width < F64(width) + 0.5
    and box.y + box.height < F64(height) + 0.5
}

// How far across and down from an element's top left corner.
pub type Pixel = (F64, F64)

// Where a point of the site is on the canvas, while the site isn't enlarged.
pub fn pixel(tab: BrowserTab, x: F64, y: F64) -> Pixel {
  scale = tab.bounding_box(canvas).width / 20.0
  (x * scale, (10.9 - y) * scale)
}

pub fn point(tab: BrowserTab, x: F64, y: F64) {
  (across, down) = pixel(tab, x, y)
  tab.point_at(canvas, across, down)
}

pub fn click_at(tab: BrowserTab, x: F64, y: F64) { press_pixel(tab, pixel(tab, x, y)) }

// Presses and lets go, with the mouse or with a finger.
pub fn press_pixel(tab: BrowserTab, at: Pixel, by_touch: Bool = false, target: Str = canvas) {
  if by_touch {
    tab.finger_down(target, at.0, at.1)
    tab.finger_up()
  } else {
    tab.point_at(target, at.0, at.1)
    tab.pointer_down()
    tab.pointer_up()
  }
}

pub fn swipe(tab: BrowserTab, from: Pixel, to: Pixel) {
  tab.finger_down(canvas, from.0, from.1)
  tab.finger_move(canvas, to.0, to.1)
  tab.finger_up()
}

// The mouse's button is still down afterward.
pub fn start_drag(tab: BrowserTab, from: (F64, F64), to: (F64, F64)) {
  point(tab, from.0, from.1)
  tab.pointer_down()
  point(tab, to.0, to.1)
}

pub fn drag(tab: BrowserTab, from: (F64, F64), to: (F64, F64)) {
  start_drag(tab, from, to)
  tab.pointer_up()
}

pub fn color(tab: BrowserTab, x: F64, y: F64) -> Text { pixel_color(tab, pixel(tab, x, y)) }

pub fn pixel_color(tab: BrowserTab, at: Pixel) -> Text {
  found = tab.color_at(canvas, at.0, at.1)
  "#{found.r.hex(2)}{found.g.hex(2)}{found.b.hex(2)}"
}

// The color of a point of the site, in the last picture of this plan's replay.
pub fn color_in_close_up(tab: BrowserTab, built: Plan, x: F64, y: F64) -> Text {
  night = play_night(built)
  camera = frame_replay(built, night).camera(built, night, F64(night.last_tick()))
  zoom = 20.0 / camera.size().x
  color(tab, (x - camera.left) * zoom, 10.9 - (camera.top - y) * zoom)
}

pub const girder_a = "#ff8a4c"
pub const floor_color = "#8c90b8"

pub const bad_bricks = "A delivery has 0 to 20 bricks."

pub fn advice(tab: BrowserTab) -> Text { tab.texts(css(".bar [role=status]")).join("") }
pub fn tally(tab: BrowserTab) -> Text { tab.texts(css(".tally")).join("") }

pub fn terms(tab: BrowserTab) -> Text { tab.texts(css(".terms")).join("") }

pub fn aside_line(tab: BrowserTab) -> Text { tab.texts(css(".put-aside p")).join("") }

// What each of the list's selects says.
pub fn choices(tab: BrowserTab) -> List<Text> { tab.texts(css(".parts option:checked")) }

// A count below 0 takes bricks out.
pub fn add_bricks(tab: BrowserTab, count: Int, bucket: Int = 1) {
  verb = if count < 0 { "Take a brick from" } else { "Add a brick to" }
  for _ in 0..count.abs() { tab.click("{verb} bucket {bucket}") }
}

// On night 3, this holds the girder level, so that he goes back and forth between the walls.
pub fn make_him_pace(tab: BrowserTab) {
  tab.click("Night 3: About Face")
  tab.type("Where girder A hangs", "Pivot at 5.0 m")
  tab.click("Add a bucket")
  tab.type("Hole for bucket 1", "A at 8.0 m")
  add_bricks(tab, 12)
}

pub fn use_foremans_plan(tab: BrowserTab) {
  tab.click(css("summary"))
  tab.click("Use the foreman's plan")
}

pub fn make_site(tab: BrowserTab, from: Str = "Two bare floors") {
  tab.click("Make a site")
  tab.type("Start from", from)
  tab.click("Start")
}

// The names in the list of sites.
pub fn listed(tab: BrowserTab) -> List<Text> {
  tab.click("Sites")
  names = tab.texts(css(".sites li > :first-child"))
  tab.click("Close")
  names
}

pub fn open_listed(tab: BrowserTab, name: Str) {
  tab.click("Sites")
  tab.click(name)
}

pub fn title(tab: BrowserTab) -> Text { tab.texts(css("h2")).join("") }
pub fn awards(tab: BrowserTab) -> List<Text> { tab.texts(css(".award")) }

pub fn walk(tab: BrowserTab) {
  tab.click("Let him walk")
  tab.click("Skip to the end")
}

// The verdict's headline, its figures if it has any, and its sentences.
pub fn verdict(tab: BrowserTab) -> List<Text> { tab.texts(css(".verdict :is(h3, dd, p)")) }

// Lets him walk and goes back to the plan. Returns the gap, or else the verdict's first sentence.
pub fn outcome(tab: BrowserTab) -> Text {
  walk(tab)
  said = verdict(tab)[1]
  tab.click("Back to the plan")
  said
}

pub fn replay_clock(tab: BrowserTab) -> Text { tab.texts(css(".clock")).join("") }
pub fn balance_figures(tab: BrowserTab) -> List<Text> { tab.texts(css(".balances span")) }

pub fn seek_last_picture(tab: BrowserTab) { tab.type("Time", tab.attribute("Time", "max") else "") }

// The address in the link that Share is showing.
pub fn link_address(tab: BrowserTab) -> Text {
  "/#{tab.value("Link").cut('#').1 else panic("it has no contents")}"
}

// With three bricks, this is just what the foreman builds.
pub fn build_first_night(tab: BrowserTab, bricks: Int) {
  tab.type("Where girder A hangs", "Pivot at 2.0 m")
  tab.click("Add a bucket")
  add_bricks(tab, bricks)
}

// The first night, with the foreman's three bricks and more. With 14, its girder barely stirs.
pub fn open_overloaded(bricks: Int) -> BrowserTab {
  tab = open_game()
  use_foremans_plan(tab)
  add_bricks(tab, bricks - 3)
  tab
}

// Types in one of the site's fields.
pub fn enter(tab: BrowserTab, field: Str, text: Str) {
  tab.type(field, text)
  tab.press("enter")
}

pub fn set_piece(tab: BrowserTab, piece: Str, field: Str, text: Str) {
  tab.type("Piece", piece)
  enter(tab, field, text)
}

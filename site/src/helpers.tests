// Steps on the canvas, given in the site's meters.
import test_tabs { BrowserTab, css, open_blank_tab, open_tab, wait }
import ./rules/framing { frame_replay }
import ./rules/night { play_night }
import ./rules/plan { Plan }

pub const canvas = css("canvas")

pub fn open_game(address: Str = "/", browser: Str = "tab") -> BrowserTab {
  tab = open_tab(address, browser: browser)
  tab.set_frame_rate(10)
  wait(200ms)
  tab
}

pub fn open_on_phone(width: Int, height: Int) -> BrowserTab {
  tab = open_blank_tab()
  tab.add_touch_screen()
  tab.resize(width, height)
  tab.visit("/")
  tab.set_frame_rate(10)
  wait(200ms)
  tab
}

// Whether all of it is in a window of this size, to the nearest pixel.
pub fn is_on_screen(tab: BrowserTab, target: Str, width: Int, height: Int) -> Bool {
  box = tab.bounding_box(target)
  min(box.x, box.y) > -0.5
    and box.x + box.width < F64(width) + 0.5
    and box.y + box.height < F64(height) + 0.5
}

pub fn pixel(tab: BrowserTab, x: F64, y: F64) -> (F64, F64) {
  scale = tab.bounding_box(canvas).width / 20.0
  (x * scale, (10.9 - y) * scale)
}

pub fn point(tab: BrowserTab, x: F64, y: F64) {
  (across, down) = pixel(tab, x, y)
  tab.point_at(canvas, across, down)
}

pub fn click_at(tab: BrowserTab, x: F64, y: F64) {
  point(tab, x, y)
  tab.pointer_down()
  tab.pointer_up()
}

pub fn tap_at(tab: BrowserTab, x: F64, y: F64) {
  (across, down) = pixel(tab, x, y)
  tab.finger_down(canvas, across, down)
  tab.finger_up()
}

pub fn drag(tab: BrowserTab, from: (F64, F64), to: (F64, F64)) {
  point(tab, from.0, from.1)
  tab.pointer_down()
  point(tab, to.0, to.1)
  tab.pointer_up()
}

pub fn color(tab: BrowserTab, x: F64, y: F64) -> Text {
  (across, down) = pixel(tab, x, y)
  found = tab.color_at(canvas, across, down)
  "#{found.r.hex(2)}{found.g.hex(2)}{found.b.hex(2)}"
}

// The color of a point of the site, in the last picture of this plan's replay.
pub fn color_in_close_up(tab: BrowserTab, built: Plan, x: F64, y: F64) -> Text {
  night = play_night(built)
  camera = frame_replay(built, night).camera(built, night, F64(night.last_tick()))
  zoom = 20.0 / camera.size().x
  color(tab, (x - camera.left) * zoom, 10.9 - (camera.top - y) * zoom)
}

pub const girder_a = "#ff8a4c"

pub fn advice(tab: BrowserTab) -> Text { tab.texts(css(".bar [role=status]")).join("") }
pub fn tally(tab: BrowserTab) -> Text { tab.texts(css(".tally")).join("") }

pub fn terms(tab: BrowserTab) -> Text { tab.texts(css(".terms")).join("") }

pub fn aside_line(tab: BrowserTab) -> Text { tab.texts(css(".put-aside p")).join("") }

// What each of the list's selects says.
pub fn choices(tab: BrowserTab) -> List<Text> { tab.texts(css(".parts option:checked")) }

// On night 3, this holds the girder level, so that he goes back and forth between the walls.
pub fn make_him_pace(tab: BrowserTab) {
  tab.click("Night 3: About Face")
  tab.type("Where girder A hangs", "Pivot at 5.0 m")
  tab.click("Add a bucket")
  tab.type("Hole for bucket 1", "A at 8.0 m")
  for _ in 0..12 { tab.click("Add a brick to bucket 1") }
}

pub fn use_foremans_plan(tab: BrowserTab) {
  tab.click(css("summary"))
  tab.click("Use the foreman's plan")
}

pub fn make_site(tab: BrowserTab, from: Str = "Two bare floors") {
  tab.click("Make a site")
  tab.type("Start from", from)
  tab.click("Start")
}

// The names in the list of sites.
pub fn listed(tab: BrowserTab) -> List<Text> {
  tab.click("Sites")
  names = tab.texts(css(".sites li > :first-child"))
  tab.click("Close")
  names
}

pub fn open_listed(tab: BrowserTab, name: Str) {
  tab.click("Sites")
  tab.click(name)
}

pub fn title(tab: BrowserTab) -> Text { tab.texts(css("h2")).join("") }
pub fn awards(tab: BrowserTab) -> List<Text> { tab.texts(css(".award")) }

pub fn walk(tab: BrowserTab) {
  tab.click("Let him walk")
  tab.click("Skip to the end")
}

// With three bricks, this is just what the foreman builds.
pub fn build_first_night(tab: BrowserTab, bricks: Int) {
  tab.type("Where girder A hangs", "Pivot at 2.0 m")
  tab.click("Add a bucket")
  for _ in 0..bricks { tab.click("Add a brick to bucket 1") }
}

// Types in one of the site's fields.
pub fn enter(tab: BrowserTab, field: Str, text: Str) {
  tab.type(field, text)
  tab.press("enter")
}

pub fn set_piece(tab: BrowserTab, piece: Str, field: Str, text: Str) {
  tab.type("Piece", piece)
  enter(tab, field, text)
}

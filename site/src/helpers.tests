// Steps that several page tests take.
import json
import test_tabs { BoundingBox, BrowserTab, css, open_blank_tab }
import ./rules/piece { Piece }
import ./rules/town { Town }

// Opens the page on a saved town, with few enough frames that waiting is cheap.
pub fn open_town(pieces: [Piece]) -> BrowserTab {
  tab = open_blank_tab()
  tab.store(:local, "town", json.encode(Town.ready_made(pieces)))
  tab.visit("/")
  tab.set_frame_rate(4)
  tab
}

// Opens the page on a saved town, paused, in a window of this size.
pub fn open_on_screen(
  pieces: [Piece],
  width: Int,
  height: Int,
  is_touch: Bool = false,
) -> BrowserTab {
  tab = open_blank_tab()
  if is_touch { tab.add_touch_screen() }
  tab.resize(width, height)
  tab.store(:local, "town", json.encode(Town.ready_made(pieces)))
  tab.visit("/")
  tab.press("p")
  tab
}

pub fn saved(tab: BrowserTab) -> List<Piece> {
  json.decode<Town>(tab.stored(:local, "town") else panic("it was saved")).pieces
}

pub fn count_of(tab: BrowserTab, kind: Str) -> Int { tab.count(css(".piece[data-kind={kind}]")) }

pub fn remark(tab: BrowserTab) -> Text { tab.texts(css(".remark")).join("") }

pub fn ledger_lines(tab: BrowserTab) -> List<Text> { tab.texts(css(".ledger li span")) }

// Where a cell's center is in the picture, when its height is in flights. This works the projection
// out afresh, and doesn't allow for a pan or a zoom.
pub fn spot_of(x: F64, y: F64, z: F64) -> (F64, F64) {
  ((x - y) * 41.569, (x + y) * 24.0 - z * 16.0)
}

pub fn numbers_in(text: Text?) -> List<F64> {
  spaced = (text else panic("it has that attribute")).replace("M", " ").replace("L", " ")
  spaced.words().list().filter_map(word => word.to_float())
}

// How far the picture has been moved across and down, and how many times it's magnified.
pub fn placement_of(tab: BrowserTab) -> (F64, F64, F64) {
  transform =
    tab.attribute(css("#picture"), "transform").map(it => it.replace("(", " ").replace(")", " "))
  [x, y, scale] = numbers_in(transform) else panic("it's moved and then scaled")
  (x, y, scale)
}

// Where it is in the stage's viewBox, after any pan or zoom.
fn spot_on_stage(tab: BrowserTab, x: F64, y: F64, z: F64) -> (F64, F64) {
  ((across, down), (left, top, scale)) = (spot_of(x, y, z), placement_of(tab))
  (across * scale + left, down * scale + top)
}

pub fn point_at_cell(tab: BrowserTab, x: F64, y: F64, z: F64) {
  (across, down) = spot_on_stage(tab, x, y, z)
  tab.point_at(css("#town"), across, down)
}

pub fn click_in_place(tab: BrowserTab) {
  tab.pointer_down()
  tab.pointer_up()
}

pub fn click_cell(tab: BrowserTab, x: F64, y: F64, z: F64) {
  point_at_cell(tab, x, y, z)
  click_in_place(tab)
}

pub fn tap_cell(tab: BrowserTab, x: F64, y: F64, z: F64) {
  (across, down) = spot_on_stage(tab, x, y, z)
  tab.finger_down(css("#town"), across, down)
  tab.finger_up()
}

// A point of the window, as a step has to give it: by what's in front, and from that one's corner.
fn in_front(tab: BrowserTab, x: F64, y: F64) -> (Text, F64, F64) {
  target = css(if is_asking(tab) { "dialog" } else { "html" })
  box = tab.bounding_box(target)
  (target, x - box.x, y - box.y)
}

pub fn point_in_window(tab: BrowserTab, x: F64, y: F64) {
  (target, across, down) = in_front(tab, x, y)
  tab.point_at(target, across, down)
}

pub fn tap_in_window(tab: BrowserTab, x: F64, y: F64) {
  (target, across, down) = in_front(tab, x, y)
  tab.finger_down(target, across, down)
  tab.finger_up()
}

pub fn middle_of(box: BoundingBox) -> (F64, F64) {
  (box.x + box.width / 2.0, box.y + box.height / 2.0)
}

pub fn is_asking(tab: BrowserTab) -> Bool { tab.count(css("dialog")) > 0 }

// Clicks a button, and says yes if it asks before sweeping a town away.
pub fn click_and_agree(tab: BrowserTab, button: Str) {
  tab.click(button)
  if not is_asking(tab) { return }
  tab.click(match button {
    "Clear the town" => "Clear"
    "Rebuild the old town" => "Rebuild"
    "Start over" => "Take it away"
    else => panic("no other button was expected to ask")
  })
}

pub fn press_all(tab: BrowserTab, keys: Str) {
  for key in keys.words() { tab.press(key) }
}

// Steps that several page tests take.
import json
import test_tabs { BoundingBox, BrowserTab, css, open_blank_tab }
import ./rules/piece { Piece }
import ./rules/request { Request }
import ./rules/town { Town }

pub data Screen { width: Int, height: Int, is_touch: Bool }

pub fn screen(width: Int, height: Int, is_touch: Bool = false) -> Screen {
  Screen { width, height, is_touch }
}

// Opens the page with these keys and texts in its storage. Given a screen, it's paused there.
// Otherwise it plays, with few enough frames that waiting is cheap.
pub fn open_saves(saves: [(Text, Text)], paused_on: Screen? = none) -> BrowserTab {
  tab = open_blank_tab()
  if paused_on is some(device) {
    if device.is_touch { tab.add_touch_screen() }
    tab.resize(device.width, device.height)
  }

  for (name, text) in saves { tab.store(:local, name, text) }
  tab.visit("/")
  if paused_on is none { tab.set_frame_rate(4) } else { tab.press("p") }
  tab
}

// The same, where all that's saved is the player's own town.
pub fn open_town(pieces: [Piece], paused_on: Screen? = none) -> BrowserTab {
  open_saves([("town", json.encode(Town.ready_made(pieces)))], paused_on: paused_on)
}

// Saves an answer to one request, as another tab would, in place of any others.
pub fn store_answer(tab: BrowserTab, request: Request, pieces: [Piece]) {
  var answers = Map<Request, Town>()
  answers[request] = Town.ready_made(pieces)
  tab.store(:local, "attempts", json.encode(answers))
}

// The request mustn't have its seal, which changes its button's label.
pub fn go_to_request(tab: BrowserTab, request: Request) {
  tab.click("Requests")
  tab.click(request.title)
}

// The player's own town as it's saved, or a request's. That has its given pieces until it's
// changed.
pub fn saved(tab: BrowserTab, request: Request? = none) -> List<Piece> {
  if request is some(asked) {
    answers = json.decode<Map<Request, Town>>(tab.stored(:local, "attempts") else "[]")
    return answers.get(asked)?.pieces else asked.given()
  }

  json.decode<Town>(tab.stored(:local, "town") else panic("it was saved")).pieces
}

pub fn count_of(tab: BrowserTab, kind: Str) -> Int { tab.count(css(".piece[data-kind={kind}]")) }

// The floor of a town's only walkway, which is drawn after the four shapes of its arches.
pub fn walkway_floor() -> Text { css("[data-kind=walkway] > :nth-child(5)") }

pub fn remark(tab: BrowserTab) -> Text { tab.texts(css(".remark")).join("") }

pub fn ledger_lines(tab: BrowserTab) -> List<Text> { tab.texts(css(".ledger li span")) }

// Where a cell's center is in the picture, when its height is in flights. This works the projection
// out afresh, and doesn't allow for a pan or a zoom.
pub fn spot_of(x: F64, y: F64, z: F64) -> (F64, F64) {
  ((x - y) * 41.569, (x + y) * 24.0 - z * 16.0)
}

// The numbers in an attribute such as a transform, a viewBox or a path of straight lines.
pub fn numbers_in(tab: BrowserTab, target: Str, attribute: Str) -> List<F64> {
  var text = tab.attribute(target, attribute) else panic("it has that attribute")
  for mark in "M L Z ( )".words() { text = text.replace(mark, " ") }
  text.words().list().filter_map(word => word.to_float())
}

// Where a figure's feet are in the picture, or the cursor's middle.
pub fn origin_of(tab: BrowserTab, target: Str) -> (F64, F64) {
  [x, y] = numbers_in(tab, target, "transform") else panic("a translation has two numbers")
  (x, y)
}

// The stage's viewBox, as its left, top, width and height.
pub fn frame_of(tab: BrowserTab) -> (F64, F64, F64, F64) {
  [left, top, width, height] =
    numbers_in(tab, css("#town"), "viewBox") else panic("a viewBox has four numbers")
  (left, top, width, height)
}

// How far the picture has been moved across and down, and how many times it's magnified.
pub fn placement_of(tab: BrowserTab) -> (F64, F64, F64) {
  [x, y, scale] =
    numbers_in(tab, css("#picture"), "transform") else panic("it's moved and then scaled")
  (x, y, scale)
}

pub fn has_cursor_at(tab: BrowserTab, x: F64, y: F64, z: F64) -> Bool {
  if tab.count(css(".cursor")) == 0 { return false }
  ((across, down), spot) = (origin_of(tab, css(".cursor")), spot_of(x, y, z))
  (spot.0 - across).hypot(spot.1 - down) < 0.5
}

// Where it is in the stage's viewBox, after any pan or zoom.
fn spot_on_stage(tab: BrowserTab, x: F64, y: F64, z: F64) -> (F64, F64) {
  ((across, down), (left, top, scale)) = (spot_of(x, y, z), placement_of(tab))
  (across * scale + left, down * scale + top)
}

pub fn point_at_cell(tab: BrowserTab, x: F64, y: F64, z: F64) {
  (across, down) = spot_on_stage(tab, x, y, z)
  tab.point_at(css("#town"), across, down)
}

pub fn click_in_place(tab: BrowserTab) {
  tab.pointer_down()
  tab.pointer_up()
}

pub fn click_cell(tab: BrowserTab, x: F64, y: F64, z: F64) {
  point_at_cell(tab, x, y, z)
  click_in_place(tab)
}

pub fn tap_cell(tab: BrowserTab, x: F64, y: F64, z: F64) {
  (across, down) = spot_on_stage(tab, x, y, z)
  tab.finger_down(css("#town"), across, down)
  tab.finger_up()
}

// A point of the window, as a step has to give it: by what's in front, and from that one's corner.
fn in_front(tab: BrowserTab, x: F64, y: F64) -> (Text, F64, F64) {
  target = css(if is_asking(tab) { "dialog" } else { "html" })
  box = tab.bounding_box(target)
  (target, x - box.x, y - box.y)
}

pub fn point_in_window(tab: BrowserTab, x: F64, y: F64) {
  (target, across, down) = in_front(tab, x, y)
  tab.point_at(target, across, down)
}

pub fn tap_in_window(tab: BrowserTab, x: F64, y: F64) {
  (target, across, down) = in_front(tab, x, y)
  tab.finger_down(target, across, down)
  tab.finger_up()
}

pub fn middle_of(box: BoundingBox) -> (F64, F64) {
  (box.x + box.width / 2.0, box.y + box.height / 2.0)
}

pub fn is_asking(tab: BrowserTab) -> Bool { tab.count(css("dialog")) > 0 }

// Clicks a button, and says yes if it asks before sweeping a town away.
pub fn click_and_agree(tab: BrowserTab, button: Str) {
  tab.click(button)
  if not is_asking(tab) { return }
  tab.click(match button {
    "Clear the town" => "Clear"
    "Rebuild the old town" => "Rebuild"
    "Start over" => "Take it away"
    else => panic("no other button was expected to ask")
  })
}

pub fn press_all(tab: BrowserTab, keys: Str) {
  for key in keys.words() { tab.press(key) }
}

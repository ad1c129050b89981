import test_tabs { BrowserTab, css }
import ./helpers { open_town }
import ./rules/samples { lone_walkway }

with test_tabs

// The tool's name, and then its slope and its storeys if it has them.
fn in_hand(tab: BrowserTab) -> Text {
  chosen =
    [".tools", ".tool-options"].flat_map(group => tab.texts(css("{group} [aria-pressed=true]")))
  chosen.join(" ")
}

test "paths and streams each keep their slope until a request opens, and heights go round" {
  tab = open_town(lone_walkway())
  for (key, tool) in [
    ("2", "Stair Up"),
    ("f", "Stair Down"),
    ("6", "Cascade Down"),
    ("f", "Cascade Up"),
    ("3", "Tower Down 4"),
    ("h", "Tower Down 5"),
    ("h", "Tower Down 6"),
    ("h", "Tower Down 4"),
    ("h", "Tower Down 5"),
  ] {
    tab.press(key)
    expect in_hand(tab) == tool
  }

  tab.click("Requests")
  expect in_hand(tab) == "Stair Up"
  tab.press("7")
  expect in_hand(tab) == "Waterfall Down 5"
}

test "each piece has its own key" {
  tab = open_town([])
  labels =
    "Walkway Stair Tower House Channel Cascade Waterfall Wheel Bridge Axle Lift".words().list()
  for i, key in "1 2 3 4 5 6 7 8 9 a l".words().list() {
    tab.press(key)
    expect tab.texts(css(".tools [aria-pressed=true]")) == [labels[i]]
  }
}

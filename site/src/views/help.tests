import test_tabs { css }
import ../helpers { count_of, open_town, press_all }

with test_tabs

test "the help explains axles and lifts, and gives their keys" {
  tab = open_town([])
  tab.click("How to build")
  expect tab.has_text(css(".help"), "Axles carry drive")
    and tab.has_text(css(".help"), "Lifts take residents")
  expect tab.has_text(css(".shortcuts"), "Axle") and tab.has_text(css(".shortcuts"), "Lift")
}

test "the help explains Raise and Lower, and gives their keys" {
  tab = open_town([])
  tab.click("How to build")
  expect tab.has_text(css(".help"), "Raise and Lower move a whole structure")
  for label in ["Raise this structure", "Lower this structure"] {
    expect tab.has_text(css(".shortcuts"), label)
  }
}

test "keys do nothing to the town while the help is open" {
  tab = open_town([])
  tab.click("How to build")
  press_all(tab, "up escape")
  expect count_of(tab, "walkway") == 0
  tab.press("up")
  expect count_of(tab, "walkway") == 1
}

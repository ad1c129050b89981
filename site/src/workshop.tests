import test_tabs { css, open_tab }
import ./helpers { click_and_agree, count_of, open_town, press_all }
import ./rules/samples { penrose_stair }

with test_tabs

test "three tabs that take turns on two requests and the prints lose none of each other's work" {
  first = open_town(penrose_stair())
  (second, third) = (open_tab("/"), open_tab("/"))
  for (tab, title) in [(first, "Three Right Angles"), (second, "Downhill Both Ways")] {
    tab.click("Requests")
    tab.click(title)
  }

  for tab in [first, second, third] { tab.click("Make a print") }
  for tab in [third, first, second] { tab.click("Hang it in Prints") }
  press_all(first, "t right right right right right")
  press_all(second, "left 1 left left 2 up 1 up")
  press_all(first, "down down down")

  third.reload()
  third.click("Prints")
  expect third.texts(css(".gallery h3"))
    == ["Downhill Both Ways", "Three Right Angles", "My Impossible Town"]
  third.click("Requests")
  expect third.texts(css(".seals .fulfilled")) == ["2", "4"]
  for title in ["Three Right Angles", "Downhill Both Ways"] {
    third.click("{title}, fulfilled")
    expect third.is_visible("Fulfilled")
  }
}

test "a saved town that can't be read gives way to the old town" {
  tab = open_town([])
  tab.store(:local, "town", `{"pieces":[{"kind":"moat"}]}`)
  tab.reload()
  expect count_of(tab, "house") == 4
}

test "the town can still be changed when nothing can be saved" {
  tab = open_town(penrose_stair())
  tab.set_storage_full(true)
  click_and_agree(tab, "Rebuild the old town")
  expect count_of(tab, "house") == 4
}

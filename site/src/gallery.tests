import test_tabs { BrowserTab, css, open_tab, wait }
import ./helpers { click_and_agree, count_of, is_asking, open_town, press_all }
import ./rules/samples { penrose_stair }

with test_tabs

fn make_print(tab: BrowserTab, title: Str) {
  tab.click("Make a print")
  tab.type("Title", title)
  tab.click("Hang it in Prints")
}

fn titles(tab: BrowserTab) -> List<Text> { tab.texts(css(".gallery h3")) }

test "a print keeps the town as it was, through changes and a reload" {
  tab = open_town(penrose_stair())
  make_print(tab, "Up & Up")
  click_and_agree(tab, "Clear the town")
  tab.reload()
  tab.click("Prints")
  tab.click("Download Up & Up")
  [file] = tab.downloads() else panic("one file was downloaded")
  expect file.name == "Up & Up.svg"
  expect file.body.contains(">Up &amp; Up</text>") and file.body.contains(">1 endless stair</text>")
}

test "the preview follows the title and the inks, and so does the file" {
  tab = open_town(penrose_stair())
  tab.click("Make a print")
  tab.type("Title", "Night Climb")
  tab.type("Inks", "Dusk")
  expect tab.texts(css(".sheet h3, .sheet p")) == ["Night Climb", "1 endless stair"]
  expect tab.count(css(".sheet .piece")) == 10
  expect (tab.attribute(css(".sheet .sky"), "style") else "").contains("rgb(18 22 58)")
  tab.click("Download as SVG")
  expect tab.downloads()[0].body.contains(`stop-color="#12163a"`)
}

test "a canceled print isn't hung, and a blank title is Untitled" {
  tab = open_town(penrose_stair())
  tab.click("Make a print")
  tab.type("Title", "Never")
  tab.click("Cancel")
  tab.click("Prints")
  expect tab.is_visible("The walls are bare")
  tab.click("Go to your town")
  make_print(tab, "  ")
  tab.click("Prints")
  expect titles(tab) == ["Untitled"] and not tab.is_visible("The walls are bare")
}

test "a print that's taken down can be put back in its place" {
  tab = open_town(penrose_stair())
  for title in ["One", "Two", "Three"] { make_print(tab, title) }
  tab.click("Prints")
  tab.click("Take down Two")
  tab.click("Take it down")
  expect titles(tab) == ["Three", "One"]
  tab.click("Put it back")
  expect titles(tab) == ["Three", "Two", "One"]
}

test "Take down asks, and the print outlasts a reload unless the answer is yes" {
  answer = each("Cancel", "escape", "Take it down")
  tab = open_town(penrose_stair())
  make_print(tab, "Keepsake")
  tab.click("Prints")
  tab.click("Take down Keepsake")
  expect tab.has_text(css("dialog"), "Take down “Keepsake”?") and titles(tab) == ["Keepsake"]
  if answer == "escape" { tab.press(answer) } else { tab.click(answer) }
  is_gone = answer == "Take it down"
  expect not is_asking(tab) and tab.is_visible("Put it back") == is_gone
  expect titles(tab).is_empty() == is_gone
  tab.reload()
  tab.click("Prints")
  expect titles(tab).is_empty() == is_gone
}

test "a print that another tab hangs while Take down asks stays, and so does the order" {
  first = open_town(penrose_stair())
  for title in ["One", "Two"] { make_print(first, title) }
  first.click("Prints")
  first.click("Take down Two")
  make_print(open_tab("/"), "Three")
  first.click("Take it down")
  expect titles(first) == ["Three", "One"]
  first.click("Put it back")
  expect titles(first) == ["Three", "Two", "One"]
}

test "building on a request's print frees its pieces, and Undo brings back the old town" {
  tab = open_town(penrose_stair())
  tab.click("Take a request")
  make_print(tab, "Monks")
  tab.click("Prints")
  tab.click("Build on Monks")
  tab.click("Replace")
  expect tab.count(css(".piece")) == 15
  press_all(tab, "delete delete")
  expect tab.count(css(".piece")) == 14
  press_all(tab, "ctrl+z ctrl+z")
  expect tab.count(css(".piece")) == 10
}

test "keys don't build while the gallery is showing, and an empty town can't be printed" {
  tab = open_town([])
  tab.click("Prints")
  tab.press_in(css(".gallery"), "up")
  tab.click("Your town")
  expect count_of(tab, "walkway") == 0 and tab.is_disabled("Make a print")
}

test "a print that can't be saved says so, and can still be downloaded" {
  tab = open_town(penrose_stair())
  tab.set_storage_full(true)
  make_print(tab, "Lost")
  expect tab.is_visible("This browser couldn’t keep the print. Download it before you leave.")
  tab.click("Prints")
  tab.click("Download Lost")
  expect tab.downloads().size == 1
}

test "one click in the gallery doesn't cost the player their own town" {
  tab = open_town(penrose_stair())
  tab.click("Take a request")
  make_print(tab, "Monks")
  tab.click("Prints")
  tab.click("Build on Monks")
  tab.press("escape")
  tab.reload()
  tab.click("Your town")
  expect tab.count(css(".piece")) == 10
}

fn can_put_back(tab: BrowserTab, title: Str, window_width: F64) -> Bool {
  make_print(tab, title)
  tab.click("Prints")
  tab.click("Take down {title}")
  expect not tab.overflows_horizontally(css("dialog"))
  tab.click("Take it down")
  button = tab.bounding_box("Put it back")
  0.0 <= button.x and button.x + button.width <= window_width
}

test "a print whose title is one long word can be put back" {
  expect can_put_back(
    open_town(penrose_stair()),
    "UP_AND_UP_AND_UP_AND_UP_AND_UP_AND_ROUND",
    1280.0,
  )
}

test "a print with the longest title, of any letters, can be put back on a screen of any size" {
  set_time_limit(2m)
  width = each(320, 860, 1280)
  tab = open_town(penrose_stair())
  tab.resize(width, 800)
  expect can_put_back(tab, each("WW", "階段", " W").repeat(20).trim(), F64(width))
}

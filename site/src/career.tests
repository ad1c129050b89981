import test_tabs { css }
import ./helpers { ledger_lines, open_saves }

with test_tabs

// The page wrote these before it had axles or lifts. The town is the old town with a second wheel
// beside the first, and the print is of that town.
const old_town: [u8] = embed "old_saves/town.json"
const old_answers: [u8] = embed "old_saves/attempts.json"
const old_prints: [u8] = embed "old_saves/prints.json"
const old_seals = `["missing_flight","both_ways","mill","triangle","great_fall","restless","guild","belfries","knot"]`

const old_saves: List<(Text, Text)> = [
  ("town", old_town.utf8_lossy()),
  ("attempts", old_answers.utf8_lossy()),
  ("prints", old_prints.utf8_lossy()),
  ("fulfilled", old_seals),
]

test "a town and a print that were saved before there were lifts open as they were" {
  tab = open_saves(old_saves)
  tab.click("Pause")
  expect ledger_lines(tab) == [
    "Climbs 9 flights on every lap.",
    "Climbs 12 flights on every lap.",
    "Falls 18 flights on every lap, and turns 1 wheel.",
  ]
  expect tab.texts(css(".ledger dt")) == ["Wheels turning", "Residents downhill both ways"]
  expect tab.texts(css(".ledger dd")) == ["1 of 2", "4 of 4"]
  tab.click("Prints")
  expect tab.texts(css(".sheet h3, .sheet p")) == [
    "My Impossible Town",
    "2 endless stairs · 1 endless stream · 1 turning wheel · 4 residents going downhill both ways",
  ]
}

test "nine seals and answers from before there were lifts open as they were, and lead on to the tenth" {
  set_time_limit(2m)
  stair = "Climbs 6 flights on every lap."

  // Each has its title, its ticked lines, its loops, and its wheels and residents.
  answers: List<(Text, Int, List<Text>, List<Text>)> = [
    ("The Missing Flight", 1, [stair], ["0 of 0", "0 of 0"]),
    ("Downhill Both Ways", 1, [stair], ["0 of 0", "2 of 2"]),
    (
      "The Miller’s Thirst",
      1,
      ["Falls 3 flights on every lap, and turns 1 wheel."],
      ["1 of 1", "0 of 1"],
    ),
    ("Three Right Angles", 2, ["Climbs 15 flights on every lap."], ["0 of 0", "0 of 0"]),
    (
      "The Great Fall",
      3,
      ["Falls 18 flights on every lap, and turns 1 wheel."],
      ["1 of 1", "0 of 0"],
    ),
    ("No Rest for the Pious", 2, ["Climbs 12 flights on every lap."], ["0 of 0", "0 of 0"]),
    (
      "One Stream, Three Mills",
      2,
      ["Falls 9 flights on every lap, and turns 3 wheels."],
      ["3 of 3", "0 of 0"],
    ),
    ("The Rival Belfries", 2, ["Climbs 27 flights on every lap."], ["0 of 0", "3 of 3"]),
    (
      "The Mayor’s Knot",
      3,
      [stair, "Falls 6 flights on every lap, and turns 2 wheels."],
      ["2 of 2", "2 of 2"],
    ),
  ]

  tab = open_saves(old_saves)
  tab.click("Pause")
  tab.click("Requests")
  expect tab.texts(css(".seals .fulfilled")) == ["1", "2", "3", "4", "5", "6", "7", "8", "9"]
  for (title, ticked, loops, figures) in answers {
    tab.click("{title}, fulfilled")
    expect tab.count(css(".goals .met")) == ticked and tab.is_visible("Fulfilled")
    expect ledger_lines(tab) == loops and tab.texts(css(".ledger dd")) == figures
  }

  tab.click("Next request")
  expect tab.texts(css(".letter h2")) == ["The Granary Hoist"]
  expect tab.texts(css(".seals [aria-current=true]")) == ["10"]
}

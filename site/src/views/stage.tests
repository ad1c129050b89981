import test_tabs { BrowserTab, css, wait }
import ../helpers { open_town, spot_of }
import ../rules/piece { Piece }
import ../rules/samples { honest_stream, mill_stream, penrose_stair }

with test_tabs

// The attribute of what's painted in this turn, counting from one.
fn painted(tab: BrowserTab, turn: Int, name: Str) -> Text? {
  tab.attribute(css("#picture > g:first-child > :nth-child({turn})"), name)
}

fn feet_of(transform: Str) -> (F64, F64) {
  words = transform.replace("translate(", "").replace(")", "").words().list()
  [x, y] = words.filter_map(word => word.to_float()) else panic("a translation has two numbers")
  (x, y)
}

// The piece whose middle is nearest to this point of the picture.
fn piece_at(pieces: [Piece], x: F64, y: F64) -> Int {
  distances = pieces.map(piece => {
    middle = spot_of(F64(piece.x), F64(piece.y), F64(piece.z) + F64(piece.rise()) / 2.0)
    (middle.0 - x).hypot(middle.1 - y)
  })

  distances.find(distances.min() else panic("there are pieces")) else panic("it's one of them")
}

test "in the page itself, every walker comes after the piece under their feet, for a whole lap" {
  set_time_limit(2m)
  pieces = penrose_stair()
  tab = open_town(pieces)
  var walked_on = Set<Int>()
  for _ in 0..10 {
    var seen = Set<Text>(), walkers = 0
    for turn in 1..=pieces.size + 3 {
      if painted(tab, turn, "data-piece") is some(piece) {
        seen.add(piece)
        continue
      }

      (x, y) = feet_of(painted(tab, turn, "transform") else panic("a figure has a place"))
      expect seen.has("{piece_at(pieces, x, y)}")
      walked_on.add(piece_at(pieces, x, y))
      walkers += 1
    }

    expect walkers == 3
    wait(500ms)
  }

  expect walked_on.size == pieces.size
}

test "zooming in and out can be put right by showing the whole town" {
  tab = open_town(penrose_stair())
  tab.click("Zoom in")
  expect (tab.attribute(css("#picture"), "transform") else "").ends_with("scale(1.4)")
  tab.click("Zoom out")
  tab.click("Zoom out")
  expect (tab.attribute(css("#picture"), "transform") else "").contains("scale(0.71")
  tab.click("Show the whole town")
  expect tab.attribute(css("#picture"), "transform") == "translate(0 0) scale(1)"
}

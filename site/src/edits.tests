import test_tabs
import ./helpers { open_town, press_all, remark, saved }
import ./rules/samples { lone_walkway, one, penrose_stair }

with test_tabs

test "a second loop is announced, even if it's just like the first" {
  twin = penrose_stair()[..9].map(piece => Piece { ..piece, x: piece.x + 9 })
  tab = open_town(penrose_stair() + twin)
  tab.press("up")
  expect remark(tab) == "Endless stair. Climbs 3 flights on every lap."
}

test "a piece that's two flights too high to join is built, and says so" {
  pieces = one(:walkway, 2, 0, -2) + lone_walkway()
  tab = open_town(pieces)
  tab.press("right")
  expect saved(tab).map(it => (it.kind, it.x, it.y, it.z))[2..] == [(:walkway, 1, 0, 0)]
  expect remark(tab) == "Nearly. This is 2 flights too high to join."
}

test "a piece with no room or no stone, and a move too far, are refused in words and leave no Undo" {
  set_time_limit(2m)
  full = List.filled_by(250, i => Piece { kind: :walkway, x: i % 25, y: i / 25, z: 0 })
  refusals: List<(List<Piece>, Text, Text)> = [
    (
      one(:walkway, 1, 0, 1) + lone_walkway(),
      "right",
      "Something is already there, as far as anyone can see.",
    ),
    (full, "right", "The town has no stone left. Take a piece away first."),
    (one(:walkway, 0, 0, 9999), ". u", "This structure can’t go any further from the ground."),
  ]

  (pieces, keys, words) = each(refusals)
  tab = open_town(pieces)
  press_all(tab, keys)
  expect remark(tab) == words and saved(tab) == pieces and tab.is_disabled("Undo")
}

import ../rules/network { Link, Stop }
import ../rules/old_town { old_town }
import ../rules/piece { Piece }
import ../rules/request { Request }
import ../rules/samples {
  Move, Shortcuts, after_moves, four_mills, honest_stream, lifted_belfries, penrose_stair,
  undecided_stream, with_shortcuts,
}

fn print_of(pieces: [Piece], title: Str) -> Text {
  Print { id: "", title, town: Town.ready_made(pieces), palette: :sepia }.svg()
}

test "a print's caption counts what works in the town" {
  expect print_of(old_town(), "Old").contains(
    ">2 endless stairs · 1 endless stream · 1 turning wheel · 4 residents going downhill both ways<"
  )
  expect print_of(penrose_stair(), "Stair").contains(">1 endless stair<")
  expect print_of(four_mills(), "Mills").contains(">1 endless stream · 1 turning wheel<")
  expect print_of(honest_stream(), "Ring").contains(">A town that is, regrettably, possible<")
}

test "a ring that falls further than it rises isn't captioned as possible" {
  expect print_of(undecided_stream(), "Ring")
    .contains(">An impossible town, with nothing to show for it<")
}

// If some loop doesn't sum to zero, then there's no end to how far down one can walk.
fn has_no_bottom(links: [Link]) -> Bool {
  var lowest = Map<Stop, Int>()
  for _ in 0..=links.size {
    before = copy lowest
    for link in links {
      reached = (lowest.get(link.from) else 0) + link.rise
      if reached < (lowest.get(link.to) else 0) { lowest[link.to] = reached }
    }

    if lowest == before { return false }
  }

  true
}

test "a town is captioned as possible just if all its loops sum to zero" (
  shortcuts: Shortcuts,
  moves: List<Move>,
) {
  for start in [honest_stream(), undecided_stream(), penrose_stair()] {
    ledger = Ledger.of(after_moves(with_shortcuts(start, shortcuts), moves))
    expect caption(ledger).contains("regrettably") == not has_no_bottom(ledger.survey.network.links)
  }
}

test "a print has every piece and every walker" {
  svg = print_of(penrose_stair(), "Stair")
  expect svg.split_text("<g>").list().size - 1 == 10
  expect svg.split_text("<g transform").list().size - 1 == 3
}

// One <g> of the town in a print. Only a figure's is moved to an origin.
data Group { origin: Text?, paths: List<Text> }

fn groups_in(svg: Str) -> List<Group> {
  svg.replace("'", "\"").split_text("<g").list()[1..].filter(it => it.contains("<path")).map(it => {
    group = it.cut_text("</g>").0
    Group {
      origin: group.strip_prefix(` transform="translate(`).map(rest => rest.cut(')').0),
      paths: group.split_text(` d="`).list()[1..].map(rest => rest.cut('"').0),
    }
  })
}

// The scene's claims put its figures on the right layers, so the file has to keep to its order.
fn check_order(pieces: [Piece]) {
  scene = Scene.of(Ledger.of(pieces))
  var expected = List<Group>()
  for i, figures in scene.figures(posed_at(scene)) {
    expected.push(Group { origin: none, paths: scene.layers[i].shapes.map(it => it.path) })
    for figure in figures {
      expected.push(Group { origin: figure.origin.text(), paths: figure.shapes.map(it => it.path) })
    }
  }

  expect groups_in(print_of(pieces, "Town")) == expected
}

test "a print has each layer and then its figures, just as the scene does" {
  for pieces in [old_town(), four_mills(), lifted_belfries()]
      + Request.all.map(request => request.plan()) {
    check_order(pieces)
  }
}

test "a print of a generated town has each layer and then its figures, just as the scene does" (
  moves: List<Move>,
) {
  check_order(after_moves(penrose_stair(), moves))
}

test "in a print of one house, the resident is painted last" {
  groups = groups_in(print_of([Piece { kind: :house, x: 0, y: 0, z: 0 }], "Home"))
  expect groups.map(group => group.origin) == [none, some("0.0 15.4")]
}

test "a print catches a rider in the cage, and paints them after its floor" {
  pieces = lifted_belfries()
  groups = groups_in(print_of(pieces, "Lift"))

  // Halfway up the lift at (0, 1, 0), the middle of the cage's floor is at (-63.2, -72).
  floor = "M-63.2 -81.1L-47.4 -72.0L-63.2 -62.9L-79.0 -72.0Z"
  cage = groups.find_where(group => group.paths.has(floor)) else panic("the cage is halfway up")
  expect groups[cage + 1..].any(group => group.origin == "-63.2 -72.0")
  expect print_of(pieces, "Lift")
    .contains(">1 endless stream · 1 turning wheel · 3 residents going downhill both ways<")
}

test "a title can't put markup in the file" {
  svg = print_of([], "<script>Up & up")
  expect svg.contains("&lt;script&gt;Up &amp; up") and not svg.contains("<script")
}

// The size that a title's letters have in the file.
fn letter_size(title: Str) -> Int {
  before = print_of([], title).cut_text("\">{title}</text>").0
  (before.cut_last('"').1 else "").to_int() else panic("the title's last attribute is its size")
}

test "a long title in Japanese fits on the sheet" {
  // Each of these letters is as wide as it's high, and the sheet is 1200 wide.
  expect 40 * letter_size("階".repeat(40)) <= 1200
}

test "a title of any length is no wider than the picture, and is larger than its caption" {
  length = each(1..=max_title_length)
  size = letter_size(each("階", "W").repeat(length))
  expect length * size <= 1080 and size > 21
}

import ../rules/old_town { old_town }
import ../rules/piece { Piece }
import ../rules/samples { four_mills, honest_stream, penrose_stair }

fn print_of(pieces: [Piece], title: Str) -> Text {
  Print { id: "", title, town: Town.ready_made(pieces), palette: :sepia }.svg()
}

test "a print's caption counts what works in the town" {
  expect print_of(old_town(), "Old").contains(
    ">2 endless stairs · 1 endless stream · 1 turning wheel · 4 residents going downhill both ways<"
  )
  expect print_of(penrose_stair(), "Stair").contains(">1 endless stair<")
  expect print_of(four_mills(), "Mills").contains(">1 endless stream · 1 turning wheel<")
  expect print_of(honest_stream(), "Ring").contains(">A town that is, regrettably, possible<")
}

test "a print has every piece and every walker" {
  svg = print_of(penrose_stair(), "Stair")
  expect svg.split_text("<g>").list().size - 1 == 10
  expect svg.split_text("<g transform").list().size - 1 == 3
}

test "a title can't put markup in the file" {
  svg = print_of([], "<script>Up & up")
  expect svg.contains("&lt;script&gt;Up &amp; up") and not svg.contains("<script")
}

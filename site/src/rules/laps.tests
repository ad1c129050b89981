import ./ledger { Ledger }
import ./piece { Piece }
import ./request { Request }
import ./samples { Shortcuts, penrose_stair, square_by_the_stair, with_shortcuts }

fn gains(pieces: [Piece]) -> List<Int> { Ledger.of(pieces).laps.found.map(it => it.gain).sorted() }

test "a shortcut across a loop makes three: the two halves, and the whole" {
  expect gains(Request.belfries.plan()) == [27]
  expect gains(Request.belfries.plan() + [Piece { kind: :walkway, x: 3, y: 1, z: 12 }])
    == [12, 15, 27]
}

// Whether the loop was found, starting from any of its steps.
fn is_among(laps: Laps, links: [Link]) -> Bool {
  laps.found.any(
    it => it.circuit.links.size == links.size and links.all(link => it.circuit.links.has(link))
  )
}

test "any loop that a downhill wander closes has been found" (
  shortcuts: Shortcuts,
  turns: List<u8>,
) {
  for request in Request.all {
    ledger = Ledger.of(with_shortcuts(request.plan(), shortcuts))
    expect not ledger.laps.is_cut_short()
    network = ledger.survey.network
    var way: List<Link> = [ledger.survey.endless[0].circuit.links[0]]
    for step in 0..200 {
      last = way[way.size - 1]
      exits = network.exits_from(last.to).filter(link => link.rise <= 0 and link.to != last.from)
      if exits.is_empty() { break }
      turn = if turns.is_empty() { 0 } else { Int(turns[step % turns.size]) }
      next = exits[turn % exits.size]
      way.push(next)
      start = way.find_where(link => link.from == next.to) else continue
      if way[start..].any(link => link.rise < 0) { expect is_among(ledger.laps, way[start..]) }
      break
    }
  }
}

test "a wide square cuts the search short, and the listed loops still count" {
  expect not Ledger.of(penrose_stair() + square_by_the_stair(4)).laps.is_cut_short()
  ledger = Ledger.of(penrose_stair() + square_by_the_stair(15))
  expect ledger.laps.is_cut_short()
  expect ledger.all_loops(:path).any(found => found.gain == 3)
}

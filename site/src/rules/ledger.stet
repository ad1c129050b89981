// All that's known about a town, and the figures that the page reports.
import ./circuit { Circuit }
import ./errand { Errand, errands }
import ./grid { Medium, Point }
import ./network { Viewpoint }
import ./piece { Kind, Piece, Side }
import ./survey { Endless, Survey, medium_of }

pub data Ledger { pieces: List<Piece>, viewpoint: Viewpoint, survey: Survey, errands: List<Errand> }

pub fn Ledger.of(pieces: [Piece], viewpoint: Viewpoint = :front) -> Ledger {
  survey = Survey.of(pieces, viewpoint)
  Ledger { pieces, viewpoint, errands: errands(pieces, survey.network), survey }
}

pub fn Ledger.count(self, kind: Kind) -> Int { @pieces.count(piece => piece.kind == kind) }

pub fn Ledger.merry_residents(self) -> Int { @errands.count(it => it.is_downhill_both_ways()) }

// The endless stairs, or the endless streams.
pub fn Ledger.loops(self, medium: Medium) -> List<Endless> {
  @survey.endless.filter(found => medium_of(@pieces, found.circuit) == medium)
}

// The positions of the pieces of this kind that a loop passes through.
pub fn Ledger.pieces_on(self, circuit: Circuit, kind: Kind) -> List<Int> {
  circuit.pieces().filter(index => @pieces[index].kind == kind)
}

// The two ends of each join that's made by appearances alone.
pub fn Ledger.false_joins(self) -> List<(Point, Point)> {
  @survey.network.links.filter_map(link => {
    facing = try link.facing
    here = @pieces[link.from.piece].end(Side { deck: link.from.deck, facing }).point
    there = @pieces[link.to.piece].end(Side { deck: link.to.deck, facing: facing.opposite() }).point
    if here != there and facing is :south_east | :south_west { (here, there) } else { none }
  })
}

pub type LoopKind = stair | stream | idle

pub data Entry { kind: LoopKind, title: Text, detail: Text }

// One entry for each loop that was found.
pub fn Ledger.entries(self) -> List<Entry> {
  stairs = @loops(:path).map(found => Entry {
    kind: :stair,
    title: "Endless stair",
    detail: "Climbs {flights(found.gain)} on every lap.",
  })

  streams = @loops(:water).map(found => Entry {
    kind: :stream,
    title: "Endless stream",
    detail: "Falls {flights(found.gain)} on every lap, and turns {wheels(@pieces_on(found.circuit, :wheel).size)}.",
  })

  stairs + streams + @survey.idle.map(idle_entry)
}

fn idle_entry(circuit: Circuit) -> Entry {
  sums = "Rises {circuit.rises()} and falls {circuit.falls()}"
  if circuit.rises() == circuit.falls() {
    Entry { kind: :idle, title: "Merely possible loop", detail: "{sums}, which sums to zero." }
  } else {
    Entry { kind: :idle, title: "Undecided loop", detail: "{sums}. It has to slope one way only." }
  }
}

fn flights(count: Int) -> Text { count.with_noun("flight", "flights") }

fn wheels(count: Int) -> Text {
  if count == 0 { "no wheel" } else { count.with_noun("wheel", "wheels") }
}

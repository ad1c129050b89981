// All that's known about a town, and the figures that the page reports.
import ./circuit { Circuit }
import ./errand { Errand, errands, is_merry }
import ./grid { Medium, Point }
import ./laps { Laps }
import ./network { Viewpoint }
import ./piece { Kind, Piece, Side }
import ./power { Power }
import ./survey { Endless, Survey, is_honest, medium_of, rises_add_up }

pub type Ledger {
  pub readonly pieces: List<Piece>,
  pub readonly viewpoint: Viewpoint,
  pub readonly survey: Survey,
  pub readonly laps: Laps,
  pub readonly power: Power,
  pub readonly errands: List<Errand>,
}
  claim @power.running.is_empty() or not @survey.turning.is_empty()
  claim every lift in @power.running { 0 <= lift < @pieces.size }
  claim @errands == errands(@pieces, @survey.network.with_rides(@power.running))

pub fn Ledger.of(pieces: [Piece], viewpoint: Viewpoint = :front) -> Ledger {
  claim result.pieces == pieces and result.viewpoint == viewpoint
  claim identical(result.survey, Survey.of(pieces, viewpoint))
  claim identical(result.laps, Laps.of(result.survey.network, result.survey.endless))
  claim identical(result.power, Power.of(pieces, result.survey))
  claim result.errands == errands(pieces, result.survey.network.with_rides(result.power.running))

  // A resident goes between a lift's foot and its top only if it runs, and no loop ever does.
  claim every errand in result.errands {
    every link in errand.there + errand.back {
      if link.facing is none and pieces[link.from.piece].kind == :lift {
        result.power.running.has(link.from.piece) and link.rise == 0
      }
    }
  }

  claim every link in result.survey.network.links {
    link.facing is not none or pieces[link.from.piece].kind != :lift
  }

  claim if viewpoint == :aside {
    result.power.running.is_empty() and result.power.spinning.is_empty()
  }

  // Nothing impossible is found in a town that could really be built.
  claim if viewpoint == :aside or is_honest(pieces, result.survey.network.links) {
    not result.has_wonder()
  }

  survey = Survey.of(pieces, viewpoint)
  power = Power.of(pieces, survey)
  outings = errands(pieces, survey.network.with_rides(power.running))
  prove every errand in outings {
    if is_honest(pieces, survey.network.links) { not is_merry(errand) }
  } by {
    if is_merry(errand) {
      rises_add_up(pieces, errand.there)
      rises_add_up(pieces, errand.back)
    }
  }

  Ledger {
    pieces,
    viewpoint,
    errands: outings,
    laps: Laps.of(survey.network, survey.endless),
    power,
    survey,
  }
}

// The town has an endless loop, or a resident who walks downhill both ways.
pub spec fn Ledger.has_wonder(self) -> Bool {
  @survey.endless.size > 0 or @laps.found.size > 0 or any errand in @errands { is_merry(errand) }
}

pub fn Ledger.count(self, kind: Kind) -> Int { @pieces.count(piece => piece.kind == kind) }

// The positions of the pieces of this kind that came with a request.
pub fn Ledger.given(self, kind: Kind) -> List<Int> {
  claim every index: Int {
    result.has(index)
      == (0 <= index < @pieces.size and @pieces[index].kind == kind and @pieces[index].is_given)
  }

  var found = List<Int>()
  for index, piece in @pieces {
    if piece.kind == kind and piece.is_given { found.push(index) }
  }

  found
}

pub fn Ledger.merry_residents(self) -> Int {
  claim result == @errands.count(errand => is_merry(errand))

  @errands.count(it => it.is_downhill_both_ways())
}

// What the residents would do if the given lifts stood still, and all else were as it is.
pub fn Ledger.errands_without_given_lifts(self) -> List<Errand> {
  claim if every lift in @power.running { not @pieces[lift].is_given } { result == @errands }

  own_lifts = @power.running.filter(lift => not @pieces[lift].is_given)
  errands(@pieces, @survey.network.with_rides(own_lifts))
}

// The endless stairs, or the endless streams.
pub fn Ledger.loops(self, medium: Medium) -> List<Endless> {
  @survey.endless.filter(found => medium_of(@pieces, found.circuit) == medium)
}

// The same with the longer ways round too, which aren't listed. A loop may be given twice.
pub fn Ledger.all_loops(self, medium: Medium) -> List<Endless> {
  @loops(medium) + @laps.found.filter(found => medium_of(@pieces, found.circuit) == medium)
}

// The positions of the pieces of this kind that a loop passes through.
pub fn Ledger.pieces_on(self, circuit: Circuit, kind: Kind) -> List<Int> {
  circuit.pieces().filter(index => @pieces[index].kind == kind)
}

// The two ends of each join that's made by appearances alone.
pub fn Ledger.false_joins(self) -> List<(Point, Point)> {
  @survey.network.links.filter_map(link => {
    facing = try link.facing
    here = @pieces[link.from.piece].end(Side { deck: link.from.deck, facing }).point
    there = @pieces[link.to.piece].end(Side { deck: link.to.deck, facing: facing.opposite() }).point
    if here != there and facing is :south_east | :south_west { (here, there) } else { none }
  })
}

// Whether any of the loops that it lists is broken in this other view of the same town.
pub fn Ledger.loses_loops_in(self, other: Ledger) -> Bool {
  steps = Set.of(other.survey.network.links)
  listed = @survey.endless.map(found => found.circuit) + @survey.idle
  listed.any(circuit => not circuit.links.all(link => steps.has(link)))
}

pub type LoopKind = stair | stream | idle

pub data Entry { kind: LoopKind, title: Text, detail: Text }

// One entry for each loop that was found.
pub fn Ledger.entries(self) -> List<Entry> {
  stairs = @loops(:path).map(found => Entry {
    kind: :stair,
    title: "Endless stair",
    detail: "Climbs {flights(found.gain)} on every lap.",
  })

  streams = @loops(:water).map(found => Entry {
    kind: :stream,
    title: "Endless stream",
    detail: "Falls {flights(found.gain)} on every lap, and turns {wheels(@pieces_on(found.circuit, :wheel).size)}.",
  })

  stairs + streams + @survey.idle.map(idle_entry)
}

// One line for each works whose lifts are stopped.
pub fn Ledger.stoppages(self) -> List<Text> {
  @power.works.filter(works => not works.can_lift()).map(works => {
    has = works.turning_wheels.with_noun("turning wheel", "turning wheels")
    "This works has {has}, and needs {works.lifts}."
  })
}

fn idle_entry(circuit: Circuit) -> Entry {
  sums = "Rises {circuit.rises()} and falls {circuit.falls()}"
  if circuit.rises() == circuit.falls() {
    Entry { kind: :idle, title: "Merely possible loop", detail: "{sums}, which sums to zero." }
  } else {
    Entry { kind: :idle, title: "Undecided loop", detail: "{sums}. It has to slope one way only." }
  }
}

fn flights(count: Int) -> Text { count.with_noun("flight", "flights") }

fn wheels(count: Int) -> Text {
  if count == 0 { "no wheel" } else { count.with_noun("wheel", "wheels") }
}

// What the townspeople ask for, from the barely impossible to the outrageous.
import json { Json }
import ./goal { Goal }
import ./ledger { Ledger }
import ./piece { Kind, Piece }
import ./plans

pub table Request | title: Str                | client: Str                    | first_tool: Kind {
  missing_flight  | "The Missing Flight"      | "Brother Anselm"               | :stair
  both_ways       | "Downhill Both Ways"      | "Widow Pell"                   | :stair
  mill            | "The Miller’s Thirst"     | "Odo the miller"               | :channel
  triangle        | "Three Right Angles"      | "Dr. Lucasta Vane, geometer"   | :walkway
  great_fall      | "The Great Fall"          | "the Board of Waterworks"      | :channel
  restless        | "No Rest for the Pious"   | "the Abbess"                   | :stair
  guild           | "One Stream, Three Mills" | "the Guild of Millers"         | :channel
  belfries        | "The Rival Belfries"      | "the bell-ringers"             | :walkway
  knot            | "The Mayor’s Knot"        | "Her Worship the Mayor"        | :channel
  granary         | "The Granary Hoist"       | "Mistress Tare, corn chandler" | :channel
  doctor          | "Doctor’s Orders"         | "Dr. Osric Fenn, physician"    | :channel
  almshouses      | "Two Lifts, One Wheel"    | "the Almshouse Trustees"       | :channel
}

pub Request is Json

pub table Request.letter(self) -> Str {
  :missing_flight => "We have vowed to climb until we reach the top, and would rather that were never. Our stair lacks one flight."
  :both_ways      => "My sister walks down to see me every day, and then has to climb home. At her age! Kindly finish the way round, so that neither of us ever goes up."
  :mill           => "I have a wheel and no river. Lead the water on from below my wheel, always level or falling, until it arrives above it. Don’t tell me how."
  :triangle       => "My colleagues say that no triangle has three right angles. Here is one side. Run two level walkways from its top to its foot, and I shall invite them to lunch."
  :great_fall     => "The Board has paid for a waterfall, and neglected to order any water. Have it drain through the wheel, and then downhill to its own top."
  :restless       => "The brothers have been loitering on the level parts. I want steps on every side, and nowhere to stand but the four corners."
  :guild          => "Each of our three members insists on being upstream of the other two. We trust that this presents no difficulty."
  :belfries       => "Each of our towers must be reached by climbing from the top of the other. And we live here, so please spare our knees."
  :knot           => "For my jubilee I want a stair without a top, woven through a river without a source. Everybody says that it can’t be done, so Tuesday would suit."
  :granary        => "I hear that a wheel can do more than light windows. Mine is dry, and my lift was put up two storeys above it, by a man who has since left town. Make them both go."
  :doctor         => "I have forbidden two patients to climb, and prescribed each a daily visit to the other. Endless stairs make them giddy, so it must be the lift that they depend on."
  :almshouses     => "Our founder left us three pensioners, two lifts on one axle, and a single wheel. The will says that nobody is to climb, and that the lifts are to be the reason."
}

// A nudge from the surveyor, which gives away less than the sketch does.
pub table Request.tip(self) -> Str {
  :missing_flight => "Point at the gap, and click when you see two gold sparks."
  :both_ways      => "Carry on from the front corner. Two more flights up, and some walkways, will do it."
  :mill           => "The wheel drops one flight. A loop closes only on a multiple of three, so add cascades."
  :triangle       => "Build from the top of the tower toward the viewer, and turn once."
  :great_fall     => "Lead the water away from the viewer, and it creeps up the screen as it falls."
  :restless       => "The two sides that climb toward the viewer have to be much the longest."
  :guild          => "Start below any wheel, and count the flights that it takes to line up with the next."
  :belfries       => "The houses stand at different heights. Use a stair to line up with each."
  :knot           => "Lay the stream first. It’s level all the way between the bridges, and so is the path."
  :granary        => "Close the stream, and then lead axles from the wheel’s side. They can’t climb, but they only have to seem to reach the lift’s foot."
  :doctor         => "Lead a path from the lift’s top down past both doors to its foot, with a drop between the houses. Keep the axles to the other side, since no bridge crosses them."
  :almshouses     => "Two lifts need two turning wheels. Put your own three flights downstream of theirs, and its axles will line up too."
}

pub table Request.thanks(self) -> Str {
  :missing_flight => "Bless you. We expect to be some time."
  :both_ways      => "We have bought a toboggan."
  :mill           => "It turns! I shall not look at it from the side."
  :triangle       => "Two of them have resigned. It was a lovely lunch."
  :great_fall     => "The Board notes that the water is the same water, and is delighted at the saving."
  :restless       => "They are exhausted, and have got nowhere. It is just what I hoped for."
  :guild          => "All three are upstream. The minutes record a silence."
  :belfries       => "Each tower now looks down on the other, and there is peace."
  :knot           => "I hereby name you Surveyor of Appearances, a post above mine, and also below it."
  :granary        => "The sacks go up, and the water goes down, and neither ever runs out."
  :doctor         => "Both are thriving on the exercise, of which there is none."
  :almshouses     => "The pensioners have been going downhill for weeks, and have never looked better."
}

pub fn Request.goals(self) -> List<Goal> {
  match self {
    :missing_flight => [:endless_stair(6)]
    :both_ways => [:merry_residents]
    :mill => [:one_loop_through_given(:wheel)]
    :triangle => [:one_loop_through_given(:tower), :no_stairs]
    :great_fall => [
      :one_loop_through_given(:waterfall), :one_loop_through_given(:wheel), :endless_stream(18),
    ]
    :restless => [:restless_stair, :one_loop_through_given(:stair)]
    :guild => [:one_loop_through_given(:wheel), :endless_stream(9)]
    :belfries => [:one_loop_through_given(:tower), :merry_residents]
    :knot => [:knot, :one_loop_through_given(:wheel), :merry_residents]
    :granary => [:given_wheels_turn, :given_lifts_run]
    :doctor | :almshouses => [:given_wheels_turn, :given_lifts_run, :lifted_residents]
  }
}

pub fn Request.plan(self) -> List<Piece> {
  mason = match self {
    :missing_flight => plans.missing_flight()
    :both_ways => plans.both_ways()
    :mill => plans.mill()
    :triangle => plans.triangle()
    :great_fall => plans.great_fall()
    :restless => plans.restless()
    :guild => plans.guild()
    :belfries => plans.belfries()
    :knot => plans.knot()
    :granary => plans.granary()
    :doctor => plans.doctor()
    :almshouses => plans.almshouses()
  }

  mason.pieces
}

pub fn Request.given(self) -> List<Piece> { @plan().filter(piece => piece.is_given) }

pub fn Request.is_met(self, ledger: Ledger) -> Bool {
  claim result == every goal in @goals() { goal.is_met(ledger) }

  // Every request calls for something impossible.
  claim if result { ledger.has_wonder() }

  @goals().all(goal => goal.is_met(ledger))
}

pub fn Request.next(self) -> Request? { Request.all.get(Int(self) + 1) }

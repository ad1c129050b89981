// Changing the open town by a piece or a structure at a time. Each edit is refused in words, or is
// one step of Undo with its own remark.
import ./history
import ./remarks { Findings }
import ./rules/piece { Piece }
import ./rules/sites { near_miss }
import ./rules/town { Shift }
import ./workshop

// Returns false if the piece was refused.
pub fn build(piece: Piece) -> Bool {
  var changed = copy workshop.town
  changed.add(piece) catch refusal {
    remarks.say(refusal.message)
    return false
  }

  before = findings()
  history.take_step(changed)
  news = remarks.news(before, findings())
  remarks.say(news else near_miss(piece, workshop.loose).map(remarks.nearly) else "")
  true
}

// Raises or lowers the structure of the piece at `index`.
pub fn shift(index: Int, way: Shift) {
  var changed = copy workshop.town
  changed.shift(index, way) catch refusal { return remarks.say(refusal.message) }
  before = findings()
  history.take_step(changed)
  remarks.say(remarks.news(before, findings()) else "")
}

pub fn erase(index: Int) {
  var changed = copy workshop.town
  changed.remove(index) catch refusal { return remarks.say(refusal.message) }
  history.take_step(changed)
  remarks.clear()
}

fn findings() -> Findings {
  Findings { meets_request: workshop.meets_request, entries: workshop.ledger.entries() }
}

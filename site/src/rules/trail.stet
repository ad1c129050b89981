// What Undo and Redo remember of one town.
import extra/undo { History }
import ./town { Town, max_pieces }

// Its steps lead to `town`. If another tab has made that into something else they no longer apply,
// since taking one would wipe out that tab's work.
pub type Trail { history: History<Town> = History.new(max_steps: 1000), town: Town = Town() }
  // It has room to take back the erasing of every piece of a full town.
  claim @history.max_steps >= max_pieces

pub fn Trail.new() -> Trail { Trail {} }

pub fn Trail.record(edit self, before: Town, after: Town) {
  if before != @town { @history.clear() }
  @history.record(before)
  @town = after
}

pub fn Trail.can_undo(self, now: Town) -> Bool { now == @town and @history.can_undo() }
pub fn Trail.can_redo(self, now: Town) -> Bool { now == @town and @history.can_redo() }

// These two return the town as it should become.
pub fn Trail.undo(edit self, now: Town) -> Town? {
  if now == @town and @history.undo(edit @town) { @town } else { none }
}

pub fn Trail.redo(edit self, now: Town) -> Town? {
  if now == @town and @history.redo(edit @town) { @town } else { none }
}

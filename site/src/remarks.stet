// The line on the stage about whatever was done last, and the words for what a change has done.
import ./rules/ledger { Entry }

pub var latest = ""

pub fn say(text: Str) { @latest = text }
pub fn clear() { @latest = "" }

// All that's worth announcing about a town, if it's new.
pub data Findings { meets_request: Bool, entries: List<Entry> }

pub fn news(before: Findings, after: Findings) -> Text? {
  if after.meets_request and not before.meets_request { return "The request is fulfilled!" }
  entry = try new_entry(before.entries, after.entries)
  "{entry.title}. {entry.detail}"
}

// Two loops may read the same, so this goes by how many there are of each.
fn new_entry(before: [Entry], after: [Entry]) -> Entry? {
  after.first_where(entry => after.count(it => it == entry) > before.count(it => it == entry))
}

// For a piece that would join if it were this many flights higher.
pub fn nearly(flights: Int) -> Text {
  way = if flights > 0 { "low" } else { "high" }
  "Nearly. This is {flights.abs().with_noun("flight", "flights")} too {way} to join."
}

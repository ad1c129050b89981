// Moving between the player's own town and the requests.
import ./career
import ./cursor
import ./rules/request { Request }
import ./toolbox
import ./workshop

pub table Section | label: Str {
  own_town        | "Your town"
  requests        | "Requests"
}

pub live section = if career.open_request is none { Section.own_town } else { Section.requests }

// The tab for the requests goes back to the one that was open last.
var last_request = career.open_request

pub fn select(chosen: Section) {
  match chosen {
    :own_town => open(none)
    :requests => open(@last_request else career.first_unfulfilled else Request.all[0])
  }
}

pub fn open(request: Request?) {
  if request == career.open_request { return }
  career.set_open_request(request)
  workshop.arrive()
  cursor.hide()
  if request is some(opened) {
    @last_request = opened
    toolbox.pick_afresh(opened.first_tool)
  }
}

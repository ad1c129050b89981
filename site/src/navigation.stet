// Moving between the player's own town, the requests and the prints.
import ./camera
import ./career
import ./cursor
import ./remarks
import ./rules/request { Request }
import ./rules/piece { Piece }
import ./rules/town { Town }
import ./sightline
import ./sketch
import ./sweeping
import ./toolbox

pub table Section | label: Str {
  own_town        | "Your town"
  requests        | "Requests"
  prints          | "Prints"
}

var shows_prints = false

pub live section = if @shows_prints {
  Section.prints
} else if career.open_request is none {
  Section.own_town
} else {
  Section.requests
}

// The tab for the requests goes back to the one that was open last.
var last_request = career.open_request

pub fn select(chosen: Section) {
  match chosen {
    :own_town => open(none)
    :requests => open(@last_request else career.first_unfulfilled else Request.all[0])
    :prints => @shows_prints = true
  }
}

pub fn open(request: Request?) {
  @shows_prints = false
  if request == career.open_request { return }
  career.set_open_request(request)

  // Whatever was showing for the town before this one is put away.
  remarks.clear()
  sketch.put_away()
  camera.show_all()
  sightline.return_at_once()
  cursor.hide()
  if request is some(opened) {
    @last_request = opened
    toolbox.pick_afresh(opened.first_tool)
  }
}

pub action offer_to_adopt(town: Town) {
  skip if running

  if await sweeping.ask("Replace your town with this one?", "Replace") { adopt(town) }
}

// Makes a print's town the player's own, with nothing in it that has to stay.
pub fn adopt(town: Town) {
  open(none)
  sightline.return_at_once()
  sweeping.start_over(Town.ready_made(town.pieces.map(piece => Piece { ..piece, is_given: false })))
  remarks.say("This is your town now. Undo brings back the one before.")
}

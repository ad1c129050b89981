// Building with the pointer.
import page
import ./art/aim { deck_under, piece_under, site_under }
import ./art/frame { Frame }
import ./art/lens { Dot }
import ./camera
import ./cursor
import ./double_clicks
import ./rules/network { Stop }
import ./rules/sites { Site, sites }
import ./toolbox
import ./workshop

// What a click would do.
pub type Aim = build(Site) | visit(Stop) | erase(piece: Int) | nothing

// Where a pointer and the stage are in the window. The picture may move under a pointer that
// rests, so what it points at is always worked out afresh.
pub data Pointer { pixel: Dot, stage: Frame }

// `event` is one that the stage has heard.
pub fn Pointer.of(event: PointerEvent) -> Pointer {
  (left, top) = (event.client_x - event.x, event.client_y - event.y)
  Pointer {
    pixel: Dot { x: event.client_x, y: event.client_y },
    stage: Frame.from_corner(left, top, event.width, event.height),
  }
}

var mouse: Pointer? = none

// The stage moves under a resting mouse if the page is scrolled or the window resized.
task follow_stage {
  run while @mouse is not none

  await page.watch_rect("#town", found => {
    box = found else return hover(none)
    if edit @mouse is some(resting) {
      resting.stage = Frame.from_corner(box.x, box.y, box.width, box.height)
    }
  })
}

pub live open_sites: List<Site> = if toolbox.is_erasing {
  []
} else {
  sites(workshop.town, workshop.loose, toolbox.tool)
}

pub live aim = if @mouse is some(pointer) { aim_of(pointer) } else { Aim.nothing }

fn aim_of(pointer: Pointer) -> Aim {
  dot = camera.dot_under(pointer.pixel, pointer.stage)
  layers = workshop.scene.layers
  if toolbox.is_erasing { return :erase(piece_under(layers, dot) else return :nothing) }
  if site_under(layers, @open_sites, workshop.loose, dot) is some(site) { return :build(site) }
  if deck_under(layers, dot) is some(stop) { return :visit(stop) }
  if piece_under(layers, dot) is not none { return :nothing }
  (x, y) = dot.ground_cell()
  piece = toolbox.tool.standing_at(x, y) else return :nothing
  if workshop.town.has_room_for(piece) { :build(Site { piece, from: none }) } else { :nothing }
}

pub fn hover(pointer: Pointer?) { @mouse = pointer }

pub fn tap(pointer: Pointer) {
  match aim_of(pointer) {
    :build(site) => build(site)
    :visit(stop) => visit(stop)
    :erase(piece) => workshop.erase(piece)
    :nothing => {}
  }
}

fn visit(stop: Stop) {
  if cursor.show_on(workshop.town.pieces[stop.piece], stop.deck) { double_clicks.note_jump() }
}

// The cursor follows along unseen, so that the keys can carry on from here.
fn build(site: Site) {
  if not workshop.build(site.piece) { return }
  cursor.put_on(site.piece, site.from.map(end => site.piece.deck_beyond(end)) else :lower)
  cursor.hide()
}

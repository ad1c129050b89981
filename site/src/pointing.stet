// Building with the pointer.
import page
import ./art/aim { deck_under, piece_under, site_under }
import ./camera
import ./cursor
import ./double_clicks
import ./edits
import ./rules/network { Stop }
import ./rules/sites { Site, sites }
import ./toolbox
import ./viewport { Pixel }
import ./workshop

// What a click would do.
pub type Aim = build(Site) | visit(Stop) | erase(piece: Int) | nothing

// The picture may move under a mouse that rests, so what it points at is always worked out afresh.
var mouse: Pixel? = none

// The stage moves too, if the page is scrolled or the window resized.
task follow_stage {
  run while @mouse is not none

  await page.watch_rect("#town", found => if found is none { leave() } else { camera.measure() })
}

pub live open_sites: List<Site> = if toolbox.is_erasing {
  []
} else {
  sites(workshop.town, workshop.loose, toolbox.tool)
}

pub live aim = if @mouse is some(pixel) { aim_of(pixel) } else { Aim.nothing }

fn aim_of(pixel: Pixel) -> Aim {
  dot = camera.dot_under(pixel)
  layers = workshop.scene.layers
  if toolbox.is_erasing { return :erase(piece_under(layers, dot) else return :nothing) }
  if site_under(layers, @open_sites, workshop.loose, dot) is some(site) { return :build(site) }
  if deck_under(layers, dot) is some(stop) { return :visit(stop) }
  if piece_under(layers, dot) is not none { return :nothing }
  (x, y) = dot.ground_cell()
  piece = toolbox.tool.standing_at(x, y) else return :nothing
  if workshop.town.has_room_for(piece) { :build(Site { piece, from: none }) } else { :nothing }
}

// Once the mouse has arrived, `follow_stage` does the measuring.
pub fn hover(pixel: Pixel) {
  if @mouse is none { camera.measure() }
  @mouse = pixel
}

pub fn leave() { @mouse = none }

pub fn tap(pixel: Pixel) {
  camera.measure()
  match aim_of(pixel) {
    :build(site) => build(site)
    :visit(stop) => visit(stop)
    :erase(piece) => edits.erase(piece)
    :nothing => {}
  }
}

fn visit(stop: Stop) {
  if not cursor.would_be_seen_on(stop) { double_clicks.note_jump() }
  cursor.show_on(workshop.town.pieces[stop.piece], stop.deck)
}

// The cursor follows along unseen, so that the keys can carry on from here.
fn build(site: Site) {
  if not edits.build(site.piece) { return }
  cursor.put_on(site.piece, site.from.map(end => site.piece.deck_beyond(end)) else :lower)
  cursor.hide()
}

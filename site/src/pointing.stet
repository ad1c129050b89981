// Building with the pointer.
import ./art/aim { deck_under, piece_under, site_under }
import ./art/lens { Dot }
import ./cursor
import ./rules/network { Stop }
import ./rules/sites { Site, sites }
import ./toolbox
import ./workshop

// What a click would do.
pub type Aim = build(Site) | visit(Stop) | erase(piece: Int) | nothing

var pointer: Dot? = none

pub live open_sites: List<Site> = if toolbox.is_erasing {
  []
} else {
  sites(workshop.town, workshop.loose, toolbox.tool)
}

pub live aim = if @pointer is some(dot) { aim_at(dot) } else { Aim.nothing }

fn aim_at(dot: Dot) -> Aim {
  layers = workshop.scene.layers
  if toolbox.is_erasing { return :erase(piece_under(layers, dot) else return :nothing) }
  if site_under(layers, @open_sites, workshop.loose, dot) is some(site) { return :build(site) }
  if deck_under(layers, dot) is some(stop) { return :visit(stop) }
  if piece_under(layers, dot) is not none { return :nothing }
  (x, y) = dot.ground_cell()
  piece = toolbox.tool.standing_at(x, y) else return :nothing
  if workshop.town.has_room_for(piece) { :build(Site { piece, from: none }) } else { :nothing }
}

pub fn hover(dot: Dot?) { @pointer = dot }

pub fn tap(dot: Dot) {
  match aim_at(dot) {
    :build(site) => build(site)
    :visit(stop) => cursor.show_on(workshop.town.pieces[stop.piece], stop.deck)
    :erase(piece) => workshop.erase(piece)
    :nothing => {}
  }
}

// The cursor follows along unseen, so that the keys can carry on from here.
fn build(site: Site) {
  if not workshop.build(site.piece) { return }
  cursor.put_on(site.piece, site.from.map(end => site.piece.deck_beyond(end)) else :lower)
  cursor.hide()
}

// Works out what the pointer is aimed at.
import ../rules/grid { End, Point }
import ../rules/network { Stop }
import ../rules/sites { Site, meeting_ends }
import ./lens { Dot, Lens, Place, half_width, storey_height, toward }
import ./pen { sort_key }
import ./scene { Layer }

pub const marker_radius = 5.0

// How near a site's marker the pointer has to be.
const reach = 46.0

// A site that would close a gap counts as this much nearer, so that it's easy to hit.
const pull_of_a_join = 14.0

pub fn dot_of(point: Point) -> Dot { Lens {}.project(Place.of(point)) }

// A site is marked a little way out from its end.
pub fn marker(end: End) -> Dot {
  Lens {}.project(Place.of(end.point) + toward(end.facing, 0.4, 0.0, 0.0))
}

// The site that a click would build on. On a deck, a click moves the cursor unless it's on a
// marker.
pub fn site_under(layers: [Layer], sites: [Site], loose: [End], pointer: Dot) -> Site? {
  is_on_marker = sites.any(site => distance(site, pointer) <= marker_radius)
  if not is_on_marker and deck_under(layers, pointer) is not none { return none }
  in_reach = sites.filter(site => distance(site, pointer) < reach)
  in_reach.min_by(site => {
    sort_key(distance(site, pointer) - pull_of_a_join * F64(meeting_ends(site.piece, loose).size))
  })
}

fn distance(site: Site, pointer: Dot) -> F64 {
  dot = if site.from is some(end) { marker(end) } else { dot_of(site.piece.center(:lower)) }
  dot.distance_to(pointer)
}

// The middle of a layer's floor. For a ramp, that's halfway up.
pub fn middle_of(layer: Layer) -> Dot {
  (lower, upper) = (dot_of(layer.piece.center(:lower)), dot_of(layer.piece.center(:upper)))
  if layer.piece.kind.form == :ramp {
    (lower + upper) / 2.0
  } else if layer.stop.deck == :upper {
    upper
  } else {
    lower
  }
}

// The frontmost deck that's under the pointer.
pub fn deck_under(layers: [Layer], pointer: Dot) -> Stop? {
  (try layers.last_where(layer => covers(layer, pointer, above: 0.0, below: 0.0))).stop
}

fn is_painted_at(layer: Layer, pointer: Dot) -> Bool {
  if (middle_of(layer).x - pointer.x).abs() > 2.0 * half_width { return false }
  if layer.shapes.any(shape => shape.covers(pointer)) { return true }
  at_rest = layer.machine(Lens {}, 0.0) else return false
  at_rest.shapes.any(shape => shape.covers(pointer))
}

// The piece that shows under the pointer. Where only the sky does, as through an arch, it's the
// piece that stands round that spot.
pub fn piece_under(layers: [Layer], pointer: Dot) -> Int? {
  if layers.last_where(layer => is_painted_at(layer, pointer)) is some(layer) {
    return layer.stop.piece
  }

  found = try layers.last_where(layer => {
    above = match layer.piece.kind {
      :tower | :waterfall | :lift => if layer.stop.deck == :lower {
        F64(layer.piece.storeys)
      } else {
        1.6
      }
      :house => 1.6
      :wheel => 1.0
      else => 0.0
    }

    covers(layer, pointer, above: above, below: 1.0)
  })

  found.stop.piece
}

// Whether the pointer is on the layer's diamond, as that's swept up and down by so many storeys.
fn covers(layer: Layer, pointer: Dot, above: F64, below: F64) -> Bool {
  offset = pointer - middle_of(layer)
  half_height = (1.0 - offset.x.abs() / half_width) / 2.0
  half_height >= 0.0 and -above - half_height <= offset.y / storey_height <= below + half_height
}

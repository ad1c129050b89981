// The marks that are drawn with the town to help with building.
import ../art/aim { dot_of, marker, marker_radius }
import ../art/buildings { draw_alone }
import ../art/lens { Dot, Place }
import ../art/pen { oval, sort_key }
import ../cursor
import ../pointing
import ../preferences
import ../rules/piece { Piece }
import ../rules/sites { meeting_ends }
import ../sightline
import ../sketch
import ../workshop
import ./picture { Shapes }

// From the side, a thread runs between each two ends that had seemed to meet.
pub view Gaps() {
  for i, (here, there) in sightline.gaps key i {
    from = sightline.scene.lens.project(Place.of(here))
    to = sightline.scene.lens.project(Place.of(there))
    <g class="gap">
      <path d="M{from.text()}L{to.text()}"/>
      <path d="{oval(from, 4.5, 4.5)}{oval(to, 4.5, 4.5)}"/>
    </g>
  }
}

// This alone goes behind the town, so that it never veils a real piece.
pub view Sketch() {
  <g class="sketch">
    for piece in sketch.pieces.sorted_by(it => sort_key(dot_of(it.center(:lower)).y)) key piece {
      <g><Outline piece={piece}/></g>
    }
  </g>
}

pub view Guides() {
  live markers =
    pointing.open_sites.filter_map(site => oval(marker(try site.from), marker_radius, 3.0))

  <path class="markers" d={@markers.join("")}/>
  if pointing.aim is :build(site) { <Ghost piece={site.piece}/> }
  if cursor.middle is some(middle) { <Cursor at={middle}/> }
}

// Each arrow is on the side where its key builds.
view Cursor(at: Dot) {
  <g class="cursor" transform="translate({at.text()})">
    <path d="M0 -24L41.6 0L0 24L-41.6 0Z"/>
    for (arrow, x, y) in [("↑", 31, -18), ("→", 31, 18), ("↓", -31, 18), ("←", -31, -18)]
        key arrow {
      <circle cx={x} cy={y} r="7"/>
      <text x={x} y={y}>{arrow}</text>
    }
  </g>
}

// The piece that a click would build, with a spark wherever it would join.
view Ghost(piece: Piece) {
  <g class="ghost-piece"><Outline piece={piece}/></g>
  for i, end in meeting_ends(piece, workshop.loose) key i {
    <path
      class="spark"
      d="M{dot_of(end.point).text()}m0 -9q1 8 9 9q-8 1 -9 9q-1 -8 -9 -9q8 -1 9 -9Z"
    />
  }
}

view Outline(piece: Piece) {
  <Shapes shapes={draw_alone(piece)} palette={preferences.palette}/>
}

// The marks that are drawn over the town to help with building.
import ../art/aim { dot_of, marker }
import ../art/buildings { draw_alone }
import ../art/pen { oval }
import ../pointing
import ../preferences
import ../rules/piece { Piece }
import ../rules/sites { meeting_ends }
import ../workshop
import ./picture { Shapes }

pub view Guides() {
  live markers = pointing.open_sites.filter_map(site => oval(marker(try site.from), 5.0, 3.0))

  <path class="markers" d={@markers.join("")}/>
  match pointing.aim {
    :build(site) => <Ghost piece={site.piece}/>
    :erase(index) => <g class="doomed"><Outline piece={workshop.town.pieces[index]}/></g>
    :nothing => {}
  }
}

// The piece that a click would build, with a spark wherever it would join.
view Ghost(piece: Piece) {
  <g class="ghost-piece"><Outline piece={piece}/></g>
  for i, end in meeting_ends(piece, workshop.loose) key i {
    <path
      class="spark"
      d="M{dot_of(end.point).text()}m0 -9q1 8 9 9q-8 1 -9 9q-1 -8 -9 -9q8 -1 9 -9Z"
    />
  }
}

view Outline(piece: Piece) {
  <Shapes shapes={draw_alone(piece)} palette={preferences.palette}/>
}

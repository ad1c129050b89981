// The pieces to choose from, and how they're to be built.
import icons { Icon }
import ../art/buildings { draw_alone }
import ../presses
import ../rules/piece { Kind, Piece, Storeys }
import ../rules/tool { Slope }
import ../toolbox
import ./picture { Shapes }

pub view Toolbar() {
  <div class="toolbar">
    <div class="tools" role="group" aria-label="Pieces">
      for kind in Kind.all {
        <button
          class="plain tool"
          aria-pressed={not toolbox.is_erasing and toolbox.kind == kind}
          data-tip={describe(kind)}
          on.click={toolbox.pick(kind)}
        >
          <Sample kind={kind}/>
          {kind.label}
        </button>
      }
      <button
        class="plain tool"
        aria-pressed={toolbox.is_erasing}
        data-tip="Takes a piece away."
        on.click={toolbox.pick_eraser()}
      >
        <span class="sample"><Icon name={icons.eraser}/></span>
        "Erase"
      </button>
    </div>
  </div>
}

table describe(kind: Kind) -> Str {
  :walkway   => "A level path, which joins on all four sides."
  :stair     => "Climbs one flight."
  :tower     => "Its ladder climbs three flights for each storey."
  :house     => "Its doors face you, so it goes behind a path."
  :channel   => "Level water, which joins on all four sides."
  :cascade   => "Drops water by one flight."
  :waterfall => "Drops water three flights for each storey."
  :wheel     => "Drops water by one flight, and turns if the stream is endless. Its sides drive axles."
  :bridge    => "Takes a path across a channel."
  :axle      => "Carries a wheel’s drive on the level, and joins on all four sides."
  :lift      => "Carries residents, if drive joins its foot to a turning wheel."
}

// The part of a piece's drawing that its button shows.
table crop(kind: Kind) -> Str {
  :tower or :waterfall or :lift => "-60 -316 120 210"
  :house or :wheel              => "-60 -104 120 140"
  :axle                         => "-38 -26 76 84"
  else                          => "-60 -52 120 132"
}

view Sample(kind: Kind) {
  <svg class="sample" aria-hidden="true" viewBox={crop(kind)}>
    <Shapes
      shapes={draw_alone(Piece { kind, x: 0, y: 0, z: 0 }, is_running: true)}
      palette={:morning}
    />
  </svg>
}

// These work with any tool in hand, and do just what their keys do.
pub view ShiftButtons() {
  <div class="tray shift-buttons" role="group" aria-label="The cursor’s structure">
    <button class="ghost" on.click={presses.shift(:raise)}>
      <Icon name={icons.arrow_up_from_line}/>"Raise"
    </button>
    <button class="ghost" on.click={presses.shift(:lower)}>
      <Icon name={icons.arrow_down_from_line}/>"Lower"
    </button>
  </div>
}

// The choices that the tool in hand has.
pub view ToolOptions() {
  if toolbox.has_slope {
    <div class="tray tool-options">
      <div class="segmented" role="group" aria-label="Which way it leads">
        <button aria-pressed={toolbox.tool.slope == :up} on.click={toolbox.set_slope(:up)}>
          <Icon name={icons.trending_up}/>"Up"
        </button>
        <button aria-pressed={toolbox.tool.slope == :down} on.click={toolbox.set_slope(:down)}>
          <Icon name={icons.trending_down}/>"Down"
        </button>
      </div>
      if toolbox.has_height {
        <div class="segmented" role="group" aria-label="Height">
          for count in heights {
            <button
              aria-label="{count} storeys"
              aria-pressed={toolbox.tool.storeys == count}
              on.click={toolbox.set_storeys(count)}
            >
              "{count}"
            </button>
          }
        </div>
        <small>"storeys"</small>
      }
    </div>
  }
}

const heights: List<Storeys> = [4, 5, 6]

// The town itself, to build on, pan and zoom.
import icons { Icon }
import extra/gestures
import ../camera
import ../clock
import ../double_clicks
import ../history
import ../layout { pixel_at }
import ../pointing
import ../preferences
import ../remarks
import ../sightline
import ./guides { Gaps, Guides, Sketch }
import ./icon_button { IconButton }
import ./picture { Picture, Sky }
import ./toolbar { ToolOptions }

pub view Stage() {
  var pointers = gestures.Pointers.new()
  live corner = camera.frame.corner()
  live figures = sightline.scene.figures(clock.seconds)
  live doomed: Int? = if not sightline.is_aside and pointing.aim is :erase(piece) {
    piece
  } else {
    none
  }

  fn hover(event: PointerEvent) {
    if not event.touch { pointing.hover(pixel_at(event)) }
  }

  fn move(event: PointerEvent) {
    if @pointers.move(event) is some(motion) {
      camera.follow(motion)
      pointing.leave()
    } else {
      hover(event)
    }
  }

  fn lift(event: PointerEvent) {
    hover(event)
    if not @pointers.lift(event) or event.button != 0 or double_clicks.is_stray { return }
    if sightline.is_aside { sightline.step_back() } else { pointing.tap(pixel_at(event)) }
  }

  <div class="stage" class.paused={clock.is_paused}>
    <Sky palette={preferences.palette}/>
    <svg
      id="town"
      role="application"
      tabindex="0"
      aria-label="The town. The arrow keys build."
      viewBox="{@corner.x} {@corner.y} {camera.frame.width} {camera.frame.height}"
      on.pointerdown={@pointers.press(event)}
      on.pointermove={move(event)}
      on.pointerup={lift(event)}
      on.pointerenter={hover(event)}
      on.pointerleave={pointing.leave()}
      on.pointercancel={@pointers.cancel(event)}
      on.wheel.prevent={camera.follow(gestures.wheel(event, always_zooms: true))}
    >
      <g
        id="picture"
        transform="translate({camera.placement.x} {camera.placement.y}) scale({camera.placement.scale})"
      >
        if not sightline.is_aside { <Sketch/> }
        <Picture
          layers={sightline.scene.layers}
          figures={@figures}
          palette={preferences.palette}
          doomed={@doomed}
        />
        if sightline.is_aside { <Gaps/> } else { <Guides/> }
      </g>
    </svg>
    <EditButtons/>
    <ViewButtons/>
    <ToolOptions/>
    <div class="tray aside-button">
      <button class="ghost" on.click={sightline.toggle()}>
        <Icon name={icons.rotate_3d}/>
        if sightline.wants_aside { "Step back" } else { "Step aside" }
      </button>
    </div>
    <p class="remark" role="status">
      if sightline.is_aside { {about_gaps(sightline.gaps.size)} } else { {remarks.latest} }
    </p>
  </div>
}

fn about_gaps(count: Int) -> Text {
  if count == 0 {
    return "Nothing comes apart. This town could really be built."
  }

  "Seen from here, {count.with_noun("join has", "joins have")} come apart."
}

view EditButtons() {
  <div class="tray edit-buttons" role="group" aria-label="Edit">
    <IconButton label="Undo" disabled={not history.can_undo} on.click={history.undo()}>
      <Icon name={icons.undo_2}/>
    </IconButton>
    <IconButton label="Redo" disabled={not history.can_redo} on.click={history.redo()}>
      <Icon name={icons.redo_2}/>
    </IconButton>
  </div>
}

view ViewButtons() {
  live pause_label = if clock.is_paused { "Play" } else { "Pause" }

  <div class="tray view-buttons" role="group" aria-label="View">
    <IconButton label="Zoom in" on.click={camera.zoom_in()}>
      <Icon name={icons.zoom_in}/>
    </IconButton>
    <IconButton label="Zoom out" on.click={camera.zoom_out()}>
      <Icon name={icons.zoom_out}/>
    </IconButton>
    <IconButton label="Show the whole town" on.click={camera.show_all()}>
      <Icon name={icons.scan}/>
    </IconButton>
    <IconButton label={@pause_label} on.click={clock.toggle_pause()}>
      <Icon name={if clock.is_paused { icons.play } else { icons.pause }}/>
    </IconButton>
  </div>
}

// The town itself, to build on, pan and zoom.
import icons { Icon }
import extra/gestures
import ../camera
import ../clock
import ../pointing
import ../preferences
import ../workshop
import ./guides { Guides }
import ./icon_button { IconButton }
import ./picture { Picture, Sky }
import ./toolbar { ToolOptions }

pub view Stage() {
  var pointers = gestures.Pointers.new()
  live corner = camera.frame.corner()
  live figures = workshop.scene.figures(clock.seconds)

  fn move(event: PointerEvent) {
    if @pointers.move(event) is some(motion) {
      camera.follow(motion, event)
      pointing.hover(none)
    } else if not event.touch {
      pointing.hover(camera.dot_under(event))
    }
  }

  fn lift(event: PointerEvent) {
    if @pointers.lift(event) and event.button == 0 { pointing.tap(camera.dot_under(event)) }
  }

  <div class="stage" class.paused={clock.is_paused}>
    <Sky palette={preferences.palette}/>
    <svg
      id="town"
      role="application"
      tabindex="0"
      aria-label="The town. The arrow keys build."
      viewBox="{@corner.x} {@corner.y} {camera.frame.width} {camera.frame.height}"
      on.pointerdown={@pointers.press(event)}
      on.pointermove={move(event)}
      on.pointerup={lift(event)}
      on.pointerleave={pointing.hover(none)}
      on.pointercancel={@pointers.cancel(event)}
      on.wheel.prevent={camera.follow(gestures.wheel(event, always_zooms: true), event)}
    >
      <g
        id="picture"
        transform="translate({camera.placement.x} {camera.placement.y}) scale({camera.placement.scale})"
      >
        <Picture layers={workshop.scene.layers} figures={@figures} palette={preferences.palette}/>
        <Guides/>
      </g>
    </svg>
    <EditButtons/>
    <ViewButtons/>
    <ToolOptions/>
    <p class="remark" role="status">{workshop.remark}</p>
  </div>
}

view EditButtons() {
  <div class="tray edit-buttons" role="group" aria-label="Edit">
    <IconButton label="Undo" disabled={not workshop.can_undo} on.click={workshop.undo()}>
      <Icon name={icons.undo_2}/>
    </IconButton>
    <IconButton label="Redo" disabled={not workshop.can_redo} on.click={workshop.redo()}>
      <Icon name={icons.redo_2}/>
    </IconButton>
  </div>
}

view ViewButtons() {
  live pause_label = if clock.is_paused { "Play" } else { "Pause" }

  <div class="tray view-buttons" role="group" aria-label="View">
    <IconButton label="Zoom in" on.click={camera.zoom_in()}>
      <Icon name={icons.zoom_in}/>
    </IconButton>
    <IconButton label="Zoom out" on.click={camera.zoom_out()}>
      <Icon name={icons.zoom_out}/>
    </IconButton>
    <IconButton label="Show the whole town" on.click={workshop.show_all()}>
      <Icon name={icons.scan}/>
    </IconButton>
    <IconButton label={@pause_label} on.click={clock.toggle_pause()}>
      <Icon name={if clock.is_paused { icons.play } else { icons.pause }}/>
    </IconButton>
  </div>
}

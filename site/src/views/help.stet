// How to build, and the keys.
import icons { Icon }
import widgets/dialog { Dialog }
import widgets/shortcuts
import ../keys
import ./icon_button { IconButton }

pub view HelpButton() {
  var is_open = false

  <IconButton class="help-button" label="How to build" on.click={@is_open = true}>
    <Icon name={icons.circle_question_mark}/>
  </IconButton>
  if @is_open {
    <Dialog class="help" aria-label="How to build" on.close={@is_open = false}>
      <header>
        <h2>"How to build"</h2>
        <button class="ghost icon" aria-label="Close" on.click={@is_open = false}>
          <Icon name={icons.x}/>
        </button>
      </header>
      <ul>
        <li>
          "Choose a piece, and click a white dot to build on that end, or the open sky to start afresh. Drag to look around, and scroll or pinch to zoom."
        </li>
        <li>
          "Two ends join when they face each other and meet exactly on the screen. A gold spark shows where they will."
        </li>
        <li>
          <strong>"The trick: "</strong>
          "three flights up looks the same as one cell north-east and one north-west. So a stair closes if it runs one cell further south-east, and one further south-west, than it comes back, for every three flights. A stream runs further the other two ways."
        </li>
        <li>
          <strong>"Raise and Lower "</strong>
          "move a whole structure up or down by one flight, for ends that only nearly meet. To put the cursor on a piece, click its deck with any tool but the eraser. Everything that’s joined to that piece goes too, by path, water or drive. A structure stays put if something is in its way, or if part of it came with a request."
        </li>
        <li>
          "A loop works if it slopes only one way. A stair then gets a red carpet, and a stream runs, turns its wheels and lights the town’s windows."
        </li>
        <li>
          <strong>"Axles "</strong>
          "carry drive from the sides of a wheel to the foot of a lift. They’re level, they join only drive, and nobody walks on them."
        </li>
        <li>
          <strong>"Lifts "</strong>
          "take residents up or down, and the ride counts as level. Wheels, axles and lifts that are joined by drive are one works, which needs a turning wheel for each of its lifts, or they all stand still. Pilgrims never ride, so a lift closes no loop."
        </li>
      </ul>
      <h3>"Keys"</h3>
      <shortcuts.Sheet commands={keys.commands}/>
    </Dialog>
  }
}

// The keyboard's commands. The same list runs them and fills the help sheet.
import widgets/shortcuts { Command, Listener }
import ./camera
import ./clock
import ./history
import ./presses
import ./rules/grid { Direction }
import ./rules/piece { Kind }
import ./rules/town { Shift }
import ./sightline
import ./toolbox

pub type Deed =
  | pick(Kind)
  | pick_eraser
  | flip
  | heighten
  | go(Direction)
  | change_deck
  | skip(Int)
  | erase
  | shift(Shift)
  | undo
  | redo
  | look(right: Int, down: Int)
  | zoom_in
  | zoom_out
  | show_all
  | step_aside
  | pause

table key_for(kind: Kind) -> Str {
  :walkway   => "1"
  :stair     => "2"
  :tower     => "3"
  :house     => "4"
  :channel   => "5"
  :cascade   => "6"
  :waterfall => "7"
  :wheel     => "8"
  :bridge    => "9"
  :axle      => "a"
  :lift      => "l"
}

pub const commands: List<Command<Deed>> = [
  Command { id: Deed.go(:north_east), label: "Build or walk north-east", keys: "up" },
  Command { id: Deed.go(:south_east), label: "Build or walk south-east", keys: "right" },
  Command { id: Deed.go(:south_west), label: "Build or walk south-west", keys: "down" },
  Command { id: Deed.go(:north_west), label: "Build or walk north-west", keys: "left" },
  Command { id: Deed.change_deck, label: "Go up or down a tower or lift", keys: "t" },
  Command { id: Deed.skip(-1), label: "Go to the piece before", keys: "," },
  Command { id: Deed.skip(1), label: "Go to the piece after", keys: "." },
  Command { id: Deed.erase, label: "Erase this piece", keys: "delete" },
  Command { id: Deed.shift(:raise), label: "Raise this structure", keys: "u" },
  Command { id: Deed.shift(:lower), label: "Lower this structure", keys: "d" },
  Command { id: Deed.flip, label: "Flip between up and down", keys: "f" },
  Command { id: Deed.heighten, label: "Change a tower’s or lift’s height", keys: "h" },
  Command { id: Deed.undo, label: "Undo", keys: "mod+z" },
  Command { id: Deed.redo, label: "Redo", keys: "mod+shift+z" },
  Command { id: Deed.look(0, -1), label: "Look up", keys: "shift+up" },
  Command { id: Deed.look(1, 0), label: "Look right", keys: "shift+right" },
  Command { id: Deed.look(0, 1), label: "Look down", keys: "shift+down" },
  Command { id: Deed.look(-1, 0), label: "Look left", keys: "shift+left" },
  Command { id: Deed.zoom_in, label: "Zoom in", keys: "=" },
  Command { id: Deed.zoom_out, label: "Zoom out", keys: "-" },
  Command { id: Deed.show_all, label: "Show the whole town", keys: "0" },
  Command { id: Deed.step_aside, label: "Step aside, or back", keys: "s" },
  Command { id: Deed.pause, label: "Pause or play", keys: "p" },
  Command { id: Deed.pick_eraser, label: "Eraser", keys: "e" },
] + Kind.all.map(kind => Command { id: Deed.pick(kind), label: kind.label, keys: key_for(kind) })

// On a Mac, the key that's marked Delete is Backspace.
const unlisted: List<Command<Deed>> = [
  Command { id: Deed.erase, label: "Erase this piece", keys: "backspace" },
]

var listener = Listener()

pub fn press(event: KeyEvent) { run(deed_for(event) else return) }

// It's a function of its own so that the claims in app.stet needn't be proved through the lists.
fn deed_for(event: KeyEvent) -> Deed? { @listener.press(event, commands + unlisted) }

fn run(deed: Deed) {
  match deed {
    :pick(kind) => toolbox.pick(kind)
    :pick_eraser => toolbox.pick_eraser()
    :flip => toolbox.flip()
    :heighten => toolbox.heighten()
    :go(facing) => presses.go(facing)
    :change_deck => presses.change_deck()
    :skip(count) => presses.skip(count)
    :erase => presses.erase()
    :shift(way) => presses.shift(way)
    :undo => history.undo()
    :redo => history.redo()
    :look(right, down) => camera.look(right, down)
    :zoom_in => camera.zoom_in()
    :zoom_out => camera.zoom_out()
    :show_all => camera.show_all()
    :step_aside => sightline.toggle()
    :pause => clock.toggle_pause()
  }
}

// A control that uses the arrow keys itself calls this, so that they don't build as well.
pub fn keep_arrows(event: KeyEvent) {
  if event.key.starts_with("Arrow") { event.stop_propagation() }
}

// The town that's being built, and all that can be done to it.
import ./art/frame { Frame }
import ./art/lens { Lens }
import ./art/scene { Scene }
import ./camera
import ./rules/ledger { Ledger }
import ./rules/old_town { old_town }

pub live pieces = old_town()
pub live ledger = Ledger.of(@pieces)
pub live scene = Scene.of(@ledger)

pub fn show_all() {
  camera.show(Frame.around(@pieces, Lens {}, 640.0, 440.0).padded(30.0))
}

task frame_first_town { show_all() }

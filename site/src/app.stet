import ./art/scene { Scene }
import ./clock
import ./rules/old_town { old_town }
import ./views/picture { Picture }

live scene = Scene.of(old_town())

view Page() {
  <svg viewBox="-100 -400 1100 750" role="img" aria-label="The town">
    <Picture layers={@scene.layers} figures={@scene.figures(clock.seconds)} palette={:morning}/>
  </svg>
}

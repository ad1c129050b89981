import ./art/lens { Lens }
import ./art/scene { draw_town }
import ./rules/old_town { old_town }
import ./rules/survey { Survey }
import ./views/picture { Shapes }

live pieces = old_town()
live layers = draw_town(@pieces, Survey.of(@pieces, :front), Lens {})

view Page() {
  <svg viewBox="-250 -200 1000 600" role="img" aria-label="The town" stroke="#4a3550">
    for i, layer in @layers key i {
      <g class="piece" data-kind={layer.kind.name}>
        <Shapes shapes={layer.shapes} palette={:morning}/>
      </g>
    }
  </svg>
}

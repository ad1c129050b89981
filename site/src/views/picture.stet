// Shows shapes as SVG.
import ../art/figures { Figure }
import ../art/palette { Palette }
import ../art/pen { Shape }
import ../art/scene { Layer }
import ../art/sky { sky, sky_height, sky_width }
import ../rules/piece { Kind }

pub view Shapes(shapes: [Shape], palette: Palette) {
  for i, shape in shapes key i {
    color = palette.color(shape.material, shape.face)
    <path
      class="ink-{shape.style.name}"
      d={shape.path}
      style.color="rgb({color.red} {color.green} {color.blue})"
    />
  }
}

// Each layer is followed by the figures that stand on it, which keeps them in front of it.
// `doomed` is the piece that the eraser would take.
pub view Picture(layers: [Layer], figures: [List<Figure>], palette: Palette, doomed: Int? = none) {
  live line = palette.outline()

  <g class="layers" stroke="rgb({@line.red} {@line.green} {@line.blue})">
    for i, layer in layers key layer.stop {
      <g
        class="piece"
        class.doomed={doomed == layer.stop.piece}
        data-kind={layer.piece.kind.name}
        data-piece={layer.stop.piece}
      >
        <Shapes shapes={layer.shapes} palette={palette}/>
      </g>
      <Figures figures={figures.get(i) else []} kind={layer.piece.kind} palette={palette}/>
    }
  </g>
}

// A figure that isn't a walker goes by the kind of piece that it's part of.
view Figures(figures: [Figure], kind: Kind, palette: Palette) {
  for i, figure in figures key i {
    <g
      class="figure"
      class.machine={figure.role is none}
      data-role={figure.role?.name else kind.name}
      transform="translate({figure.origin.text()})"
    >
      <Shapes shapes={figure.shapes} palette={palette}/>
    </g>
  }
}

// It fills its parent, which has to be positioned.
pub view Sky(palette: Palette) {
  live top = palette.sky().0
  live bottom = palette.sky().1

  <svg
    class="sky"
    aria-hidden="true"
    viewBox="0 0 {sky_width} {sky_height}"
    preserveAspectRatio="xMidYMid slice"
    style.--zenith="rgb({@top.red} {@top.green} {@top.blue})"
    style.--horizon="rgb({@bottom.red} {@bottom.green} {@bottom.blue})"
  >
    <Shapes shapes={sky(palette)} palette={palette}/>
  </svg>
}

// Shows shapes as SVG.
import ../art/palette { Palette }
import ../art/pen { Shape }

pub view Shapes(shapes: [Shape], palette: Palette) {
  for i, shape in shapes key i {
    color = palette.color(shape.material, shape.face)
    <path
      class="ink-{shape.style.name}"
      d={shape.path}
      style.color="rgb({color.red} {color.green} {color.blue})"
    />
  }
}

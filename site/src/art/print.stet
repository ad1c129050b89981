// A print is a town as a picture that stands by itself, in an SVG file.
import json { Json }
import markup
import ../rules/circuit { all_sum_to_zero }
import ../rules/ledger { Ledger }
import ../rules/town { Town }
import ./frame { Frame }
import ./palette { Color, Palette }
import ./pen { Shape }
import ./scene { Scene }
import ./sky { sky, sky_height, sky_width }

pub const max_title_length = 40

pub data Print { key id: Text, title: Text, town: Town, palette: Palette }

pub Print is Json

// The moment that a print shows. It catches someone in a lift, if anyone rides, and otherwise just
// waits for the residents to be out of their doorways.
pub fn posed_at(scene: Scene) -> F64 {
  scene.strolls.filter_map(it => it.mid_ride()).first() else 4.0
}

pub fn Print.svg(self) -> Text {
  ledger = Ledger.of(@town.pieces)
  frame = Frame.around(@town.pieces)
  corner = frame.corner()
  (zenith, horizon) = @palette.sky()
  ink = hex(@palette.outline())
  sheet: Html = """
    <svg xmlns="http://www.w3.org/2000/svg" width="1200" height="1000" viewBox="0 0 1200 1000">
    <title>{@title}</title>
    <linearGradient id="sky" x2="0" y2="1"><stop stop-color="{hex(zenith)}"/><stop offset="1" stop-color="{hex(horizon)}"/></linearGradient>
    <rect width="1200" height="1000" fill="#fbf5e6"/>
    <rect x="60" y="60" width="1080" height="780" fill="url(#sky)"/>
    <svg x="60" y="60" width="1080" height="780" viewBox="0 0 {sky_width} {sky_height}" preserveAspectRatio="xMidYMid slice">{paths(sky(@palette), @palette)}</svg>
    <svg x="60" y="60" width="1080" height="780" viewBox="{corner.text()} {frame.width.to_fixed(1)} {frame.height.to_fixed(1)}" stroke="{ink}" stroke-width="0.6" stroke-linejoin="round" stroke-linecap="round">{town_paths(Scene.of(ledger), @palette)}</svg>
    <path d="M60 60h1080v780H60ZM52 52h1096v796H52Z" fill="none" stroke="{ink}" stroke-width="1.5"/>
    <g fill="{ink}" font-family="Palatino, Georgia, serif" text-anchor="middle">
    <text x="600" y="912" font-size="{title_size(@title)}">{@title}</text>
    <text x="600" y="952" font-size="21" font-style="italic">{caption(ledger)}</text>
    </g>
    </svg>
    """

  sheet.xml()
}

// A long title is set smaller, so that it fits under the picture even if each letter is square.
fn title_size(title: Str) -> Int { min(40, 1080 / max(title.char_count(), 1)) }

fn town_paths(scene: Scene, palette: Palette) -> List<Html> {
  figures = scene.figures(posed_at(scene))
  var parts = List<Html>()
  for i, layer in scene.layers {
    parts.push("<g>{paths(layer.shapes, palette)}</g>")
    for figure in figures[i] {
      parts.push(
        "<g transform='translate({figure.origin.text()})'>{paths(figure.shapes, palette)}</g>"
      )
    }
  }

  parts
}

// These use attributes in place of the page's style sheet, so that any SVG editor can read them.
fn paths(shapes: [Shape], palette: Palette) -> List<Html> {
  shapes.map(shape => path(shape, palette))
}

fn path(shape: Shape, palette: Palette) -> Html {
  (d, color) = (shape.path, hex(palette.color(shape.material, shape.face)))
  match shape.style {
    :solid => "<path d='{d}' fill='{color}'/>"
    :patch => "<path d='{d}' fill='{color}' stroke='none'/>"
    :glow => "<path d='{d}' fill='{color}' fill-opacity='0.3' stroke='none'/>"
    :line => "<path d='{d}' fill='none' stroke='{color}' stroke-width='1.5'/>"
    :current =>
      "<path d='{d}' fill='none' stroke='{color}' stroke-width='1.1' stroke-dasharray='5 7'/>"
  }
}

fn hex(color: Color) -> Text { "#{color.red.hex(2)}{color.green.hex(2)}{color.blue.hex(2)}" }

pub fn caption(ledger: Ledger) -> Text {
  counts = [
    (ledger.loops(:path).size, "endless stair", "endless stairs"),
    (ledger.loops(:water).size, "endless stream", "endless streams"),
    (ledger.survey.turning.size, "turning wheel", "turning wheels"),
    (
      ledger.merry_residents(),
      "resident going downhill both ways",
      "residents going downhill both ways",
    ),
  ]
  parts = counts.filter(it => it.0 > 0).map(((count, one, many)) => count.with_noun(one, many))
  if not parts.is_empty() { return parts.join(" · ") }
  if all_sum_to_zero(ledger.survey.network) {
    "A town that is, regrettably, possible"
  } else {
    "An impossible town, with nothing to show for it"
  }
}

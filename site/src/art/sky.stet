// What's behind the town.
import ./lens { Dot }
import ./palette { Palette }
import ./pen { Shape, oval }

pub const sky_width = 1200
pub const sky_height = 800

pub fn sky(palette: Palette) -> List<Shape> {
  sun = Dot { x: 700.0, y: 220.0 }
  var shapes: List<Shape> = [
    Shape { path: oval(sun, 128.0, 128.0), material: :sun, style: :glow },
    Shape { path: oval(sun, 88.0, 88.0), material: :sun, style: :glow },
    Shape { path: oval(sun, 56.0, 56.0), material: :sun, style: :patch },
  ]
  if palette == :dusk { shapes.push(stars()) }
  for (x, y, size) in [
    (60, 170, 3), (930, 130, 4), (330, 330, 2), (980, 470, 3), (-40, 640, 6), (760, 760, 8),
    (160, 830, 10),
  ] {
    shapes.push(cloud(x, y, size))
  }

  shapes
}

// It has a flat bottom, and four billows.
fn cloud(x: Int, y: Int, size: Int) -> Shape {
  billows = [(6, 9, -7), (10, 19, -5), (8, 15, 5), (7, 12, 7)].map(((radius, across, down)) => {
    "a{radius * size} {radius * size} 0 0 1 {across * size} {down * size}"
  })

  Shape { path: "M{x} {y}{billows.join("")}Z", material: :cloud, style: :glow }
}

fn stars() -> Shape {
  dots = List.filled_by(70, i => {
    size = if i % 5 == 0 { 1.7 } else { 0.9 }
    oval(Dot { x: F64(i * i * 37 % 1193), y: F64(i * i * i * 11 % 431) }, size, size)
  })

  Shape { path: dots.join(""), material: :sun, style: :patch }
}

// Draws solids as flat shapes, which the page and the prints both show.
import math { pi }
import ./lens { Dot, Lens, Place, at }
import ./palette { Face, Material }

// A `solid` is filled and outlined, a `patch` is only filled, and a `glow` can be seen through. A
// `line` isn't filled, and nor is a `current`, whose dashes run along it.
pub type Style = solid | patch | glow | line | current

pub data Shape {
  path: Text,
  material: Material,
  face: Face = :top,
  style: Style = :solid,
  // Only a filled shape with straight sides has these, and only such a shape can be pointed at.
  corners: List<Dot> = [],
}

// A dot is inside if a line from it to the right crosses an odd number of sides.
pub fn Shape.covers(self, dot: Dot) -> Bool {
  var is_inside = false
  for i, from in @corners {
    to = @corners[(i + 1) % @corners.size]
    if (from.y > dot.y) == (to.y > dot.y) { continue }
    crossing = from.x + (to.x - from.x) * (dot.y - from.y) / (to.y - from.y)
    if crossing > dot.x { is_inside = not is_inside }
  }

  is_inside
}

// An upright box between two opposite corners. Its top may be of another material than its sides.
pub data Block { from: Place, to: Place, sides: Material, top: Material }

pub fn block(from: Place, to: Place, material: Material) -> Block {
  Block { from, to, sides: material, top: material }
}

// It draws round an origin, and each shape covers those before it.
pub type Pen { lens: Lens, origin: Place, pub readonly shapes: List<Shape> = [] }

pub fn Pen.new(lens: Lens, origin: Place) -> Pen { Pen { lens, origin } }

pub fn Pen.dot(self, offset: Place) -> Dot { @lens.project(@origin + offset) }

pub fn Pen.add(edit self, take shape: Shape) { @shapes.push(shape) }

pub fn Pen.path_through(self, corners: [Place]) -> Text {
  "M" + corners.map(corner => @dot(corner).text()).join("L")
}

pub fn Pen.polygon(
  edit self,
  corners: [Place],
  material: Material,
  face: Face,
  style: Style = :solid,
) {
  dots = corners.map(corner => @dot(corner))
  @add(Shape { path: @path_through(corners) + "Z", material, face, style, corners: dots })
}

pub fn Pen.line(edit self, corners: [Place], material: Material, style: Style = :line) {
  @add(Shape { path: @path_through(corners), material, style })
}

// A level rectangle at the height of `from`.
pub fn Pen.floor(edit self, from: Place, to: Place, material: Material, style: Style = :solid) {
  corners = [from, at(to.x, from.y, from.z), at(to.x, to.y, from.z), at(from.x, to.y, from.z)]
  @polygon(corners, material, :top, style: style)
}

pub fn Pen.box(edit self, solid: Block, has_top: Bool = true) {
  (a, b) = (solid.from, solid.to)
  (x0, x1, y0, y1) = (min(a.x, b.x), max(a.x, b.x), min(a.y, b.y), max(a.y, b.y))
  (z0, z1) = (min(a.z, b.z), max(a.z, b.z))
  left = [at(x0, y1, z0), at(x1, y1, z0), at(x1, y1, z1), at(x0, y1, z1)]
  right = [at(x1, y0, z0), at(x1, y1, z0), at(x1, y1, z1), at(x1, y0, z1)]
  @polygon(left, solid.sides, :left)
  @polygon(right, solid.sides, :right)
  if has_top { @floor(at(x0, y0, z1), at(x1, y1, z1), solid.top) }
}

// Draws blocks that stand side by side, from the back to the front.
pub fn Pen.boxes(edit self, solids: [Block]) {
  for solid in back_to_front(solids) { @box(solid) }
}

pub fn back_to_front(solids: [Block]) -> List<Block> {
  solids.sorted_by(solid => sort_key(solid.from.x + solid.to.x + solid.from.y + solid.to.y))
}

// The farthest piece is drawn less than a million from the middle of the picture.
const max_sort_key = 1_000_000_000

pub fn sort_key(number: F64) -> Int {
  (number * 1000.0).to_int_clamped(-max_sort_key, max_sort_key)
}

// The two walls of a building that can be seen.
pub table Wall | face: Face {
  left         | :left
  right        | :right
}

// A place on the wall that's `out` from the center. `along` grows toward the front corner.
pub fn Wall.place(self, out: F64, along: F64, z: F64) -> Place {
  if self == :left { at(along, out, z) } else { at(out, along, z) }
}

// Half a circle on a wall, from its back end over the top to its front end.
pub fn Wall.arch(self, out: F64, middle: F64, z: F64, radius: F64) -> List<Place> {
  List.filled_by(11, i => {
    angle = pi * F64(i) / 10.0
    @place(out, middle - radius * angle.cos(), z + radius * angle.sin())
  })
}

pub fn oval(center: Dot, width: F64, height: F64) -> Text {
  (from, to) = (center - Dot { x: width }, center + Dot { x: width })
  "M{from.text()}A{width} {height} 0 1 0 {to.text()}A{width} {height} 0 1 0 {from.text()}Z"
}

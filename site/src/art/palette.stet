// The colors of the town, in each kind of light.
import json { Json }

pub data Color { red: Int, green: Int, blue: Int }

fn Color.of(hex: Int) -> Color {
  Color { red: hex >> 16, green: (hex >> 8) & 255, blue: hex & 255 }
}

fn Color.mixed(self, other: Color, percent: Int) -> Color {
  Color {
    red: @red + (other.red - @red) * percent / 100,
    green: @green + (other.green - @green) * percent / 100,
    blue: @blue + (other.blue - @blue) * percent / 100,
  }
}

// This is from 0 for black to 100 for white.
fn Color.lightness(self) -> Int { (@red * 30 + @green * 59 + @blue * 11) / 255 }

pub table Material | hex: Int {
  paving           | 0xfff4e0
  stone            | 0xf6cfa4
  brick            | 0xf0a182
  slate            | 0xc3d3d6
  plaster          | 0xfffaf0
  ochre            | 0xf7cd6b
  rose             | 0xf4b3b0
  tile             | 0xdb5f4b
  copper           | 0x52ad9d
  wood             | 0xa96d45
  carpet           | 0xd9484a
  leaf             | 0x5a9a68
  still_water      | 0xb4cfcd
  water            | 0x39b4d8
  foam             | 0xffffff
  skin             | 0xf3c6a0
  indigo           | 0x3f56a0
  shadow           | 0x4a3550
  cloud            | 0xffffff
  sun              | 0xfff8e0
  lamplight        | 0xffd95e
}

// Which way a surface looks, and how much shade that puts on it, as a percentage.
pub table Face | shade: Int {
  top          | 0
  left         | 12
  right        | 36
  inside       | 52
}

pub table Palette | label: Str | zenith: Int | horizon: Int | paper: Int | shadow: Int | line: Int {
  morning         | "Morning"  | 0xa9d8dc    | 0xfdeedb     | 0xfffbea   | 0x59407a    | 0x4a3550
  dusk            | "Dusk"     | 0x12163a    | 0x6b3f73     | 0xffe9c4   | 0x1b1845    | 0x171335
  sepia           | "Sepia"    | 0xe4d5b5    | 0xf7eed8     | 0xfff5dc   | 0x42230c    | 0x33200f
}

pub Palette is Json

pub fn Palette.color(self, material: Material, face: Face) -> Color {
  (own, shadow) = (Color.of(material.hex), Color.of(@shadow))
  lit = match self {
    :morning => own
    :dusk if material is :lamplight | :sun | :foam | :water => own
    :dusk => own.mixed(Color.of(0x6a55a8), 24)
    :sepia => shadow.mixed(Color.of(@paper), own.lightness())
  }

  if material == :lamplight { lit } else { lit.mixed(shadow, face.shade) }
}

pub fn Palette.outline(self) -> Color { Color.of(@line) }

// The sky's colors at the top of the picture and at the bottom.
pub fn Palette.sky(self) -> (Color, Color) { (Color.of(@zenith), Color.of(@horizon)) }

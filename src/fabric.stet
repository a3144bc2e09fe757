// The quilter's fabrics, their colors and their widths.
import ./inches

// What's left between the selvages, in eighths of an inch. It's whole inches, from 18" to 60".
pub type UsableWidth = Int where 18 * 8 <= it <= 60 * 8 and it % 8 == 0

// That of a 42" bolt.
pub const usual_width: UsableWidth = 40 * inches.per_inch

pub data Color { red: u8, green: u8, blue: u8 }
pub data Fabric { name: Text, color: Color, usable: UsableWidth = usual_width }

pub fn rgb(code: u32) -> Color {
  Color { red: u8.wrap(code >> 16), green: u8.wrap(code >> 8), blue: u8.wrap(code) }
}

pub fn Color.code(self) -> Text { "#{Int(@red).hex(2)}{Int(@green).hex(2)}{Int(@blue).hex(2)}" }

pub fn Color.from_code(code: Str) -> Color? {
  digits = try code.strip_prefix("#")
  if digits.size == 6 { rgb(u32(try digits.parse_digits(16))) } else { none }
}

pub fn Color.is_light(self) -> Bool { 3 * Int(@red) + 6 * Int(@green) + Int(@blue) > 1300 }

pub fn Color.dimmed(self) -> Color {
  Color { red: @red / 4 + 30, green: @green / 4 + 30, blue: @blue / 4 + 30 }
}

// A new design starts with the first few of these.
pub const swatches: List<Fabric> = [
  Fabric { name: "Cream", color: rgb(0xf3e9d2) },
  Fabric { name: "Indigo", color: rgb(0x2f4b8a) },
  Fabric { name: "Turkey red", color: rgb(0xa8322d) },
  Fabric { name: "Cheddar", color: rgb(0xe8a530) },
  Fabric { name: "Teal", color: rgb(0x2a8c88) },
  Fabric { name: "Chambray", color: rgb(0x9dbbdb) },
  Fabric { name: "Sage", color: rgb(0x93ab78) },
  Fabric { name: "Plum", color: rgb(0x70406e) },
  Fabric { name: "Lavender", color: rgb(0xb7a3d4) },
  Fabric { name: "Double pink", color: rgb(0xe9a0ac) },
  Fabric { name: "Coral", color: rgb(0xe3705a) },
  Fabric { name: "Rust", color: rgb(0xa85a28) },
  Fabric { name: "Chocolate", color: rgb(0x5c3d2a) },
  Fabric { name: "Tan", color: rgb(0xc9a97a) },
  Fabric { name: "Butter", color: rgb(0xf4dc82) },
  Fabric { name: "Poison green", color: rgb(0x6aa338) },
  Fabric { name: "Forest", color: rgb(0x2c5a3a) },
  Fabric { name: "Aqua", color: rgb(0x8fd3c7) },
  Fabric { name: "Cadet", color: rgb(0x5f7f9e) },
  Fabric { name: "Charcoal", color: rgb(0x44464c) },
  Fabric { name: "Dove", color: rgb(0xb9b9b6) },
  Fabric { name: "White", color: rgb(0xfbfbf8) },
]

// Steps through the swatches. The name is kept, unless it's a swatch's.
pub fn Fabric.next_swatch(self, step: Int) -> Fabric {
  claim result.usable == @usable

  current = swatches.find_where(swatch => swatch.color == @color)
  next = swatches[if current is some(index) { (index + step).floor_mod(swatches.size) } else { 0 }]
  name = if swatches.any(swatch => swatch.name == @name) { next.name } else { @name }
  Fabric { ..self, name, color: next.color }
}

test "a color's code reads back" (color: Color) { expect Color.from_code(color.code()) == color }

expect ["2f4b8a", "#2f4b8", "#+f4b8a", "#2f4b8g"].all(code => Color.from_code(code) is none)

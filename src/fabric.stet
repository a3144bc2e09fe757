// The quilter's fabrics and their colors.

pub data Color { red: u8, green: u8, blue: u8 }
pub data Fabric { name: Text, color: Color }

pub fn rgb(code: u32) -> Color {
  Color { red: u8.wrap(code >> 16), green: u8.wrap(code >> 8), blue: u8.wrap(code) }
}

pub fn Color.is_light(self) -> Bool { 3 * Int(@red) + 6 * Int(@green) + Int(@blue) > 1300 }

pub fn Color.dimmed(self) -> Color {
  Color { red: @red / 4 + 30, green: @green / 4 + 30, blue: @blue / 4 + 30 }
}

// A new design starts with the first few of these.
pub const swatches: List<Fabric> = [
  Fabric { name: "Cream", color: rgb(0xf3e9d2) },
  Fabric { name: "Indigo", color: rgb(0x2f4b8a) },
  Fabric { name: "Turkey red", color: rgb(0xa8322d) },
  Fabric { name: "Cheddar", color: rgb(0xe8a530) },
  Fabric { name: "Teal", color: rgb(0x2a8c88) },
  Fabric { name: "Chambray", color: rgb(0x9dbbdb) },
  Fabric { name: "Sage", color: rgb(0x93ab78) },
  Fabric { name: "Plum", color: rgb(0x70406e) },
]

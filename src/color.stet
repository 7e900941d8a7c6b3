// A bulb's color, as the values that are sent to its three LEDs.

pub data Color { red: u8, green: u8, blue: u8 }

pub const black = Color { red: 0, green: 0, blue: 0 }

pub table Named | code: Int {
  warm          | 0xffb45a
  white         | 0xffffff
  ice           | 0xa0d8ff
  red           | 0xff1408
  orange        | 0xff6400
  gold          | 0xffbe1e
  green         | 0x0cdc32
  teal          | 0x00d2b4
  blue          | 0x1446ff
  purple        | 0x9620ff
  pink          | 0xff3c96
}

// Reads a name, or #rrggbb.
pub fn Color.parse(text: Str) -> Color? {
  if Named.from_name(text) is some(named) { return named.color() }
  digits = try text.strip_prefix("#")
  if digits.size != 6 { return none }
  from_code(try Int.of(try digits.parse_digits(16)))
}

pub fn Named.color(self) -> Color { from_code(@code) }

fn from_code(code: Int) -> Color {
  Color { red: u8.wrap(code >> 16), green: u8.wrap(code >> 8), blue: u8.wrap(code) }
}

pub fn Color.hex(self) -> Text {
  claim result.bytes == hex_code(self)

  "#{((Int(@red) << 16) | (Int(@green) << 8) | @blue).hex(6)}"
}

// Light adds up, until an LED is fully on.
pub fn Color.plus(self, other: Color) -> Color {
  Color {
    red: @red.saturating_add(other.red),
    green: @green.saturating_add(other.green),
    blue: @blue.saturating_add(other.blue),
  }
}

// `level` is from 0 to 1.
pub fn Color.at_level(self, level: F64) -> Color {
  Color { red: scaled(@red, level), green: scaled(@green, level), blue: scaled(@blue, level) }
}

fn scaled(value: u8, level: F64) -> u8 {
  u8((F64(value) * level + 0.5).to_int(0, 255) else panic("a level is from 0 to 1"))
}

// The rest is for claims. It says what a bulb's LEDs get, one at a time.
pub type Led = red | green | blue

pub spec fn value_of(color: Color, led: Led) -> Int {
  match led {
    :red => color.red
    :green => color.green
    :blue => color.blue
  }
}

pub spec fn hex_code(color: Color) -> [u8] {
  ['#'] + hex_pair(color.red) + hex_pair(color.green) + hex_pair(color.blue)
}

spec fn hex_pair(value: u8) -> [u8] {
  digits = "0123456789abcdef".bytes
  [digits[value / 16], digits[value % 16]]
}

expect Color.parse("#FF8000") == Color { red: 255, green: 128, blue: 0 }
expect Color.parse("white") == Color { red: 255, green: 255, blue: 255 }
expect ["", "#fff", "ff8000", "#+f8000", "mauve"].all(text => Color.parse(text) is none)

test "a color reads back from its hex" (color: Color) { expect Color.parse(color.hex()) == color }

// Every quantity that's read or printed is a whole number of millionths of its SI unit, so
// comparing a water level with a dike top involves no rounding. The ranges are far beyond any
// river.

pub const million = 1_000_000

// Micrometers above the survey's datum.
pub type Elevation = Int where -10_000 * million <= it <= 10_000 * million

// Micrometers along the river, or across it.
pub type Distance = Int where -100_000_000 * million <= it <= 100_000_000 * million

// Millionths of a cubic meter per second.
pub type Flow = Int where 0 <= it <= 10_000_000 * million

// Millionths of Manning's n.
pub type Roughness = Int where 0 <= it <= 10 * million

// Millionths of the number that a scenario's roughness is multiplied by, in one part of a section.
pub type Factor = Int where million / 10 <= it <= 100 * million

// Micrometers that have to be left between the water and a dike top.
pub type Clearance = Int where 0 <= it <= 10_000 * million

// Reads a decimal number, to the nearest millionth.
pub fn parse(text: Str) -> Int? {
  number = try text.trim().to_float()
  (number * F64(million)).round().to_int()
}

// Gives the same answers as `parse`. It's quick for up to eight digits and six places, which are
// few enough that a float would have come out exact.
pub inline fn parse_bytes(text: [u8]) -> Int? {
  sign_size = Int(text.first() == '-')
  var at: Size = sign_size, value = 0, scale = million
  while at < min(text.size, sign_size + 8) and text[at].is_digit() {
    (value, at) = (10 * value + Int(text[at] - '0'), at + 1)
  }

  has_digits = at > sign_size
  if at + 1 < text.size and text[at] == '.' {
    at += 1
    while at < text.size and scale > 1 and text[at].is_digit() {
      (value, scale, at) = (10 * value + Int(text[at] - '0'), scale / 10, at + 1)
    }
  }

  if at < text.size or not has_digits { return parse(try text.utf8()) }
  if sign_size == 1 { -value * scale } else { value * scale }
}

pub inline fn to_float(millionths: Int) -> F64 { F64(millionths) / F64(million) }

// Returns the number in full, without trailing zeros.
pub fn text(millionths: Int) -> Text {
  var out = List<u8>()
  add_text(edit out, millionths)
  out.into_text_lossy()
}

pub fn add_text(edit out: List<u8>, millionths: Int) {
  if millionths < 0 { out.push('-') }
  out.extend_number((millionths / million).abs(), 10)
  var fraction = (millionths % million).abs()
  if fraction != 0 { out.push('.') }
  while fraction != 0 {
    out.push('0' + u8(fraction / 100_000))
    fraction = fraction % 100_000 * 10
  }
}

// Appends a number of millimeters as meters, with three places.
pub fn add_millimeters(edit out: List<u8>, millimeters: Int) {
  if millimeters < 0 { out.push('-') }
  out.extend_number(millimeters.abs() / 1000, 10)
  fraction = millimeters.abs() % 1000
  out.extend(['.', '0' + u8(fraction / 100), '0' + u8(fraction / 10 % 10), '0' + u8(fraction % 10)])
}

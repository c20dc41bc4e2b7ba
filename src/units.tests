import sim

expect parse(" 1.25 ") == 1_250_000
expect parse("-0.0000016") == -2
expect parse("1e3") == 1000 * million
expect parse("") is none
expect parse("NaN") is none
expect parse("1e300") is none

expect text(0) == "0"
expect text(100 * million) == "100"
expect text(-30_000) == "-0.03"

test "a printed number reads back the same" (distance: Distance) {
  expect parse(text(distance)) == distance
}

test "millimeters are printed as meters" (millimeters: i32) {
  var out = List<u8>()
  add_millimeters(edit out, millimeters)
  expect out.utf8_lossy() == (F64(millimeters) / 1000.0).to_fixed(3)
}

test "bytes are read as text is" (_seed: u8) {
  sign = sim.one_of(["", "", "-", "+", " "])
  whole = "{Sim.below(100_000)}{Sim.below(100_000)}".first_bytes(Sim.below(11))
  fraction = Sim.below(100_000_000).zero_pad(8).first_bytes(Sim.below(9))
  number =
    "{sign}{whole}{sim.one_of([".", ".", "", "e"])}{fraction}{sim.one_of(["", "", " ", "."])}"
  expect parse_bytes(number) == parse(number)
}

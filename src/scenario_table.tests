import sim

// Stations take from 2 to 18 bytes, and each word of the set is empty, full or mixed.
test "a list has the stations of its positions" (_seed: u8) {
  texts = List.filled_by(200, i => "{i}".pad_start(1 + Sim.below(17), '9'))
  stations = Cells.new(texts.size, (edit out, i) => out.extend("{texts[i]} "))
  shares = List.filled_by(4, _ => Sim.below(3))
  positions = List<Size>.filled_by(200, i => i).filter(i => Sim.below(2) < shares[i / 64])
  var out = copy ">>>".bytes
  add_list(edit out, Positions.of(positions), stations)
  expect out.utf8_lossy() == ">>>{positions.map(i => texts[i]).join(" ")}"
}

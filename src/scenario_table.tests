import sim
import server/scenarios { CommandResult }
import ./inputs { flume, gentle }
import ./main { output, run_tool }

// Stations take from 2 to 18 bytes, and each word of the set is empty, full or mixed.
test "a list has the stations of its positions" (_seed: u8) {
  texts = List.filled_by(200, i => "{i}".pad_start(1 + Sim.below(17), '9'))
  stations = Cells.new(texts.size, (edit out, i) => out.extend("{texts[i]} "))
  shares = List.filled_by(4, _ => Sim.below(3))
  positions = List<Size>.filled_by(200, i => i).filter(i => Sim.below(2) < shares[i / 64])
  var out = copy ">>>".bytes
  add_list(edit out, Positions.of(positions), stations)
  expect out.utf8_lossy() == ">>>{positions.map(i => texts[i]).join(" ")}"
}

// With no friction, the pool behind a flagged sill has 1.5 times the critical depth as its energy.
test "each scenario gets a verdict, and its overtopped and flagged sections" with scenarios {
  options = "--flow 10,50 --sea 0,1,2.1 --roughness 0 --clearance 0.5 --report scenarios"
  expect output(flume, options) == """
    flow,sea,roughness,verdict,first_too_close,weakest,clearance,overtopped,flagged
    10,0,0,flagged,,200,0.905,,100
    50,0,0,overtopped,200,200,-0.369,200,100
    10,1,0,safe,,200,0.600,,
    50,1,0,overtopped,200,200,-0.369,200,100
    10,2.1,0,overtopped,0,200,-0.500,0 100 200,
    50,2.1,0,overtopped,0,200,-0.500,0 200,
    """
}

test "--plain lists the scenarios of four sea levels without the families" with scenarios {
  options = "--flow 400,800 --sea 0,1,2,2.5 --roughness 0.03 --clearance 0.5 --report scenarios"
  stdout = """
    flow,sea,roughness,verdict,first_too_close,weakest,clearance,overtopped,flagged
    400,0,0.03,safe,,500,2.370,,
    800,0,0.03,safe,,500,1.740,,
    400,1,0.03,safe,,500,1.485,,
    800,1,0.03,safe,,500,1.141,,
    400,2,0.03,safe,,500,0.535,,
    800,2,0.03,too_close,500,500,0.337,,
    400,2.5,0.03,too_close,500,500,0.049,,
    800,2.5,0.03,overtopped,500,500,-0.105,500,

    """
  expect run_tool(gentle, "{options} {each("--plain", "")}") == CommandResult { stdout }
}

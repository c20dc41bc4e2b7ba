import sim
import server/scenarios
import ./inputs { flume }
import ./main { output }
import ./plain
import ./river { Section, Stage }
import ./safety
import ./shapes { any_river, any_scenario, picking, rectangle, scenario, section }
import ./sweep { Sweep }
import ./units { Clearance }

// Prints a profile straight from the plain solver's stages.
fn plain_rows(sections: [Section], chosen: Scenario, required: Clearance) -> Text {
  var rows = List<u8>()
  for i, stage in plain.profile(sections, chosen) {
    if not sections[i].is_picked { continue }
    clearance = safety.clearance(sections[i], stage)
    chosen.add_cells(edit rows)
    rows.extend("{units.text(sections[i].station)},{units.text(sections[i].geometry.bed)},")
    units.add_millimeters(edit rows, readings.level_millimeters(sections[i], stage))
    rows.push(',')
    units.add_millimeters(edit rows, readings.clearance_millimeters(clearance))
    rows.extend(
      if clearance < 0 {
        ",overtopped"
      } else if clearance < required {
        ",too_close"
      } else {
        ",clear"
      }
    )
    rows.extend(if stage.is_flagged { ",yes\n" } else { ",no\n" })
  }

  rows.into_text_lossy()
}

fn expect_plain_rows(sections: List<Section>, scenarios: [Scenario], required: Clearance) {
  sweep = Sweep { flows: [], seas: [], roughnesses: [] }
  study = Study { sections, sweep, required, is_plain: each(false, true) }
  profiles = solve(study, scenarios)
  var printer = Printer.new(sections), text = List<u8>()
  for n, chosen in scenarios {
    printer.print(chosen, profiles.of_scenario(n), bytes => text.extend(bytes))
  }

  printer.page.flush(bytes => text.extend(bytes))
  expect text.utf8_lossy() == scenarios.map(each => plain_rows(sections, each, required)).join("")
}

test "the rows are those of the plain profiles" (_seed: u8) {
  (sections, _) = any_river(1 + Sim.below(20))
  scenarios = List.filled_by(1 + Sim.below(20), _ => any_scenario())
  expect_plain_rows(sections, scenarios, Sim.below(2_000_000))
}

// Still water is exactly level, so each of these is on a rounding edge, or a micrometer from one.
test "a micrometer decides the rounding and the state of the dikes" {
  sections = List.filled_by(18, i => {
    section(F64(i), rectangle(10.0, -1.0003), dike: 0.5 + 0.000001 * F64(i % 3 - 1))
  })

  seas = List.filled_by(70, n => 0.25 * F64(n / 10 - 3) + 0.000001 * F64(n % 10 - 5))
  expect_plain_rows(sections, seas.map(sea => scenario(0.0, sea)), 250_000)
}

test "the longest numbers fit in a profile's row" {
  bed = each(-9999.999999, 9999.999998)
  sections = List.filled_by(3, i => {
    section(F64(i) - 99_999_999.999999, rectangle(0.000001, bed), dike: bed + 0.000001)
  })

  expect_plain_rows(sections, [scenario(9_999_999.999999, -9999.999999, 9.999999)], 0)
}

test "lengths are right on both sides of each change in their size" {
  var seas = List<F64>()
  for edge in [-100.0, -10.0, -1.0, 0.0, 1.0, 10.0, 100.0, 1000.0] {
    seas.extend([edge - 0.001, edge, edge + 0.001])
  }

  river = [section(0.0, rectangle(10.0, -200.0), dike: 0.0)]
  expect_plain_rows(river, seas.map(sea => scenario(0.0, sea)), 0)
}

test "a long river fills several runs and pages" {
  river = List.filled_by(130, i => section(F64(i), rectangle(10.0, 0.01 * F64(i)), dike: 2.0))
  expect_plain_rows(
    river,
    List.filled_by(17, n => scenario(0.1 * F64(n), 0.111111 * F64(n))),
    500_000,
  )
}

// The dikes that are 2 km high make the rows long, so that they're printed the slow way.
test "only picked sections get rows in the profiles, wherever they start and end in a run" {
  (first, end) = each((0, 1), (1, 63), (63, 65), (64, 128), (5, 129), (129, 130))
  dike = each(2.0, 2000.0)
  river = List.filled_by(130, i => section(F64(i), rectangle(10.0, 0.01 * F64(i)), dike: dike))
  expect_plain_rows(picking(river, first, end), [scenario(0.1, 0.5), scenario(3.0, 1.9)], 500_000)
}

test "a profile rounds levels up and clearances down" with scenarios {
  options = "--flow 0 --sea -1,1.2004,1.6001 --roughness 0 --clearance 0.5 --report profiles"
  expect output(flume, options) == """
    flow,sea,roughness,station,bed,level,clearance,dikes,flagged
    0,-1,0,0,-2,-1.000,3.000,clear,no
    0,-1,0,100,0.0004,0.001,1.999,clear,yes
    0,-1,0,200,-2,0.001,1.599,clear,no
    0,1.2004,0,0,-2,1.201,0.799,clear,no
    0,1.2004,0,100,0.0004,1.201,0.799,clear,no
    0,1.2004,0,200,-2,1.201,0.399,too_close,no
    0,1.6001,0,0,-2,1.601,0.399,too_close,no
    0,1.6001,0,100,0.0004,1.601,0.399,too_close,no
    0,1.6001,0,200,-2,1.601,-0.001,overtopped,no
    """
}

test "the plain solver prints the same profiles" with scenarios {
  options = "--flow 0:60:5 --sea -3:3:1 --roughness 0.03 --clearance 0.5 --report profiles"
  expect output(flume, options) == output(flume, "{options} --plain")
}

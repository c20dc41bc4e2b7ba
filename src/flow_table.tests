import server/scenarios { CommandResult }
import ./inputs { Files, Surveyed, flat, stepped }
import ./main { run_tool }
import ./shapes { picking, rectangle, scenario, section }
import ./warnings_model { warning }

test "only picked sections get rows in the flows report" {
  sections = picking(List.filled_by(3, i => section(F64(i), rectangle(10.0, 0.0))), 1, 2)
  stations = Cells.new(3, (edit out, i) => out.extend("{i},"))
  stages = List.filled_by(3, i => Stage { depth: 1000 * i, is_flagged: i != 1 })
  var page = List<u8>()
  add_rows(edit page, sections, stations, scenario(5.0, 2.0), stages)
  expect page.utf8_lossy() == "5,2,0.03,1,0.001,0,5,0,no\n"
}

// The banks are between points, at the ends, and on a high face with water behind it.
test "the flows report shares each flow among the parts" with scenarios {
  river = Files.of([
    Surveyed(0.0, "0,4 10,1 60,1 80,-3 120,-3 140,1.5 200,2 210,4", "4,4"),
    Surveyed(400.0, "0,4 20,-2.8 70,-2.8 85,1.2 180,1.6 190,4", "4,4"),
    Surveyed(800.0, "0,0.2 60,0.2 60,3 70,-2.6 120,-2.6 130,4.2", "4.2,4.2"),
  ])
  banks = """
    Station,Channel_Factor,Left_Bank,Right_Bank,Left_Factor,Right_Factor,cover
    800,1,60,130,0.8,5,grass
    ,,,,,,
    0,1,65,136,2,1.5,reeds
    400,1.2,0,85,5,2.5,wood
    """
  options = "--flow 60.5,450 --sea 0,2.5 --roughness 0.028 --report flows {each("--plain", "")}"
  stdout = """
    flow,sea,roughness,station,level,left,channel,right,flagged
    60.5,0,0.028,0,0.000,0,60.5,0,no
    60.5,0,0.028,400,0.017,0,60.5,0,no
    60.5,0,0.028,800,0.032,0,60.5,0,no
    450,0,0.028,0,0.000,0,450,0,no
    450,0,0.028,400,0.754,0,450,0,no
    450,0,0.028,800,1.134,56.08,393.92,0,no
    60.5,2.5,0.028,0,2.500,3.33,55.5,1.67,no
    60.5,2.5,0.028,400,2.502,0,57.27,3.23,no
    60.5,2.5,0.028,800,2.503,16.19,44.31,0,no
    450,2.5,0.028,0,2.500,24.78,412.77,12.45,no
    450,2.5,0.028,400,2.570,0,424.11,25.89,no
    450,2.5,0.028,800,2.629,124.4,325.6,0,no

    """
  expect run_tool(Files { ..river, banks }, "--banks banks.csv --clearance 0.5 {options}")
    == CommandResult { stdout }
}

test "a floodplain can have all of the flow, and its conveyance is held" with scenarios {
  lower = "0,3 10,0.5 40,0.5 45,1 50,-1 56,-1 58,1 200,1 205,3"
  upper = "0,3.02 10,0.52 40,0.52 45,1.02 50,-0.98 56,-0.98 58,1.02 200,1.02 205,3.02"
  banks = "0,45,1,1,1.5"
  files = Files.of([Surveyed(0.0, lower, "3,3", banks), Surveyed(100.0, upper, "3,3", banks)])
  options = "--flow 12 --sea 0.3,1.05,1.5 --roughness 0.03 --report flows {each("--plain", "")}"
  stdout = """
    flow,sea,roughness,station,level,left,channel,right,flagged
    12,0.3,0.03,0,0.300,0,0,12,no
    12,0.3,0.03,100,0.525,0,0,12,no
    12,1.05,0.03,0,1.050,0,5.18,6.82,no
    12,1.05,0.03,100,1.068,0,5.16,6.84,no
    12,1.5,0.03,0,1.500,0,5.02,6.98,no
    12,1.5,0.03,100,1.503,0,5.07,6.93,no

    """
  expect run_tool(files, "--banks banks.csv --clearance 0.5 {options}") == CommandResult { stdout }
}

test "without banks, the whole flow is in the channel" with scenarios {
  files =
    Files.of([Surveyed(0.0, flat(60.0, -3.0), "2,2"), Surveyed(1000.0, flat(60.0, -1.0), "4,4")])
  options = "--flow 0,150.125 --sea -0.5,1 --roughness 0.03 --clearance 0.5 --report flows"
  stdout = """
    flow,sea,roughness,station,level,left,channel,right,flagged
    0,-0.5,0.03,0,-0.500,0,0,0,no
    0,-0.5,0.03,1000,-0.500,0,0,0,no
    150.125,-0.5,0.03,0,-0.500,0,150.125,0,no
    150.125,-0.5,0.03,1000,0.025,0,150.125,0,no
    0,1,0.03,0,1.000,0,0,0,no
    0,1,0.03,1000,1.000,0,0,0,no
    150.125,1,0.03,0,1.000,0,150.125,0,no
    150.125,1,0.03,1000,1.091,0,150.125,0,no

    """
  expect run_tool(files, "{options} {each("--plain", "")}")
    == CommandResult { stdout, stderr: "backwater: {warning(:coarse, "0 to 1000")}\n" }
}

// The middles of the rows differ: the bed, level, clearance and dikes, or the level and the flows.
test "the flows have the rows of the profiles, and a flagged section has its share" with scenarios {
  files = stepped(["50,90,2,1,3", "60,90,2,1,3", "50,100,0.1,1,3"])
  options = "--flow 0,0.001,2000.005 --sea -4:2:2 --roughness 0,0.03 --clearance 0.5"
  profiles = run_tool(files, "{options} --banks banks.csv --report profiles")
  flows = run_tool(files, "{options} --banks banks.csv --report flows")
  (expected, rows) = (profiles.stdout.lines(), flows.stdout.lines())
  expect rows.size == 73 and expected.size == 73
  expect rows.any(row => row.ends_with(",yes") and not row.split(',').list()[5..8].has("0"))
  for i in 1..rows.size {
    (profile, row) = (expected[i].split(',').list(), rows[i].split(',').list())
    expect row[..4] == profile[..4] and row[4] == profile[5] and row[8] == profile[8]
    expect row[5..8].filter_map(cell => units.parse(cell)).sum() == units.parse(row[0])
  }
}

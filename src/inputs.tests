// Input files for the tests that run the whole tool, and the rivers that several of them use.

// The tool finds these as s.csv, d.csv and banks.csv.
pub data Files { sections: Text, dikes: Text, banks: Text? = none }

// One section's rows in the three files. Its points are written as "0,4 10,-3", and its dikes and
// banks as the cells that follow the station.
pub type Surveyed { station: F64, points: Text, dikes: Text, banks: Text? }

pub fn Surveyed.new(station: F64, points: Str, dikes: Str, banks: Str? = none) -> Surveyed {
  Surveyed { station, points, dikes, banks }
}

// There's only a file of banks if some section has them.
pub fn Files.of(river: [Surveyed]) -> Files {
  points = river.map(each => point_rows(each.station, each.points))
  dikes = river.map(each => "{each.station},{each.dikes}\n")
  banks = river.filter_map(each => "{each.station},{try each.banks}\n")
  Files {
    sections: "station,offset,elevation\n{points.join("")}",
    dikes: "station,left,right\n{dikes.join("")}",
    banks: if banks.is_empty() { none } else { "{bank_header}\n{banks.join("")}" },
  }
}

pub const bank_header = "station,left_bank,right_bank,left_factor,channel_factor,right_factor"

pub fn point_rows(station: F64, points: Str) -> Text {
  points.words().map(point => "{station},{point}\n").join("")
}

// Returns the points of a flat bed.
pub fn flat(width: F64, bed: F64) -> Text { "0,{bed} {width},{bed}" }

// A flume that's 10 m wide, with a sill at 100 m and a low right dike at 200 m. Its sections file
// has no line break at the end.
pub const flume = Files {
  sections: """
    station,offset,elevation
    0,0,-2
    0,10,-2
    100,0,0.0004
    100,10,0.0004
    200,0,-2
    200,10,-2
    """,
  dikes: "station,left,right\n0,2,2\n100,2,2\n200,3,1.6\n",
}

// A channel that rises 1 in 5,000, with a low right dike in the middle.
pub const gentle = Files.of([
  Surveyed(0.0, flat(60.0, -4.0), "3,3"),
  Surveyed(500.0, flat(60.0, -3.9), "3.2,2.6"),
  Surveyed(1000.0, flat(60.0, -3.8), "3.3,3.3"),
])

// A channel that rises 1 in 500, with a section every 2,000 m.
pub const coarse = Files.of([
  Surveyed(0.0, flat(60.0, -3.0), "3.5,3.5"),
  Surveyed(2000.0, flat(60.0, 1.0), "4.5,4.5"),
  Surveyed(4000.0, flat(60.0, 5.0), "10,10"),
])

// A channel with vertical sides, between two flat floodplains. Takes each section's banks.
pub fn stepped(banks: [Str?; 3] = [none; 3]) -> Files {
  Files.of([
    Surveyed(0.0, "0,1 50,1 50,-3 90,-3 90,1.5 170,1.5", "4,4", banks[0]),
    Surveyed(500.0, "0,1.1 50,1.1 50,-2.9 90,-2.9 90,1.6 170,1.6", "4.1,4.1", banks[1]),
    Surveyed(1000.0, "0,1.2 50,1.2 50,-2.8 90,-2.8 90,1.7 170,1.7", "4.2,4.2", banks[2]),
  ])
}

const example_sections: Str = embed "../example/sections.csv"
const example_dikes: Str = embed "../example/dikes.csv"
const example_banks: Str = embed "../example/banks.csv"

// The README's river.
pub const example = Files { sections: example_sections, dikes: example_dikes, banks: example_banks }

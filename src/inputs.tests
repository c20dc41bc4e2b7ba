// Input files for the tests that run the whole tool, and the rivers that several of them use.

// The tool finds these as s.csv, d.csv and banks.csv.
pub data Files { sections: Text, dikes: Text, banks: Text? = none }

// A flume that's 10 m wide, with a sill at 100 m and a low right dike at 200 m. Its sections file
// has no line break at the end.
pub const flume = Files {
  sections: """
    station,offset,elevation
    0,0,-2
    0,10,-2
    100,0,0.0004
    100,10,0.0004
    200,0,-2
    200,10,-2
    """,
  dikes: "station,left,right\n0,2,2\n100,2,2\n200,3,1.6\n",
}

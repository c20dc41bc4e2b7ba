// What the solvers take and give.
import ./geometry { Geometry, Depth }
import ./units { Distance, Elevation, Flow, Roughness }

// A river is a list of these, from the sea upstream. The station is the distance from the sea.
pub data Section {
  station: Distance,
  geometry: Geometry,
  left_dike: Elevation,
  right_dike: Elevation,
  is_picked: Bool = true,  // Every section is solved, but only a picked one's dikes are judged.
}

// Names the sections from one position to another, as in "0 to 100", or "400" if there's just one.
pub fn stretch_text(sections: [Section], first: Size, last: Size) -> Text {
  from = units.text(sections[first].station)
  if last == first { from } else { "{from} to {units.text(sections[last].station)}" }
}

pub data Scenario { flow: Flow, sea: Elevation, roughness: Roughness }

// Appends the cells that begin a row in all the CSV reports.
pub fn Scenario.add_cells(self, edit out: List<u8>) {
  for value in [@flow, @sea, @roughness] {
    units.add_text(edit out, value)
    out.push(',')
  }
}

// The water at one section. It's flagged if no slow, deep flow balances there. It holds a depth,
// which can't be negative, so that no solver can put the water below the bed.
pub data Stage { depth: Depth, is_flagged: Bool }

// Returns the lower dike top.
pub fn Section.brim(self) -> Elevation {
  claim result <= @left_dike and result <= @right_dike
  claim result == @left_dike or result == @right_dike

  min(@left_dike, @right_dike)
}

// Returns the greatest depth that both dikes hold.
pub fn Section.height(self) -> Int { @brim() - @geometry.bed }

pub fn Section.level(self, stage: Stage) -> Int {
  claim result >= @geometry.bed

  @geometry.bed + stage.depth
}

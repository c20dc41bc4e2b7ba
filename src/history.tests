import sim
import ./safety { Margin }

fn any_positions() -> Positions {
  Positions.of(List.filled_by(Sim.below(4), _ => Sim.below(200)))
}

fn any_findings() -> Findings {
  Findings {
    margin: Margin { clearance: 700 * Sim.below(4) - 1, is_flagged: Sim.below(2) == 0 },
    weakest: Sim.below(2),
    first_too_close: if Sim.below(2) == 0 { Sim.below(2) } else { none },
    overtopped: any_positions(),
    flagged: any_positions(),
  }
}

test "a history gives back each member's findings" (_seed: u8) {
  choices = List.filled_by(3, _ => any_findings())
  all = List.filled_by(64 - Sim.below(64), _ => sim.one_of(choices))
  history = History.new(all.size, 500, member => all[member])
  var overtopped = any_positions(), flagged = any_positions()
  for member, found in all {
    expect history.recall(member, edit overtopped, edit flagged) == Brief.of(found, 500)
    expect (overtopped, flagged) == (found.overtopped, found.flagged)
  }
}

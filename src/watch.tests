import sim
import ./shapes { any_river, any_scenario, picking_any }

test "the lanes' margins are those of the plain profiles" (_seed: u8) {
  (sections, _) = any_river(1 + Sim.below(6))
  scenarios = List.filled_by(70 - Sim.below(70), _ => any_scenario())
  expect margins(sections, scenarios) == plain_margins(sections, scenarios)
}

test "the lanes' margins are the plain ones if only some sections are picked" (_seed: u8) {
  sections = picking_any(any_river(1 + Sim.below(20)).0)
  scenarios = List.filled_by(1 + Sim.below(8), _ => any_scenario())
  expect margins(sections, scenarios) == plain_margins(sections, scenarios)
}
